#!/usr/bin/env python3
"""Checks that taking over an overdue backlog takes time in proportion to its size.

Run it in an empty folder, with PROGRAM and PORT set.
"""
import os
import sys
import time
from concurrent.futures import ThreadPoolExecutor

sys.dont_write_bytecode = True
sys.path.insert(0, os.path.join(os.path.dirname(__file__), "..", "test"))
from harness import Client, cpu_ticks, fresh_folder, server

NAMES = [f"translator-{i}" for i in range(110)]


def take_most(name):
    client = Client(name)
    return [(client.call("task", "take_task")["task"]["document"], name) for _ in range(500)]


def ticks_for(count):
    with fresh_folder(str(count)), server(NAMES) as process, ThreadPoolExecutor(10) as pool:
        for name in NAMES:
            Client(name).register([("en", "fr")])
        rita = Client("rita", "requester")
        for i in range(count):
            rita.submit(str(i), ["fr"], limit=1, task_seconds=30)
        holders = [held for share in pool.map(take_most, NAMES[:count // 500]) for held in share]
        time.sleep(30)

        start = cpu_ticks(process)
        list(pool.map(lambda name: Client(name).finish_all("Bonjour"), NAMES[100:]))
        ticks = cpu_ticks(process) - start
        for id, name in holders:
            status = rita.call("status", "status", document=id)
            assert status["finished"]
            assert status["excluded"] == [{"language": "fr", "translator": name, "why": "overdue"}]
    print(f"{ticks / 100:6.1f} s of processor time to take over {count} tasks", flush=True)
    return ticks


assert ticks_for(50_000) < 6 * ticks_for(10_000)
