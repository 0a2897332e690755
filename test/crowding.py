#!/usr/bin/env python3
"""Checks that clients who are slow, or who are many, don't spoil the service for others."""
import json
import sys
import time
from concurrent.futures import ThreadPoolExecutor

sys.dont_write_bytecode = True
from harness import Client, run_apart, server

MIB = 1 << 20


def large_replies_take_turns():
    """These replies don't all fit in memory at once, and their readers are a little slow."""
    names = [f"translator-{i}" for i in range(40)]
    text = "\x01" * MIB  # JSON writes this in 6 MiB.
    with server(names, STET_MEMORY="192M"):
        rita = Client("rita", "requester")
        clients = [Client(name) for name in names]
        for name, client in zip(names, clients):
            client.register([("en", "fr")])
            rita.submit(name, ["fr"], text)

        def ask_all(op, **fields):
            for client in clients:
                client.send(op, **fields)
            time.sleep(0.5)
            with ThreadPoolExecutor(len(clients)) as pool:
                lines = list(pool.map(lambda client: client.lines.readline(), clients))
            assert all(json.loads(line)["text"] == text for line in lines)

        ask_all("take_task")
        clients = [Client("rita", "requester") for _ in names]
        ask_all("read_version", document=1, language="en")


run_apart(large_replies_take_turns)
