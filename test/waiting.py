#!/usr/bin/env python3
"""Checks that waiting for tasks costs the server about as much as asking for them afterwards."""
import contextlib
import os
import queue
import sys
import tempfile
import threading
import time

sys.dont_write_bytecode = True
from harness import Client, cpu_ticks, server

FOLDER = os.getcwd()
NAMES = [f"translator-{i}" for i in range(500)]


def keep_working(client, finished):
    with contextlib.suppress(OSError, ValueError):  # until the server is killed
        while True:
            task = client.call("task", "take_task", wait_seconds=600)["task"]
            client.finish(task, "Bonjour")
            finished.put(task["document"])


def ticks_for(count, waiting):
    """Returns the processor time that it takes to submit and finish this many documents."""
    os.chdir(tempfile.mkdtemp(dir=FOLDER))
    with server(NAMES) as process:
        rita, clients = Client("rita", "requester"), [Client(name) for name in NAMES]
        for i, client in enumerate(clients):
            client.register([("en", "fr")] + [("en", f"xx-{(5 * i + j) % 100}") for j in range(5)])
        finished = queue.Queue()

        def start_working():
            for client in clients:
                threading.Thread(target=keep_working, args=(client, finished), daemon=True).start()

        start = cpu_ticks(process)
        if waiting:
            start_working()
            time.sleep(0.5)
        ids = [rita.submit(str(i), ["fr"], limit=1)["document"] for i in range(count)]
        if not waiting:
            start_working()
        assert sorted(finished.get(timeout=120) for _ in ids) == ids
        return cpu_ticks(process) - start


def compare(count):
    waiting, afterwards = ticks_for(count, waiting=True), ticks_for(count, waiting=False)
    print(f"{waiting / 100:.1f} s of processor time, against {afterwards / 100:.1f} s", flush=True)
    assert waiting < 2 * afterwards


if __name__ == "__main__":
    compare(1_000)
