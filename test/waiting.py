#!/usr/bin/env python3
"""Checks that waiting for tasks costs the server about as much as asking for them afterwards."""
import contextlib
import queue
import sys
import threading
import time

sys.dont_write_bytecode = True
from harness import Client, cpu_ticks, fresh_folder, server

NAMES = [f"translator-{i}" for i in range(500)]


def keep_working(client, finished):
    with contextlib.suppress(OSError, ValueError):  # until the server is killed
        while True:
            task = client.call("task", "take_task", wait_seconds=600)["task"]
            client.finish(task, "Bonjour")
            finished.put((task["document"], task["to"]))


def plain(rita, clients):
    """Returns the fields of each submission."""
    return {"targets": ["fr"]}


def with_deadlines_and_several_targets(rita, clients):
    return {"targets": ["fr", "xx-0", "xx-1", "xx-50"], "task_seconds": 600}


def behind_tasks_that_they_all_declined(rita, clients):
    Client("absent").register([("en", "fr")])  # so that those keep their routes
    for i in range(3):
        rita.submit(f"unwanted {i}", ["fr"])
        for client in clients:
            client.decline(client.call("task", "take_task")["task"])
    return {"targets": ["fr"]}


def mostly_at_capacity(rita, clients):
    for client in clients[:-10]:
        client.register([("en", "fr")], capacity=1)
    return {"targets": ["fr"]}


def ticks_for(count, prepare, waiting):
    """Returns the processor time that it takes to submit and finish this many tasks."""
    with fresh_folder(f"{prepare.__name__} {waiting}"), server(NAMES + ["absent"]) as process:
        rita, clients = Client("rita", "requester"), [Client(name) for name in NAMES]
        for i, client in enumerate(clients):
            client.register([("en", "fr")] + [("en", f"xx-{(5 * i + j) % 100}") for j in range(5)])
        fields, finished = prepare(rita, clients), queue.Queue()

        def start_working():
            for client in clients:
                threading.Thread(target=keep_working, args=(client, finished), daemon=True).start()

        start = cpu_ticks(process)
        if waiting:
            start_working()
            time.sleep(0.5)
        ids = [rita.submit(str(i), limit=1, **fields)["document"] for i in range(count // len(fields["targets"]))]
        if not waiting:
            start_working()
        tasks = sorted((id, target) for id in ids for target in fields["targets"])
        assert sorted(finished.get(timeout=120) for _ in tasks) == tasks
        return cpu_ticks(process) - start


def times_the_cost(count, prepare):
    waiting, afterwards = ticks_for(count, prepare, waiting=True), ticks_for(count, prepare, waiting=False)
    print(f"{prepare.__name__}: {waiting / 100:.1f} s of processor time, against {afterwards / 100:.1f} s", flush=True)
    return waiting / afterwards


# These runs are too short to time closely. slow/long_wait.py has a longer one, with a tighter bound.
if __name__ == "__main__":
    for prepare in plain, with_deadlines_and_several_targets, behind_tasks_that_they_all_declined, mostly_at_capacity:
        assert times_the_cost(1_000, prepare) < 3
