#!/usr/bin/env python3
"""Times the built server with a full quota of documents, a dense roster and many waiting clients.

Run it in an empty folder, with PROGRAM and PORT set.
"""
import contextlib
import math
import os
import sys
import time
from concurrent.futures import ThreadPoolExecutor

sys.dont_write_bytecode = True
sys.path.insert(0, os.path.join(os.path.dirname(__file__), "..", "test"))
from harness import Client, eventually, fresh_folder, server

EUROPE = "bg cs da de el es et fi fr ga hr hu it lt lv mt nl pl pt ro sk sl sv".split()
TRANSLATORS = [f"translator-{i}" for i in range(500)]


@contextlib.contextmanager
def timed(what):
    start = time.monotonic()
    yield
    print(f"{time.monotonic() - start:8.3f} s  {what}", flush=True)


def wait_until_routed(rita, id):
    times = []

    def is_routed():
        start = time.monotonic()
        unrouted = rita.call("status", "status", document=id)["unrouted"]
        times.append(time.monotonic() - start)
        return not unrouted

    eventually(is_routed, seconds=math.inf)
    print(f"{max(times):8.3f} s  the slowest reply meanwhile")


def full_quota():
    def submit_share(share):
        rita = Client("rita", "requester")
        return max(rita.submit(f"{share} {i}", EUROPE)["document"] for i in range(5_000))

    ann, rita = Client(TRANSLATORS[0]), Client("rita", "requester")
    ann.register([("en", "fr")] + [("fr", to) for to in EUROPE if to not in ["fr", "mt"]])
    with timed("submit 100,000 documents for 23 languages"), ThreadPoolExecutor(20) as pool:
        last = max(pool.map(submit_share, range(20)))
    rita = Client("rita", "requester")
    rita.submit("one too many", EUROPE, expected="too_many_documents")

    with timed("replan them all"):
        Client(TRANSLATORS[1]).register([("de", "mt")])
        wait_until_routed(rita, last)
    ann = Client(TRANSLATORS[0])
    with timed("take and return 1,000 tasks"):
        for _ in range(1_000):
            ann.finish(ann.call("task", "take_task")["task"], "text")


def many_waiting():
    clients = [Client(name) for name in TRANSLATORS]
    for client in clients:
        client.register([(source, to) for source in EUROPE[:5] for to in EUROPE if source != to])
        client.send("take_task", wait_seconds=600)
    rita = Client("rita", "requester")
    with timed("submit 200 documents while 500 translators wait for other pairs"):
        for i in range(200):
            rita.submit(f"other {i}", ["mt"])


def densest_roster():
    """A hundred targets that each need their own intermediate, among nearly 30,000 pairs."""
    pivots, targets = [f"pv-{i}" for i in range(99)], [f"tg-{i}" for i in range(100)]
    pairs = [("en", pivot) for pivot in pivots] + list(zip(pivots, targets))
    pairs += [(a, b) for a in pivots + targets for b in pivots if a != b]
    pairs += [(a, b) for a in targets for b in targets[:-1] if a != b]
    with timed(f"register {len(pairs)} pairs"):
        for name, at in zip(TRANSLATORS, range(0, len(pairs), 1_000)):
            Client(name).register(pairs[at:at + 1_000])
    rita = Client("rita", "requester")
    with timed("submit 300 documents"):
        last = max(rita.submit(str(i), targets)["document"] for i in range(300))
    with timed("replan them all"):
        Client(TRANSLATORS[-1]).register([(pivots[0], targets[-1])])
        wait_until_routed(rita, last)


def stuck_tasks():
    """Forty translators vanish with all that they may hold, and one declines it all in turn."""
    def take_most(name):
        client = Client(name)
        client.register([("en", "fr")])
        for _ in range(500):
            client.call("task", "take_task")

    ann, rita = Client(TRANSLATORS[0]), Client("rita", "requester")
    ann.register([("en", "fr")])
    for i in range(20_000):
        rita.submit(str(i), ["fr"], task_seconds=20)
    with timed("take 20,000 tasks"), ThreadPoolExecutor(20) as pool:
        list(pool.map(take_most, TRANSLATORS[1:41]))
    time.sleep(20)
    with timed("take them over and decline them"):
        for _ in range(20_000):
            ann.decline(ann.call("task", "take_task")["task"])
    with timed("look past them 1,000 times"):
        for _ in range(1_000):
            ann.call("no_task", "take_task")


for load in [densest_roster, many_waiting, stuck_tasks, full_quota]:
    with fresh_folder(load.__name__):
        with server(TRANSLATORS, TARGET_QUOTA=str(100_000 * len(EUROPE))) as process:
            load()
            print(*[line for line in open(f"/proc/{process.pid}/status") if "VmHWM" in line], end="")
        with timed("restart"), server(TRANSLATORS):
            pass
