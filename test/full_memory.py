#!/usr/bin/env python3
"""Checks what still works once one requester's documents have filled the server's memory."""
import sys
import time

sys.dont_write_bytecode = True
from harness import Client, server

TARGETS = [f"xx-{i}" for i in range(100)]
CHAIN = ["en"] + [f"yy-{i}" for i in range(10)]


def eventually(condition):
    deadline = time.monotonic() + 60
    while not condition():
        assert time.monotonic() < deadline, "it didn't happen within a minute"
        time.sleep(0.05)


def fill_memory(count, targets, chain):
    """Ray's documents fit while they have no routes, but their plans don't."""
    ray = Client("ray", "requester")
    for i in range(count):
        ray.submit(str(i), targets)
    Client("bo").register(list(zip(chain, chain[1:])) + [(chain[-1], target) for target in targets])

    def is_full():
        ray.send("submit", reference=str(time.monotonic()), language="en", targets=targets,
                 max_intermediates=10, text="Hello")
        return ray.receive().get("code") == "try_later"

    eventually(is_full)


def a_translator_can_leave():
    with server(["ann", "bo", "cy"], ["rita", "ray"], STET_MEMORY="96M"):
        ann, cy, rita = Client("ann"), Client("cy"), Client("rita", "requester")
        for translator in [ann, cy]:
            translator.register([("en", "fr")])
        id = rita.submit("memo", ["fr"])["document"]
        ann.call("task", "take_task")
        fill_memory(2_000, TARGETS, CHAIN)

        ann.call("ok", "leave")
        assert rita.call("status", "status", document=id)["versions"][1]["state"] == "ready"


a_translator_can_leave()
