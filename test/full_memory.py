#!/usr/bin/env python3
"""Checks what still works once one requester's documents have filled the server's memory."""
import sys
import time

sys.dont_write_bytecode = True
from harness import Client, server

TARGETS = [f"xx-{i}" for i in range(100)]
CHAIN = ["en"] + [f"yy-{i}" for i in range(10)]


def eventually(condition):
    deadline = time.monotonic() + 60
    while not condition():
        assert time.monotonic() < deadline, "it didn't happen within a minute"
        time.sleep(0.05)


def fill_memory(ray, bo):
    """Ray's documents fit while they have no routes, but their plans don't."""
    for i in range(2_000):
        ray.submit(str(i), TARGETS)
    bo.register(list(zip(CHAIN, CHAIN[1:])) + [(CHAIN[-1], target) for target in TARGETS])

    def is_full():
        ray.send("submit", reference=str(time.monotonic()), language="en", targets=TARGETS,
                 max_intermediates=10, text="Hello")
        return ray.receive().get("code") == "try_later"

    eventually(is_full)


with server(["ann", "bo", "cy"], ["rita", "ray"], STET_MEMORY="96M"):
    ann, cy, rita = Client("ann"), Client("cy"), Client("rita", "requester")
    for translator in [ann, cy]:
        translator.register([("en", "fr")])
    id = rita.submit("memo", ["fr"])["document"]
    ann.call("task", "take_task")
    fill_memory(Client("ray", "requester"), Client("bo"))

    ann.call("ok", "leave")
    cy.finish(cy.call("task", "take_task")["task"], "Bonjour")
    assert rita.call("version", "read_version", document=id, language="fr")["text"] == "Bonjour"
