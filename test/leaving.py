#!/usr/bin/env python3
"""Checks that other people's plans never stop a translator from leaving, or from dropping a pair."""
import sys

sys.dont_write_bytecode = True
from harness import Client, run_apart, server

TARGETS = [f"xx-{i}" for i in range(100)]
CHAIN = [f"yy-{i}" for i in range(10)]
DEEP_PAIRS = list(zip(CHAIN, CHAIN[1:])) + [(CHAIN[-1], target) for target in TARGETS]


def take_all(translator):
    ids = []
    while (reply := translator.ask("take_task"))["kind"] == "task":
        ids.append(reply["task"]["document"])
    assert reply["kind"] == "no_task", reply
    return ids


def give_up_tasks_in_the_largest_plans(memory, give_up):
    with server(["ann", "bo", "cy"], STET_MEMORY=memory):
        ann, cy, rita = Client("ann"), Client("cy"), Client("rita", "requester")
        for translator in [ann, cy]:
            translator.register([("en", CHAIN[0])])
        Client("bo").register(DEEP_PAIRS)
        count = 0
        while rita.ask("submit", reference=str(count), language="en", targets=TARGETS,
                       max_intermediates=10, text="Hello")["kind"] == "status":
            count += 1

        held = take_all(ann)
        assert len(held) == min(count, 500) > 250
        give_up(ann)
        assert ann.call("held", "held")["tasks"] == []
        assert take_all(cy) == held


def she_leaves_when_memory_is_full():
    give_up_tasks_in_the_largest_plans("96M", lambda ann: ann.call("ok", "leave"))


def she_drops_her_pair_when_memory_is_full():
    give_up_tasks_in_the_largest_plans("256M", lambda ann: ann.register([("en", "de")]))


run_apart(she_leaves_when_memory_is_full, she_drops_her_pair_when_memory_is_full)
