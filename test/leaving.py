#!/usr/bin/env python3
"""Checks that other people's plans never stop a translator from leaving, or from dropping a pair."""
import sys

sys.dont_write_bytecode = True
from harness import Client, copy_of_data, eventually, megabytes_at_start, run_apart, server
from workloads import (TARGETS, chain, crowd, fill_memory, register_spare_pairs, save_many_plans,
                       spare_pairs, submit_until_refused)


def she_leaves_while_replanning_waits_for_room():
    with server(["ann", "bo", "cy"], ["rita", "ray"], STET_MEMORY="96M"):
        ann, cy, rita = Client("ann"), Client("cy"), Client("rita", "requester")
        for translator in [ann, cy]:
            translator.register([("en", "fr")])
        id = rita.submit("memo", ["fr"])["document"]
        ann.call("task", "take_task")
        fill_memory(2_000)

        ann.call("ok", "leave")
        assert rita.call("status", "status", document=id)["versions"][1]["state"] == "ready"


def give_up_tasks_in_the_largest_plans(memory, give_up):
    with server(["ann", "bo", "cy"], STET_MEMORY=memory):
        ann, cy, rita = Client("ann"), Client("cy"), Client("rita", "requester")
        for translator in [ann, cy]:
            translator.register(chain()[:1])
        Client("bo").register(chain()[1:])
        count = submit_until_refused(rita)

        held = ann.take_all_ids()
        assert len(held) == min(count, 500) > 250
        give_up(ann)
        assert ann.call("held", "held")["tasks"] == []
        assert cy.take_all_ids() == held


def she_leaves_when_memory_is_full():
    give_up_tasks_in_the_largest_plans("96M", lambda ann: ann.call("ok", "leave"))


def she_drops_her_pair_when_memory_is_full():
    give_up_tasks_in_the_largest_plans("256M", lambda ann: ann.register([("en", "de")]))


CROWD = crowd(8)
NAMES = ["ann", "bo", "cy"] + CROWD

# Ann has nearly all the pairs that she may, and holds tasks in the first two.
ANNS_PAIRS = [chain()[0], ("en", TARGETS[0])] + spare_pairs(len(CROWD), sources=9)


def give_ann_all_that_she_may_hold():
    with server(NAMES):
        ann = Client("ann")
        ann.register(ANNS_PAIRS)
        Client("cy").register(ANNS_PAIRS[:2])
        save_many_plans("rita", chain()[1:], [TARGETS[1:] if i % 5 else TARGETS[:1] for i in range(900)])
        tasks = [ann.call("task", "take_task")["task"] for _ in range(500)]
        register_spare_pairs(CROWD, sources=9)
    return tasks


def is_released(rita, task):
    versions = rita.call("status", "status", document=task["document"])["versions"]
    return all(version["state"] != "held" for version in versions)


def each_way_works_however_full_it_is():
    """These plans were saved under a higher limit, and take 60% to 81% of the present one."""
    tasks = give_ann_all_that_she_may_hold()
    used = megabytes_at_start(NAMES, ["rita"])
    ways = ["leave", "lose her token", ANNS_PAIRS[1:], ANNS_PAIRS[:1], ANNS_PAIRS[:-1], [("en", "de")]]
    for percent, way in [(60, "leave"), (81, "leave")] + [(77, way) for way in ways]:
        print(percent, str(way)[:60], flush=True)
        names = NAMES[1:] if way == "lose her token" else NAMES
        with copy_of_data(), server(names, STET_MEMORY=f"{(used << 10) * 100 // percent}K"):
            kept = [task for task in tasks if isinstance(way, list) and ("en", task["to"]) in way]
            if way == "lose her token":
                rita = Client("rita", "requester")
                eventually(lambda: is_released(rita, tasks[-1]))
            else:
                ann = Client("ann")
                ann.call("ok", "leave") if way == "leave" else ann.register(way)
                assert ann.call("held", "held")["tasks"] == kept

            Client("bo").call("no_task", "take_task", wait_seconds=1)

            # Past four fifths, the store refuses whatever adds a byte, as taking a task does.
            given_up = [task["document"] for task in tasks if task not in kept]
            cy = Client("cy")
            for id in given_up[:20 if percent < 80 else 0]:
                assert cy.call("task", "take_task")["task"]["document"] == id


run_apart(she_leaves_while_replanning_waits_for_room, she_leaves_when_memory_is_full,
          she_drops_her_pair_when_memory_is_full, each_way_works_however_full_it_is)
