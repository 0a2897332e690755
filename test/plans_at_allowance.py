#!/usr/bin/env python3
"""Checks what each request does once plans have grown to their allowance, under one memory limit.

lowered_memory_limit.py is for data that's past the allowance, and leaving.py for giving up tasks.
"""
import sys
import time

sys.dont_write_bytecode = True
from harness import Client, eventually, run_apart, server
from workloads import TARGETS, crowd, fill_memory, register_spare_pairs, submit_until_refused


def accepted_documents_are_finished():
    """A batch of these plans is well within the room that the store keeps for small changes."""
    with server(["ann", "bo"], ["rita", "ray"], STET_MEMORY="256M", TARGET_QUOTA="900000"):
        ann, rita = Client("ann"), Client("rita", "requester")
        ann.register([("en", "fr"), ("fr", "mt")])
        id = rita.submit("memo", ["mt"])["document"]
        fill_memory(18_000, TARGETS[:50], intermediates=1)

        for text in ["Bonjour", "Bonġu"]:
            ann.finish(ann.call("task", "take_task")["task"], text)
        assert rita.call("version", "read_version", document=id, language="mt")["text"] == "Bonġu"
        rita.call("ok", "delete", document=id)


def a_held_task_is_returned(count=2_000, memory="96M", **settings):
    with server(["ann", "bo"], ["rita", "ray"], STET_MEMORY=memory, **settings):
        ann, rita = Client("ann"), Client("rita", "requester")
        ann.register([("en", "fr"), ("fr", "mt")])
        id = rita.submit("memo", ["mt"])["document"]
        french = ann.call("task", "take_task")["task"]
        fill_memory(count)

        assert ann.finish(french, "Bonjour")["revision"] == 2
        ann.finish(ann.call("task", "take_task")["task"], "Bonġu")
        maltese = rita.call("version", "read_version", document=id, language="mt")
        assert (maltese["text"], maltese["revision"]) == ("Bonġu", 3)


def a_held_task_is_returned_on_a_larger_server():
    a_held_task_is_returned(5_000, "256M", TARGET_QUOTA="500000")


def replanning_resumes_when_documents_are_deleted():
    with server(["bo"], ["rita", "ray"], STET_MEMORY="96M"):
        rita, ray = Client("rita", "requester"), Client("ray", "requester")
        fill_memory(1_000)
        assert ray.call("status", "status", document=1_000)["unrouted"]

        for id in range(1, 901):
            ray.call("ok", "delete", document=id)
        eventually(lambda: not ray.call("status", "status", document=1_000)["unrouted"])
        rita.submit("memo", TARGETS)


def exclusions_work_and_their_larger_plans_wait():
    with server(["ann", "bo", "cy"], ["rita", "ray"], STET_MEMORY="96M"):
        ann, rita, ray = Client("ann"), Client("rita", "requester"), Client("ray", "requester")
        ann.register([("en", "fr")])
        Client("cy").register([("en", "de"), ("de", "fr")])
        ids = [rita.submit(reference, ["fr"])["document"] for reference in "abc"]
        tasks = [ann.call("task", "take_task")["task"] for _ in ids]
        fill_memory(1_000)

        ann.decline(tasks[0])
        for id in ids[1:]:
            status = rita.call("status", "recall", document=id, language="fr", translator="ann")
            assert status["excluded"] == [{"language": "fr", "translator": "ann", "why": "recalled"}]
        ann.call("no_task", "take_task")
        rita.call("status", "readmit", document=ids[2], language="fr", translator="ann")
        assert ann.call("task", "take_task")["task"] == tasks[2]

        for id in range(4, 904):
            ray.call("ok", "delete", document=id)
        for id in ids[:2]:
            eventually(lambda: len(rita.call("status", "status", document=id)["versions"]) == 3)


def only_a_limit_that_enlarges_its_plan_is_refused():
    with server(["ann", "bo"] + crowd(8), ["rita", "ray"], STET_MEMORY="96M"):
        rita, ray = Client("rita", "requester"), Client("ray", "requester")
        Client("ann").register([("en", "fr"), ("fr", "mt")])
        small = rita.submit("small", ["mt"], limit=1)["document"]
        large = rita.submit("large", TARGETS, limit=0)
        fill_memory(1_000)

        # The runtime gives back spare memory once a second, which can make room for a few more plans.
        # So this takes that room too, and then goes well past it with registrations.
        time.sleep(1.5)
        submit_until_refused(rita)
        register_spare_pairs(crowd(8))

        rita.call("try_later", "set_limit", document=large["document"], max_intermediates=10)
        assert rita.call("status", "status", document=large["document"]) == large
        for limit, unrouted in [(10, []), (0, ["mt"])]:
            status = rita.call("status", "set_limit", document=small, max_intermediates=limit)
            assert status["unrouted"] == unrouted

        for id in range(3, 903):
            ray.call("ok", "delete", document=id)
        assert not rita.call("status", "set_limit", document=large["document"],
                             max_intermediates=10)["unrouted"]


run_apart(accepted_documents_are_finished, a_held_task_is_returned,
          a_held_task_is_returned_on_a_larger_server, replanning_resumes_when_documents_are_deleted,
          exclusions_work_and_their_larger_plans_wait, only_a_limit_that_enlarges_its_plan_is_refused)
