#!/usr/bin/env python3
"""Checks data that was saved under a higher memory limit, and takes about three quarters of this one.

Every request has to be answered, and the store's reserve has to cover translators' work.
"""
import sys
from concurrent.futures import ThreadPoolExecutor

sys.dont_write_bytecode = True
from harness import MIB, Client, copy_of_data, megabytes_at_start, registration, run_apart, server, submission
from workloads import TARGETS, chain, crowd, register_spare_pairs, save_many_plans, spare_pairs

CROWD = crowd(9)
TRANSLATORS, REQUESTERS = ["ann", "bo", "cy", "di"] + CROWD, ["rita", "ray"]

# JSON writes the last of these in 6 MiB.
TEXTS = ["Hello", "x" * 100_000, "x" * 300_000, "x" * MIB, "\x01" * 100_000, "\x01" * MIB]


def fill_under_no_limit():
    with server(TRANSLATORS, REQUESTERS):
        Client("ann").register([("en", "fr")])
        Client("rita", "requester").submit("first", ["fr"], limit=1)
        save_many_plans(limit=1)
        register_spare_pairs(CROWD)


def limits(*megabytes):
    """These are for an optimized build, which starts with 61 MB. Others' code takes more."""
    used = megabytes_at_start(TRANSLATORS, REQUESTERS)
    return [f"{(limit << 10) * used // 61}K" for limit in megabytes]


def the_usual_requests_work_or_are_refused():
    fill_under_no_limit()
    for deleted, limit in enumerate(limits(84, 80, 78, 74)):
        with server(TRANSLATORS, REQUESTERS, STET_MEMORY=limit):
            ann, rita, ray = Client("ann"), Client("rita", "requester"), Client("ray", "requester")

            before = rita.call("list", "list")["documents"]
            reply = rita.ask("submit", **submission(limit, ["fr"], limit=1))
            added = len(rita.call("list", "list")["documents"]) - len(before)
            assert (reply["kind"], added) in [("status", 1), ("try_later", 0)], reply

            before = rita.call("version", "read_version", document=1, language="en")
            reply = rita.ask("correct", document=1, language="en", revision=before["revision"],
                             text=limit)
            text = rita.call("version", "read_version", document=1, language="en")["text"]
            assert (reply["kind"], text) in [("corrected", limit), ("try_later", before["text"])], reply

            reply = ann.ask("register", **registration([("en", "fr")], deleted + 1))
            assert reply["kind"] in ["ok", "try_later"], reply

            ids = [entry["document"] for entry in ray.call("list", "list")["documents"]]
            assert ids == list(range(2 + deleted, 102 + deleted))
            ray.call("ok", "delete", document=ids[0])

    # Here even a connection's own task can be stopped, and then it can't tell what it had done.
    with server(TRANSLATORS, REQUESTERS, STET_MEMORY=limits(72)[0]), ThreadPoolExecutor(30) as pool:
        kinds = pool.map(
            lambda ray: ray.ask("correct", document=9, language="en", revision=1, text="x" * 60_000)["kind"],
            [Client("ray", "requester") for _ in range(30)])
        assert set(kinds) <= {"try_later", "outcome_unknown"}


def save_large_work():
    """Rita has a document for each text, which Ann holds, and then one with many long versions."""
    with server(TRANSLATORS, REQUESTERS):
        ann, cy, rita = Client("ann"), Client("cy"), Client("rita", "requester")
        for translator in [ann, cy]:
            translator.register([("en", "de")] + chain(0))
        for i, text in enumerate(TEXTS):
            rita.submit(str(i), ["de"], text, task_seconds=1)
            ann.call("task", "take_task")
        rita.submit("long versions", TARGETS)
        for _ in range(20):
            ann.finish(ann.call("task", "take_task")["task"], "y" * MIB)


def every_request():
    """Yields who asks, the request, and its reply if it works, in sizes up to the largest."""
    large = len(TEXTS) + 1
    yield "di", "register", registration(spare_pairs(0), 1), ["ok"]
    yield "rita", "status", {"document": large, "extra": [[]] * 500_000}, ["malformed"]
    yield "ray", "list", {}, ["list"]
    for id, text in enumerate(TEXTS, 1):
        task = {"document": id, "language": "de", "source_revision": 1}
        yield "rita", "submit", submission(f"new {id}", TARGETS, text), ["status"]
        yield "rita", "read_version", {"document": id, "language": "en"}, ["version"]
        yield "ann", "return_task", {**task, "text": text}, ["confirmed", "not_held"]
        yield "cy", "take_task", {"wait_seconds": 1}, ["task"]
        yield "cy", "decline", task, ["ok", "not_held"]
        yield "rita", "correct", {"document": id, "language": "en", "revision": 1,
                                  "text": "z" + text[1:]}, ["corrected"]
    for op in ["recall", "readmit"]:
        yield "rita", op, {"document": large, "language": "xx-99", "translator": "cy"}, ["status", "not_held"]
    yield "rita", "set_limit", {"document": large, "max_intermediates": 0}, ["status"]
    yield "rita", "correct", {"document": large, "language": "en", "revision": 1, "text": "Hi"}, ["corrected"]
    yield "rita", "delete", {"document": large}, ["ok"]
    yield "ann", "held", {}, ["held"]
    yield "ann", "leave", {}, ["ok"]


def any_request_gets_one_line_and_a_refusal_changes_nothing():
    def all_that_shows():
        ids = [entry["document"] for entry in clients["rita"].call("list", "list")["documents"]]
        return ([clients["rita"].call("status", "status", document=id) for id in ids],
                clients["di"].ask("take_task"))

    save_large_work()
    fill_under_no_limit()
    for limit in limits(128, 96, 88, 84, 80, 77, 74):
        with copy_of_data(), server(TRANSLATORS, REQUESTERS, STET_MEMORY=limit):
            clients = {name: Client(name) for name in ["ann", "cy", "di"]}
            clients |= {name: Client(name, "requester") for name in REQUESTERS}
            for name, op, fields, answers in every_request():
                before = all_that_shows()
                kind = clients[name].ask(op, **fields)["kind"]
                assert kind in answers or (kind == "try_later" and all_that_shows() == before), \
                    (limit, op, fields.get("document"), kind)


# The first has to leave room even in an unoptimized build, whose code takes about 5 MB more.
FALLING_LIMITS = range(92 << 10, 64 << 10, -512)
WITH_NEWCOMERS = ["ann", "bo"] + CROWD + [f"newcomer-{kib}" for kib in FALLING_LIMITS]


def is_full(kib):
    with server(WITH_NEWCOMERS, STET_MEMORY=f"{kib}K"):
        newcomer = Client(f"newcomer-{kib}")
        return newcomer.ask("register", **registration([("en", "de")], 1))["kind"] == "try_later"


def the_reserve_covers_taking_and_returning():
    """These plans were saved under a higher limit, so they take all that the store allows."""
    with server(WITH_NEWCOMERS, ["rita", "ray"]):
        ann, rita = Client("ann"), Client("rita", "requester")
        ann.register([("en", "fr"), ("fr", "mt")])
        rita.submit("memo", ["mt"])
        french = ann.call("task", "take_task")["task"]
        save_many_plans()

    # A registration needs some room to run, so the data itself is only too much a little lower.
    with server(WITH_NEWCOMERS, STET_MEMORY=f"{next(filter(is_full, FALLING_LIMITS)) - 1_536}K"):
        ann = Client("ann")
        ann.finish(french, "Bonjour")
        ann.finish(ann.call("task", "take_task")["task"], "Bonġu")


def the_reserve_covers_exclusions():
    """The same, with so many pairs on offer that there's no room even to work out a plan."""
    with server(WITH_NEWCOMERS, ["rita", "ray"]):
        ann, rita = Client("ann"), Client("rita", "requester")
        ann.register([("en", "fr")])
        register_spare_pairs(CROWD, targets=TARGETS[1:], also=[("en", "fr")])
        rita.submit("memo", ["fr"], task_seconds=1)
        french = ann.call("task", "take_task")["task"]
        save_many_plans()

    with server(WITH_NEWCOMERS, STET_MEMORY=f"{next(filter(is_full, FALLING_LIMITS)) - 512}K"):
        ann, rita = Client("ann"), Client("rita", "requester")
        ann.decline(french)
        rita.call("status", "readmit", document=1, language="fr", translator="ann")
        assert ann.call("task", "take_task")["task"]["document"] == 1
        assert Client(CROWD[0]).call("task", "take_task", wait_seconds=10)["task"]["document"] == 1
        rita.call("status", "recall", document=1, language="fr", translator=CROWD[0])

        # A new limit can't do without its plan.
        rita.call("try_later", "set_limit", document=1, max_intermediates=0)
        rita.call("status", "set_limit", document=1, max_intermediates=10)


run_apart(the_usual_requests_work_or_are_refused, any_request_gets_one_line_and_a_refusal_changes_nothing,
          the_reserve_covers_taking_and_returning, the_reserve_covers_exclusions)
