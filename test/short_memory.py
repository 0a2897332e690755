#!/usr/bin/env python3
"""Checks that requests are answered when the saved data takes about three quarters of the memory."""
import sys

sys.dont_write_bytecode = True
from harness import Client, megabytes_at_start, run_apart, server

TARGETS = [f"xx-{i}" for i in range(100)]
CROWD = [f"crowd-{i}" for i in range(9)]
TRANSLATORS, REQUESTERS = ["ann", "bo"] + CROWD, ["rita", "ray"]


def save_many_plans_and_pairs():
    with server(TRANSLATORS, REQUESTERS):
        Client("ann").register([("en", "fr")])
        Client("bo").register([("en", target) for target in TARGETS])
        Client("rita", "requester").submit("first", ["fr"], limit=1)
        ray = Client("ray", "requester")
        for i in range(2_200):
            ray.submit(str(i), TARGETS, limit=1)
        for i, name in enumerate(CROWD):
            Client(name).register([(f"zz-{i * 10 + j}", to) for j in range(10) for to in TARGETS])


def limits(*megabytes):
    """These are for an optimized build, which starts with 60 MB. Others' code takes more."""
    used = megabytes_at_start(TRANSLATORS, REQUESTERS)
    return [f"{(limit << 10) * used // 60}K" for limit in megabytes]


def the_usual_requests_work_or_are_refused():
    save_many_plans_and_pairs()
    for deleted, limit in enumerate(limits(84, 80, 78, 74)):
        with server(TRANSLATORS, REQUESTERS, STET_MEMORY=limit):
            ann, rita, ray = Client("ann"), Client("rita", "requester"), Client("ray", "requester")

            before = rita.call("list", "list")["documents"]
            reply = rita.ask("submit", reference=limit, language="en", targets=["fr"],
                             max_intermediates=1, text="Hello")
            added = len(rita.call("list", "list")["documents"]) - len(before)
            assert (reply["kind"], added) in [("status", 1), ("try_later", 0)], reply

            before = rita.call("version", "read_version", document=1, language="en")
            reply = rita.ask("correct", document=1, language="en", revision=before["revision"],
                             text=limit)
            text = rita.call("version", "read_version", document=1, language="en")["text"]
            assert (reply["kind"], text) in [("corrected", limit), ("try_later", before["text"])], reply

            reply = ann.ask("register", pairs=[{"from": "en", "to": "fr"}], daily_capacity=deleted + 1)
            assert reply["kind"] in ["ok", "try_later"], reply

            ids = [entry["document"] for entry in ray.call("list", "list")["documents"]]
            assert ids == list(range(2 + deleted, 102 + deleted))
            ray.call("ok", "delete", document=ids[0])


run_apart(the_usual_requests_work_or_are_refused)
