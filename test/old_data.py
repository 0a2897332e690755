#!/usr/bin/env python3
"""Checks that earlier builds' data still opens.

Each fixture is the data folder of such a build, less its reserved disk space. In each, Ann and Bo
registered en>fr, Rita submitted "Hello" for fr with a limit of 1, and Ann took it.
"""
import os
import subprocess
import sys

sys.dont_write_bytecode = True
from harness import Client, run_apart, server


def unpack(fixture):
    subprocess.run(["tar", "xf", os.path.join(os.path.dirname(__file__), "fixtures", fixture)], check=True)


def from_before_deadlines_and_exclusions():
    unpack("before_deadlines.tar.xz")
    with server(["ann", "bo"]):
        rita = Client("rita", "requester")

        def french():
            return rita.call("status", "status", document=1)["versions"][1]

        route = [{"from": "en", "to": "fr", "translator": "ann"}]
        assert french() == {"language": "fr", "state": "held", "route": route}, french()
        assert rita.call("status", "status", document=1)["max_intermediates"] == 1

        rita.call("status", "recall", document=1, language="fr", translator="ann")
        assert Client("bo").call("task", "take_task")["text"] == "Hello"
        assert "taken_at" in french() and "due_at" not in french(), french()


def with_a_deadline_an_exclusion_and_a_new_limit():
    """Tasks have thirty days. Ann declined hers, Bo took it with a capacity of 1, and Rita set the limit to 3."""
    taken_at, due_at = "2027-01-08T00:11:12.423Z", "2027-02-07T00:11:12.423Z"
    unpack("with_deadlines.tar.xz")
    with server(["ann", "bo"]):
        bo, rita = Client("bo"), Client("rita", "requester")
        status = rita.call("status", "status", document=1)
        assert status["max_intermediates"] == 3
        assert status["excluded"] == [{"language": "fr", "translator": "ann", "why": "declined"}]
        french = status["versions"][1]
        assert french["route"] == [{"from": "en", "to": "fr", "translator": "bo"}]
        assert (french["taken_at"], french["due_at"]) == (taken_at, due_at)

        task = {"document": 1, "from": "en", "to": "fr", "source_revision": 1, "due_at": due_at}
        assert bo.call("held", "held")["tasks"] == [task]
        assert bo.finish(task, "Bonjour")["revision"] == 2
        assert rita.submit("next", ["fr"], limit=1)["document"] == 2


run_apart(from_before_deadlines_and_exclusions, with_a_deadline_an_exclusion_and_a_new_limit)
