#!/usr/bin/env python3
"""Checks that data from before deadlines and exclusions still opens.

The fixture is the data folder of that build, less its reserved disk space. Ann and Bo registered
en>fr, Rita submitted "Hello" for fr with a limit of 1, and Ann took it.
"""
import os
import subprocess
import sys

sys.dont_write_bytecode = True
from harness import Client, server

fixture = os.path.join(os.path.dirname(__file__), "fixtures", "before_deadlines.tar.xz")
subprocess.run(["tar", "xf", fixture], check=True)

with server(["ann", "bo"]):
    rita = Client("rita", "requester")

    def french():
        return rita.call("status", "status", document=1)["versions"][1]

    route = [{"from": "en", "to": "fr", "translator": "ann"}]
    assert french() == {"language": "fr", "state": "held", "route": route}, french()
    assert rita.call("status", "status", document=1)["max_intermediates"] == 1

    rita.call("status", "recall", document=1, language="fr", translator="ann")
    assert Client("bo").call("task", "take_task")["text"] == "Hello"
    assert "taken_at" in french() and "due_at" not in french(), french()
