#!/usr/bin/env python3
"""Checks the setting TARGET_QUOTA, and its default at full size."""
import subprocess
import sys
from collections import Counter
from concurrent.futures import ThreadPoolExecutor

sys.dont_write_bytecode = True
from harness import Client, command_and_environment, run_apart, server, submission
from workloads import TARGETS


def a_bad_value_stops_the_server():
    command, environment = command_and_environment(["ann"], ["rita"])
    for value in ["0", "many", "-1", "2.5", ""]:
        ended = subprocess.run(command, env={**environment, "TARGET_QUOTA": value},
                               capture_output=True, timeout=20)
        assert ended.returncode == 2 and b"TARGET_QUOTA" in ended.stderr, (value, ended)


def the_default_holds_for_many_connections_at_once():
    def submit_share(share):
        ray = Client("ray", "requester")
        return [ray.ask("submit", **submission(str(i), TARGETS))["kind"] for i in range(share, 5_000, 50)]

    with server(["ann"], ["rita", "ray"], STET_MEMORY="256M"), ThreadPoolExecutor(50) as pool:
        outcomes = Counter(each for share in pool.map(submit_share, range(50)) for each in share)
        assert outcomes == {"status": 2_500, "too_many_targets": 2_500}, outcomes
        Client("ray", "requester").submit("one more", ["fr"], expected="too_many_targets")
        Client("rita", "requester").submit("memo", ["fr"])


run_apart(a_bad_value_stops_the_server, the_default_holds_for_many_connections_at_once)
