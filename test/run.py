#!/usr/bin/env python3
"""Checks the built server, for what a simulation can't show: real sockets and the largest sizes."""
import select
import subprocess
import sys
from concurrent.futures import ThreadPoolExecutor

sys.dont_write_bytecode = True
from harness import MIB, Client, command_and_environment, run_apart, server, stop
from workloads import TARGETS, chain, crowd

CROWD = crowd(40)
TRANSLATORS = ["ann"] + CROWD


def a_token_has_only_one_role():
    command, environment = command_and_environment(["ann"], ["ann"])
    assert subprocess.run(command, env=environment, timeout=20).returncode == 2


def only_a_line_over_the_limit_closes_its_connection():
    with server(["ann"]):
        rita = Client("rita", "requester")
        rita.socket.sendall(b'{"op":"list"}'.ljust(6_300_000) + b"\n")
        assert rita.receive()["reply"] == "list"
        rita.socket.sendall(b'{"op":"list"}'.ljust(6_400_000) + b"\n")
        assert rita.receive()["code"] == "too_long"
        assert rita.lines.read() == b""


def a_wait_at_the_most_held_tasks_ends_when_one_is_returned():
    with server(["ann"]):
        ann, rita = Client("ann"), Client("rita", "requester")
        ann.register([("en", "fr")], capacity=1_000)
        for i in range(501):
            rita.submit(str(i), ["fr"], limit=1)
        tasks = [ann.call("task", "take_task")["task"] for _ in range(500)]
        assert ann.call("no_task", "take_task", wait_seconds=1)["reason"] == "holding_too_many"

        ann.send("take_task", wait_seconds=60)
        assert not select.select([ann.socket], [], [], 0.5)[0]
        Client("ann").finish(tasks[0], "Bonjour")
        assert select.select([ann.socket], [], [], 5)[0]
        assert ann.receive()["task"]["document"] == 501


def largest_document(rita, ann):
    ann.register(chain(0))
    rita.submit("too large", TARGETS, "x" * (MIB + 1), expected="malformed")
    id = rita.submit("largest", TARGETS, "x" * MIB)["document"]
    for _ in TARGETS:
        ann.finish(ann.call("task", "take_task")["task"], "y" * MIB)
    assert rita.call("status", "status", document=id)["finished"]

    escaped = "\x01" * MIB  # JSON writes this in 6 MiB.
    corrected = rita.call("corrected", "correct", document=id, language="en", revision=1, text=escaped)
    assert corrected["requeued"] == sorted(TARGETS)
    assert ann.call("task", "take_task")["text"] == escaped
    rita.call("ok", "delete", document=id)


def longest_route(rita, ann):
    furthest, too_far = TARGETS[:2]
    route = chain(10, [furthest])
    ann.register(route + [(furthest, too_far)])
    status = rita.submit("longest", [furthest, too_far])
    assert status["unrouted"] == [too_far]
    for _ in range(11):
        ann.finish(ann.call("task", "take_task")["task"], "text")
    version = rita.call("version", "read_version", document=status["document"], language=furthest)
    assert [(leg["from"], leg["to"]) for leg in version["route"]] == route


def largest_change_of_limit(rita, ann):
    targets = [f"zz-{i}" for i in range(100)]  # These give no route to the document before.
    ann.register(chain(10, targets))
    id = rita.submit("widest", targets, "x" * MIB, limit=0)["document"]
    for limit, unrouted in [(10, []), (9, targets), (10, [])]:
        status = rita.call("status", "set_limit", document=id, max_intermediates=limit)
        assert status["unrouted"] == unrouted
    for _ in range(11):
        task = ann.call("task", "take_task")["task"]
        assert task["document"] == id
        ann.finish(task, "text")
    rita.call("limit_too_low", "set_limit", document=id, max_intermediates=9)
    rita.call("ok", "delete", document=id)


def most_held_tasks(rita, ann):
    targets = [f"yy-{i}" for i in range(100)]
    ann.register(chain(0, targets))
    for i in range(6):
        rita.submit(f"held {i}", targets)
    for _ in range(500):
        ann.call("task", "take_task")
    assert ann.call("no_task", "take_task")["reason"] == "holding_too_many"
    assert len(ann.call("held", "held")["tasks"]) == 500
    ann.call("ok", "leave")
    assert ann.call("held", "held")["tasks"] == []


def a_crowd_does_each_task_once(rita):
    """Each translator waits for exactly their capacity, which adds up to the work that there is."""
    def work(index):
        client = Client(CROWD[index])
        client.register([("en", "fr") if index % 2 else ("fr", "mt")], capacity=10)
        done = []
        for _ in range(10):
            delivery = client.call("task", "take_task", wait_seconds=100)
            task = delivery["task"]
            client.finish(task, f"{delivery['text']} {task['to']}")
            done.append((task["document"], task["to"]))
        return done

    with ThreadPoolExecutor(len(CROWD)) as pool:
        results = pool.map(work, range(len(CROWD)))
        ids = [rita.submit(f"crowd {i}", ["mt"], text=str(i))["document"] for i in range(200)]
        done = sorted(task for result in results for task in result)
    assert done == [(id, language) for id in ids for language in ["fr", "mt"]]
    return ids


run_apart(a_token_has_only_one_role, only_a_line_over_the_limit_closes_its_connection,
          a_wait_at_the_most_held_tasks_ends_when_one_is_returned)

with server(TRANSLATORS):
    rita, ann = Client("rita", "requester"), Client("ann")
    largest_document(rita, ann)
    longest_route(rita, ann)
    largest_change_of_limit(rita, ann)
    most_held_tasks(rita, ann)
    ids = a_crowd_does_each_task_once(rita)

# The first server was killed.
with server(TRANSLATORS) as process:
    rita = Client("rita", "requester")
    for i, id in enumerate(ids):
        assert rita.call("version", "read_version", document=id, language="mt")["text"] == f"{i} fr mt"
    stop(process)
