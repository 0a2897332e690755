#!/usr/bin/env python3
"""Checks that clients who are slow, or who are many, don't spoil the service for others."""
import contextlib
import json
import sys
import time
from concurrent.futures import ThreadPoolExecutor

sys.dont_write_bytecode = True
from harness import MIB, Client, cpu_ticks, run_apart, server


def large_replies_take_turns():
    """These replies don't all fit in memory at once, and their readers are a little slow."""
    names = [f"translator-{i}" for i in range(40)]
    text = "\x01" * MIB  # JSON writes this in 6 MiB.
    with server(names, STET_MEMORY="192M"):
        rita = Client("rita", "requester")
        clients = [Client(name) for name in names]
        for name, client in zip(names, clients):
            client.register([("en", "fr")])
            rita.submit(name, ["fr"], text)

        def ask_all(op, **fields):
            for client in clients:
                client.send(op, **fields)
            time.sleep(0.5)
            with ThreadPoolExecutor(len(clients)) as pool:
                lines = list(pool.map(lambda client: client.lines.readline(), clients))
            assert all(json.loads(line)["text"] == text for line in lines)

        ask_all("take_task")
        clients = [Client("rita", "requester") for _ in names]
        ask_all("read_version", document=1, language="en")


def most_connections(name, role):
    """Signs in as often as the server allows, up to 900 times."""
    clients = []
    with contextlib.suppress(AssertionError):
        while len(clients) < 900:
            clients.append(Client(name, role))
    return clients


def one_translators_waits_cost_little():
    """Waking a connection and waiting again costs up to 12 looks, so they mustn't all be woken."""
    with server(["ann"]) as process:
        ann, rita = Client("ann"), Client("rita", "requester")
        ann.register([("en", "fr")] + [(f"xx-{i // 30}", f"yy-{i % 30}") for i in range(999)])
        start = cpu_ticks(process)
        for _ in range(1_000):
            ann.call("no_task", "take_task")
        thousand_looks = cpu_ticks(process) - start

        waiting = most_connections("ann", "translator")
        for client in waiting:
            client.send("take_task", wait_seconds=600)
        rita.submit("after they're all waiting", ["de"])
        start = cpu_ticks(process)
        for i in range(5):
            rita.submit(str(i), ["fr"])
            rita.submit(f"after {i}", ["de"])
        one_submission = (cpu_ticks(process) - start) / 5
        assert one_submission < thousand_looks, (one_submission, thousand_looks)


def nobody_can_shut_others_out():
    """One caller opens all the connections that they can, and leaves them in each kind of state."""
    ways_to_linger = [
        ("ray", "requester", b""),
        ("ray", "requester", b'{"op":"submit","text":"unfinished'),
        ("ray", "requester", b'{"op":"read_version","document":1,"language":"en"}\n' * 8),
        ("bo", "translator", b""),
        ("bo", "translator", b'{"op":"take_task","wait_seconds":600}\n'),
    ]
    for way, (name, role, sent) in enumerate(ways_to_linger):
        with server(["ann", "bo"], ["rita", "ray"], max_files=512):
            if way == 0:
                Client("ray", "requester").submit("large", ["de"], "x" * MIB)
                Client("bo").register([("fr", "mt")])
            lingering = most_connections(name, role)
            for client in lingering:
                client.socket.sendall(sent)

            ann, rita = Client("ann"), Client("rita", "requester")
            ann.register([("en", "fr")])
            id = rita.submit(str(way), ["fr"], "x" * MIB)["document"]
            ann.finish(ann.call("task", "take_task")["task"], "y" * MIB)
            assert rita.call("version", "read_version", document=id, language="fr")["text"] == "y" * MIB


run_apart(large_replies_take_turns, nobody_can_shut_others_out, one_translators_waits_cost_little)
