#!/usr/bin/env python3
"""Checks that plans at their allowance leave room to take and return even the longest texts.

It fills the memory in each way that a plan can grow, with plans of each shape, from all the
connections that a caller may have. A translator then works on texts up to the largest.
"""
import os
import sys
import time
from concurrent.futures import ThreadPoolExecutor

sys.dont_write_bytecode = True
from harness import MIB, Client, fresh_folder, registration, server, submission
from workloads import TARGETS, chain

DOCUMENTS = 3_000  # Their plans don't fit, whatever their shape.
SETTINGS = {"STET_MEMORY": "96M", "TARGET_QUOTA": str(DOCUMENTS * len(TARGETS))}

# Enough long texts to fill the store's caches, and then one that JSON writes in 6 MiB.
TEXTS = ["Bonjour"] + [os.urandom(MIB // 2).hex() for _ in range(12)] + ["\x01" * MIB]


def all_at_once(name, role, op, requests):
    """Spreads the requests over 100 connections, and returns the replies that came."""
    clients = [Client(name, role) for _ in range(100)]

    def send_share(share):
        replies = []
        with clients[share] as client:
            for fields in requests[share::100]:
                replies.append(client.ask(op, **fields))
                if replies[-1]["kind"] == "try_later":
                    break
        return replies

    with ThreadPoolExecutor(100) as pool:
        return [reply for replies in pool.map(send_share, range(100)) for reply in replies]


def submit():
    requests = [submission(str(i), TARGETS) for i in range(DOCUMENTS)]
    return [reply["document"] for reply in all_at_once("ray", "requester", "submit", requests)
            if reply["kind"] == "status"]


def register(intermediates):
    """Each of these registrations differs, so each replans."""
    pairs = chain(intermediates)
    all_at_once("bo", "translator", "register", [registration(pairs, i + 1) for i in range(100)])


def by_submitting(intermediates):
    register(intermediates)
    assert 100 < len(submit()) < DOCUMENTS


def by_replanning(intermediates):
    ids = submit()
    register(intermediates)
    time.sleep(1)
    with Client("ray", "requester") as ray:
        assert not ray.call("status", "status", document=min(ids))["unrouted"]
        assert ray.call("status", "status", document=max(ids))["unrouted"]
    return ids


def by_correcting(intermediates):
    """A correction gives a plan to a document that replanning hasn't reached."""
    ids = sorted(by_replanning(intermediates), reverse=True)
    all_at_once("ray", "requester", "correct",
                [{"document": id, "language": "en", "revision": 1, "text": "Hi"} for id in ids])


def translate(ann, french, text):
    ann.finish(french, text)
    maltese = ann.call("task", "take_task")
    assert maltese["text"] == text
    ann.finish(maltese["task"], text)


def check(fill_memory, intermediates):
    with server(["ann", "bo"], ["rita", "ray"], **SETTINGS):
        ann, rita = Client("ann"), Client("rita", "requester")
        ann.register([("en", "fr"), ("fr", "mt")])
        for i in range(len(TEXTS) + 1):
            rita.submit(str(i), ["mt"])
        held = [ann.call("task", "take_task")["task"] for _ in range(len(TEXTS) + 1)]

        fill_memory(intermediates)
        for text in TEXTS:
            translate(ann, held.pop(), text)

    with server(["ann", "bo"], ["rita", "ray"], **SETTINGS):
        translate(Client("ann"), held.pop(), TEXTS[-1])


for way in [by_submitting, by_replanning, by_correcting]:
    for intermediates in [0, 10]:
        name = f"{way.__name__} with {intermediates} intermediates"
        print(name, flush=True)
        with fresh_folder(name):
            check(way, intermediates)
