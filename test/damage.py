#!/usr/bin/env python3
"""Checks what works once some saved texts have been damaged on the disk."""
import os
import sys
from pathlib import Path

sys.dont_write_bytecode = True
from harness import Client, run_apart, server

TRANSLATORS, REQUESTERS = ["ann", "bo", "cy"], ["rita", "ray"]


def random_text():
    return os.urandom(50_000).hex()


def stop(process):
    process.terminate()
    assert process.wait(timeout=30) == 0


def flip_a_bit(text):
    """Damages a text in the table file that holds it."""
    middle = text[50_000:50_040].encode()
    [path] = [path for path in Path("data/store").glob("*.table") if middle in path.read_bytes()]
    contents = bytearray(path.read_bytes())
    contents[contents.find(middle)] ^= 1
    path.write_bytes(contents)


def the_queue_moves_past_a_damaged_text():
    texts = {id: random_text() for id in range(1, 301)}

    def expect_task(translator, id):
        delivery = translator.call("task", "take_task")
        assert (delivery["task"]["document"], delivery["text"] == texts[id]) == (id, True)

    with server(TRANSLATORS, REQUESTERS) as process:
        Client("ann").register([("en", "fr")])
        rita, ray = Client("rita", "requester"), Client("ray", "requester")
        for id, text in texts.items():
            (ray if id == 3 else rita).submit(str(id), ["fr"], text, limit=1)
        stop(process)
    flip_a_bit(texts[3])

    with server(TRANSLATORS, REQUESTERS) as process:
        bo, rita, ray = Client("bo"), Client("rita", "requester"), Client("ray", "requester")
        bo.register([("en", "fr")], capacity=3)
        for id in [1, 2, 4]:
            expect_task(bo, id)
        assert bo.call("no_task", "take_task")["reason"] == "at_capacity"
        expect_task(Client("ann"), 5)

        ray.call("damaged", "read_version", document=3, language="en")
        for id in texts.keys() - {3}:
            assert rita.call("version", "read_version", document=id, language="en")["text"] == texts[id]
        ray.call("damaged", "correct", document=3, language="en", revision=1, text="Hello")
        ray.call("damaged", "delete", document=3)
        assert [entry["document"] for entry in ray.call("list", "list")["documents"]] == [3]
        stop(process)

    with server(TRANSLATORS, REQUESTERS):
        expect_task(Client("ann"), 6)


run_apart(the_queue_moves_past_a_damaged_text)
