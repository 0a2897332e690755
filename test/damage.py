#!/usr/bin/env python3
"""Checks what works once some saved texts have been damaged on the disk."""
import os
import random
import shutil
import sys
import time
from concurrent.futures import ThreadPoolExecutor
from pathlib import Path

sys.dont_write_bytecode = True
from harness import MIB, Client, run_apart, server, stop

TRANSLATORS, REQUESTERS = ["ann", "bo", "cy"], ["rita", "ray"]


def random_text():
    return os.urandom(50_000).hex()


def flip_a_bit(text):
    """Damages a text in the table file that holds it."""
    middle = text[50_000:50_040].encode()
    [path] = [path for path in Path("data/store").glob("*.table") if middle in path.read_bytes()]
    contents = bytearray(path.read_bytes())
    contents[contents.find(middle)] ^= 1
    path.write_bytes(contents)


def the_queue_moves_past_a_damaged_text():
    texts = {id: random_text() for id in range(1, 301)}

    def expect_task(translator, id):
        delivery = translator.call("task", "take_task")
        assert (delivery["task"]["document"], delivery["text"] == texts[id]) == (id, True)

    with server(TRANSLATORS, REQUESTERS) as process:
        Client("ann").register([("en", "fr")])
        rita, ray = Client("rita", "requester"), Client("ray", "requester")
        for id, text in texts.items():
            (ray if id == 3 else rita).submit(str(id), ["fr"], text, limit=1)
        stop(process)
    flip_a_bit(texts[3])

    with server(TRANSLATORS, REQUESTERS) as process:
        bo, rita, ray = Client("bo"), Client("rita", "requester"), Client("ray", "requester")
        bo.register([("en", "fr")], capacity=3)
        for id in [1, 2, 4]:
            expect_task(bo, id)
        assert bo.call("no_task", "take_task")["reason"] == "at_capacity"
        expect_task(Client("ann"), 5)

        ray.call("damaged", "read_version", document=3, language="en")
        for id in texts.keys() - {3}:
            assert rita.call("version", "read_version", document=id, language="en")["text"] == texts[id]
        ray.call("damaged", "correct", document=3, language="en", revision=1, text="Hello")
        ray.call("damaged", "delete", document=3)
        assert [entry["document"] for entry in ray.call("list", "list")["documents"]] == [3]
        stop(process)

    with server(TRANSLATORS, REQUESTERS):
        expect_task(Client("ann"), 6)


def a_crowd_passes_over_damage_and_a_backup_mends_it():
    texts = {id: random_text() for id in range(1, 201)}
    damaged = set(range(1, 100, 3))

    with server(TRANSLATORS, REQUESTERS) as process:
        Client("ann").register([("en", "fr")])
        rita = Client("rita", "requester")
        for id, text in texts.items():
            rita.submit(str(id), ["fr"], text)
        stop(process)
    shutil.copytree("data", "backup")
    for id in damaged:
        flip_a_bit(texts[id])

    with server(TRANSLATORS, REQUESTERS) as process, ThreadPoolExecutor(20) as pool:
        taken = pool.map(Client.take_all_ids, [Client("ann") for _ in range(20)])
        assert sorted(id for ids in taken for id in ids) == sorted(texts.keys() - damaged)
        stop(process)

    # These are README.md's two ways to restore.
    for path in Path("backup/store").glob("*.table"):
        shutil.copy(path, "data/store")
    with server(TRANSLATORS, REQUESTERS):
        assert Client("ann").take_all_ids() == sorted(damaged)
        Client("rita", "requester").call("ok", "delete", document=1)

    shutil.rmtree("data")
    shutil.copytree("backup", "data")
    with server(TRANSLATORS, REQUESTERS):
        assert Client("ann").take_all_ids() == sorted(texts)


def save_documents_at_every_stage(rng):
    """Each goes en>fr>mt and en>de. Returns their texts, and the tasks that Ann holds."""
    texts, held = {}, []
    with server(TRANSLATORS, REQUESTERS) as process:
        ann, rita = Client("ann"), Client("rita", "requester")
        for translator in [ann, Client("bo")]:
            translator.register([("en", "fr"), ("fr", "mt"), ("en", "de")])
        for id in range(1, 41):
            texts[id, "en"] = random_text()
            rita.submit(str(id), ["de", "mt"], texts[id, "en"], task_seconds=1)
        for task in ann.take_all():
            stage = rng.choice(["finished", "finished", "held", "declined"])
            if stage == "finished":
                texts[task["document"], task["to"]] = random_text()
                ann.finish(task, texts[task["document"], task["to"]])
            elif stage == "held":
                held.append(task)
            else:
                ann.decline(task)

        # These push the earlier texts out of the journal, and into a table file.
        for i in range(20):
            Client("ray", "requester").submit(str(i), ["ga"], "x" * MIB)
        time.sleep(1)  # so that all that Ann holds is overdue
        stop(process)
    return texts, held


def damage_prevents_only_what_needs_a_damaged_text():
    rng = random.Random(os.environ.get("SEED", "1"))
    texts, held = save_documents_at_every_stage(rng)
    damaged = set(rng.sample(sorted(texts), len(texts) // 3))
    for version in damaged:
        flip_a_bit(texts[version])

    def expect_answer(client, needed, answer, op, id, **fields):
        before = rita.call("status", "status", document=id)
        is_prevented = any((id, language) in damaged for language in needed)
        reply = client.call("damaged" if is_prevented else answer, op, document=id, **fields)
        assert not is_prevented or rita.call("status", "status", document=id) == before
        return reply

    with server(TRANSLATORS, REQUESTERS):
        ann, cy, rita = Client("ann"), Client("cy"), Client("rita", "requester")
        for (id, language), text in texts.items():
            reply = expect_answer(rita, [language], "version", "read_version", id, language=language)
            assert reply.get("text", text) == text
        for task in held:
            expect_answer(ann, [task["from"]], "version", "read_version", task["document"],
                          language=task["from"])

        # Cy has just enough capacity for the tasks that can be read, and gets them in order.
        due = [(id, to) for id in range(1, 41) for source, to in [("en", "fr"), ("en", "de"), ("fr", "mt")]
               if (id, source) in texts.keys() - damaged and (id, to) not in texts]
        cy.register([("en", "fr"), ("fr", "mt"), ("en", "de")], capacity=len(due) + 1)
        for id, to in due:
            delivery = cy.call("task", "take_task", wait_seconds=rng.choice([0, 10]))
            assert (delivery["task"]["document"], delivery["task"]["to"]) == (id, to)
            assert delivery["text"] == texts[id, delivery["task"]["from"]]
        assert cy.call("no_task", "take_task", wait_seconds=1)["reason"] == "nothing_ready"
        rita.submit("later", ["de"])
        assert cy.call("task", "take_task")["text"] == "Hello"

        for id in range(1, 41):
            if rng.random() < 0.5:
                expect_answer(rita, ["en", "fr", "de", "mt"], "ok", "delete", id)
            elif (id, "fr") in texts:
                revision = next(version["revision"] for version in
                                rita.call("status", "status", document=id)["versions"]
                                if version["language"] == "fr")
                expect_answer(rita, ["fr", "mt"], "corrected", "correct", id, language="fr",
                              revision=revision, text="Salut")


run_apart(the_queue_moves_past_a_damaged_text, a_crowd_passes_over_damage_and_a_backup_mends_it,
          damage_prevents_only_what_needs_a_damaged_text)
