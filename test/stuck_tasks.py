#!/usr/bin/env python3
"""Checks deadlines and exclusions on a real clock, with all the tasks that one may hold."""
import sys
import time
from collections import Counter
from concurrent.futures import ThreadPoolExecutor
from datetime import datetime

sys.dont_write_bytecode = True
from harness import Client, run_apart, server, task_name
from workloads import TARGETS, chain


def seconds(text):
    return datetime.fromisoformat(text.replace("Z", "+00:00")).timestamp()


def a_waiting_translator_takes_over_on_time():
    with server(["ann", "bo"]):
        ann, bo = Client("ann"), Client("bo")
        for translator in [ann, bo]:
            translator.register([("en", "fr")])
        Client("rita", "requester").submit("memo", ["fr"], task_seconds=3)
        due = seconds(ann.call("task", "take_task")["task"]["due_at"])
        next_due = seconds(bo.call("task", "take_task", wait_seconds=10)["task"]["due_at"])
        assert 3 <= round(next_due - due, 3) <= 5, next_due - due


def late_returns_race_with_takeovers_and_recalls():
    """Each of a translator's 500 overdue tasks ends in exactly one of the three ways."""
    def return_all():
        return [task for task in tasks
                if ann.ask("return_task", **task_name(task), text="late")["kind"] == "confirmed"]

    def recall_all():
        return [task for task in tasks if rita.ask(
            "recall", document=task["document"], language=task["to"], translator="ann")["kind"] == "status"]

    with server(["ann", "bo"]):
        ann, bo, rita = Client("ann"), Client("bo"), Client("rita", "requester")
        for translator in [ann, bo]:
            translator.register(chain(0))
        ids = [rita.submit(str(i), TARGETS, task_seconds=1)["document"] for i in range(5)]
        tasks = [ann.call("task", "take_task")["task"] for _ in range(500)]
        time.sleep(1.1)
        assert [entry["overdue"] for entry in rita.call("list", "list")["documents"]] == [True] * 5

        with ThreadPoolExecutor(3) as pool:
            jobs = [pool.submit(return_all), pool.submit(recall_all), pool.submit(bo.finish_all, "fresh")]
            returned, recalled, _ = [job.result() for job in jobs]
        bo.finish_all("fresh")

        outcomes = Counter()
        for id in ids:
            excluded = rita.call("status", "status", document=id).get("excluded", [])
            causes = {entry["language"]: entry["why"] for entry in excluded}
            for target in TARGETS:
                text = rita.call("version", "read_version", document=id, language=target)["text"]
                outcomes[text, causes.get(target)] += 1
        assert outcomes == Counter({
            ("late", None): len(returned),
            ("fresh", "recalled"): len(recalled),
            ("fresh", "overdue"): 500 - len(returned) - len(recalled),
        }), outcomes


run_apart(a_waiting_translator_takes_over_on_time, late_returns_race_with_takeovers_and_recalls)
