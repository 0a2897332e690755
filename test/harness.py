"""Starts the built server and talks to it, for the scripts here and in slow/.

PROGRAM is the built server, and PORT is a free port. The data goes in the current folder.
"""
import contextlib
import json
import os
import re
import shutil
import socket
import subprocess
import time

PORT = int(os.environ["PORT"])
MIB = 1 << 20


def token(name):
    return f"secret-token-of-{name}"


def command_and_environment(translators, requesters):
    def listed(names):
        return ",".join(f"{name}:{token(name)}" for name in names)

    command = [os.environ["PROGRAM"], "--listen", f"127.0.0.1:{PORT}"]
    return command, {**os.environ, "TRANSLATORS": listed(translators), "REQUESTERS": listed(requesters)}


@contextlib.contextmanager
def server(translators, requesters=("rita",), max_files=None, **settings):
    """Runs the server with these extra variables, and kills it at the end of the block."""
    command, environment = command_and_environment(translators, requesters)
    if max_files:
        command = ["sh", "-c", f'ulimit -n {max_files} && exec "$@"', "sh"] + command
    process = subprocess.Popen(command, env={**environment, **settings}, stdout=subprocess.PIPE)
    try:
        assert process.stdout.readline().startswith(b"listening"), "the server didn't start"
        yield process
    finally:
        process.kill()
        process.wait()


def stop(process):
    process.terminate()
    assert process.wait(timeout=30) == 0


def megabytes_at_start(translators, requesters):
    """Returns the memory that the server says it needs for its code and the saved data."""
    command, environment = command_and_environment(translators, requesters)
    used = 96
    for _ in range(2):  # More of its code counts under a lower limit, so this ends near three quarters.
        with subprocess.Popen(command, env={**environment, "STET_MEMORY": f"{used * 4 // 3}M"},
                              stdout=subprocess.DEVNULL, stderr=subprocess.PIPE) as process:
            found = (re.search(rb"Data and code now use (\d+) MB", line) for line in process.stderr)
            used = int(next(filter(None, found))[1]) + 1  # It rounds down.
            process.kill()
    return used


def cpu_ticks(process):
    with open(f"/proc/{process.pid}/stat") as stat:
        return sum(map(int, stat.read().split()[13:15]))


@contextlib.contextmanager
def fresh_folder(name):
    """Works in a new folder, so that a server starts with no data."""
    os.mkdir(name)
    os.chdir(name)
    yield
    os.chdir("..")


@contextlib.contextmanager
def copy_of_data():
    """Puts the saved data back as it was at the end of the block."""
    shutil.move("data", "original")
    shutil.copytree("original", "data", ignore=shutil.ignore_patterns("room"))
    yield
    shutil.rmtree("data")
    shutil.move("original", "data")


def run_apart(*checks):
    for check in checks:
        with fresh_folder(check.__name__):
            check()


def eventually(condition, seconds=60):
    deadline = time.monotonic() + seconds
    while not condition():
        assert time.monotonic() < deadline, f"it didn't happen within {seconds} s"
        time.sleep(0.05)


# These three return the fields of a request.
def registration(pairs, capacity):
    return {"pairs": [{"from": source, "to": target} for source, target in pairs], "daily_capacity": capacity}


def submission(reference, targets, text="Hello", limit=10):
    return {"reference": reference, "language": "en", "targets": targets, "max_intermediates": limit,
            "text": text}


def task_name(task):
    return {"document": task["document"], "language": task["to"], "source_revision": task["source_revision"]}


class Client:
    def __init__(self, name, role="translator"):
        self.socket = socket.create_connection(("127.0.0.1", PORT), timeout=120)
        self.lines = self.socket.makefile("rb")
        self.call("welcome", "sign_in", role=role, token=token(name))

    def __enter__(self):
        return self

    def __exit__(self, *_):
        """Waits for the server to close its side, so that the connection no longer counts."""
        self.socket.shutdown(socket.SHUT_WR)
        self.lines.read()

    def send(self, op, **fields):
        self.socket.sendall(json.dumps({"op": op, **fields}).encode() + b"\n")

    def receive(self):
        return json.loads(self.lines.readline())

    def ask(self, op, **fields):
        """Sends a request. Returns its reply, with its error code or else its kind in "kind"."""
        self.send(op, **fields)
        reply = self.receive()
        return {**reply, "kind": reply.get("code", reply["reply"])}

    def call(self, expected, op, **fields):
        """Sends a request, and checks the reply's kind or its error code."""
        self.send(op, **fields)
        reply = self.receive()
        assert reply.get("code", reply["reply"]) == expected, (op, str(reply)[:300])
        return reply

    def register(self, pairs, capacity=1_000_000):
        self.call("ok", "register", **registration(pairs, capacity))

    def submit(self, reference, targets, text="Hello", limit=10, expected="status", **fields):
        return self.call(expected, "submit", **submission(reference, targets, text, limit), **fields)

    def take_all(self):
        """Yields each task as it's taken, until there's no more for this translator."""
        while (reply := self.ask("take_task"))["kind"] == "task":
            yield reply["task"]
        assert reply["kind"] == "no_task", reply

    def take_all_ids(self):
        return [task["document"] for task in self.take_all()]

    def finish(self, task, text):
        return self.call("confirmed", "return_task", **task_name(task), text=text)

    def finish_all(self, text):
        for task in self.take_all():
            self.finish(task, text)

    def decline(self, task):
        self.call("ok", "decline", **task_name(task))
