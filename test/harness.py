"""Starts the built server and talks to it, for the scripts here and in slow/.

PROGRAM is the built server, and PORT is a free port. The data goes in the current folder.
"""
import contextlib
import json
import os
import re
import socket
import subprocess

PORT = int(os.environ["PORT"])


def token(name):
    return f"secret-token-of-{name}"


def command_and_environment(translators, requesters):
    def listed(names):
        return ",".join(f"{name}:{token(name)}" for name in names)

    command = [os.environ["PROGRAM"], "--listen", f"127.0.0.1:{PORT}"]
    return command, {**os.environ, "TRANSLATORS": listed(translators), "REQUESTERS": listed(requesters)}


@contextlib.contextmanager
def server(translators, requesters=("rita",), max_files=None, **settings):
    """Runs the server with these extra variables, and kills it at the end of the block."""
    command, environment = command_and_environment(translators, requesters)
    if max_files:
        command = ["sh", "-c", f'ulimit -n {max_files} && exec "$@"', "sh"] + command
    process = subprocess.Popen(command, env={**environment, **settings}, stdout=subprocess.PIPE)
    try:
        assert process.stdout.readline().startswith(b"listening"), "the server didn't start"
        yield process
    finally:
        process.kill()
        process.wait()


def megabytes_at_start(translators, requesters):
    """Returns the memory that the server says it needs for its code and the saved data."""
    command, environment = command_and_environment(translators, requesters)
    used = 96
    for _ in range(2):  # More of its code counts under a lower limit, so this ends near three quarters.
        with subprocess.Popen(command, env={**environment, "STET_MEMORY": f"{used * 4 // 3}M"},
                              stdout=subprocess.DEVNULL, stderr=subprocess.PIPE) as process:
            found = (re.search(rb"Data and code now use (\d+) MB", line) for line in process.stderr)
            used = int(next(filter(None, found))[1]) + 1  # It rounds down.
            process.kill()
    return used


def cpu_ticks(process):
    with open(f"/proc/{process.pid}/stat") as stat:
        return sum(map(int, stat.read().split()[13:15]))


def run_apart(*checks):
    """Runs each check in a new folder, so that its server starts with no data."""
    for check in checks:
        os.mkdir(check.__name__)
        os.chdir(check.__name__)
        check()
        os.chdir("..")


class Client:
    def __init__(self, name, role="translator"):
        self.socket = socket.create_connection(("127.0.0.1", PORT), timeout=120)
        self.lines = self.socket.makefile("rb")
        self.call("welcome", "sign_in", role=role, token=token(name))

    def __enter__(self):
        return self

    def __exit__(self, *_):
        """Waits for the server to close its side, so that the connection no longer counts."""
        self.socket.shutdown(socket.SHUT_WR)
        self.lines.read()

    def send(self, op, **fields):
        self.socket.sendall(json.dumps({"op": op, **fields}).encode() + b"\n")

    def receive(self):
        return json.loads(self.lines.readline())

    def ask(self, op, **fields):
        """Sends a request. Returns its reply, with its error code or else its kind in "kind"."""
        self.send(op, **fields)
        reply = self.receive()
        return {**reply, "kind": reply.get("code", reply["reply"])}

    def call(self, expected, op, **fields):
        """Sends a request, and checks the reply's kind or its error code."""
        self.send(op, **fields)
        reply = self.receive()
        assert reply.get("code", reply["reply"]) == expected, (op, str(reply)[:300])
        return reply

    def register(self, pairs, capacity=1_000_000):
        listed = [{"from": source, "to": target} for source, target in pairs]
        self.call("ok", "register", pairs=listed, daily_capacity=capacity)

    def submit(self, reference, targets, text="Hello", limit=10, expected="status", **fields):
        return self.call(expected, "submit", reference=reference, language="en", targets=targets,
                         max_intermediates=limit, text=text, **fields)

    def finish(self, task, text):
        return self.call("confirmed", "return_task", document=task["document"], language=task["to"],
                         source_revision=task["source_revision"], text=text)

    def decline(self, task):
        self.call("ok", "decline", document=task["document"], language=task["to"],
                  source_revision=task["source_revision"])
