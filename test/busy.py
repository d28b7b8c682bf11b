#!/usr/bin/env python3
"""Runs more pushes at once than the server can get on with.

The test runner starts this in an empty folder, and sets PROGRAM, BIN and PORT.
"""
import base64
import filecmp
import os
import subprocess
from contextlib import contextmanager
from pathlib import Path

PORT = int(os.environ["PORT"])
TOKEN = "acme-0123456789abcdef"
HEADER = b"From ann@example.com Mon Mar  1 09:00:00 2027\nContent-Transfer-Encoding: base64\n\n"


@contextmanager
def server_with(memory):
    command = [os.environ["PROGRAM"], "--listen", f"127.0.0.1:{PORT}", "--data", "data"]
    environment = {**os.environ, "TOKENS": f"acme:{TOKEN}"}
    if memory:
        environment["STET_MEMORY"] = memory
    server = subprocess.Popen(command, env=environment, stdout=subprocess.PIPE)
    try:
        assert server.stdout.readline().startswith(b"listening")
        yield
    finally:
        server.kill()
        server.wait()


def start_client(*arguments):
    command = [f"{os.environ['BIN']}/client", "--server", f"127.0.0.1:{PORT}", *arguments]
    environment = {**os.environ, "TOKEN": TOKEN}
    return subprocess.Popen(command, env=environment, stdout=subprocess.DEVNULL, stderr=subprocess.PIPE)


def push_at_once(files):
    pushes = [start_client("push", f"m{i}", file) for i, file in enumerate(files)]
    errors = [push.communicate()[1] for push in pushes]
    failed = [error for push, error in zip(pushes, errors) if push.returncode != 0]
    assert not failed, f"{len(failed)} of {len(files)} failed: {failed[0]}"
    for i, file in enumerate(files):
        pull = start_client("pull", f"m{i}", "--out", "out")
        error = pull.communicate()[1]
        assert pull.returncode == 0 and filecmp.cmp(file, "out", shallow=False), error


def write_uneven(name, size):
    """Each line takes a run, so the outline is large, and takes the server 40 times that."""
    text = base64.b64encode(os.urandom(size))
    lines = (text[at:at + 50] + b"\n" * (1 + at // 50 % 2) for at in range(0, len(text), 50))
    Path(name).write_bytes(HEADER + b"".join(lines))


if __name__ == "__main__":
    # This server has 32 connections, and the memory for one of these offers at a time.
    write_uneven("uneven", 8_000_000)
    with server_with("256M"):
        push_at_once(["uneven"] * 48)
