#!/usr/bin/env python3
"""Runs more pushes at once than the server can get on with.

The test runner starts this in an empty folder, and sets PROGRAM, BIN and PORT.
"""
import base64
import filecmp
import os
import socket
import struct
import subprocess
import time
from contextlib import contextmanager
from pathlib import Path

PORT = int(os.environ["PORT"])
TOKEN = "acme-0123456789abcdef"
HEADER = b"From ann@example.com Mon Mar  1 09:00:00 2027\nContent-Transfer-Encoding: base64\n\n"


@contextmanager
def server_with(memory, port=PORT, data="data"):
    command = [os.environ["PROGRAM"], "--listen", f"127.0.0.1:{port}", "--data", data]
    environment = {**os.environ, "TOKENS": f"acme:{TOKEN}"}
    if memory:
        environment["STET_MEMORY"] = memory
    server = subprocess.Popen(command, env=environment, stdout=subprocess.PIPE)
    try:
        assert server.stdout.readline().startswith(b"listening")
        yield
    finally:
        server.kill()
        server.wait()


def start_client(*arguments, port=PORT):
    command = [f"{os.environ['BIN']}/client", "--server", f"127.0.0.1:{port}", *arguments]
    environment = {**os.environ, "TOKEN": TOKEN}
    return subprocess.Popen(command, env=environment, stdout=subprocess.DEVNULL, stderr=subprocess.PIPE)


def push_at_once(files):
    pushes = [start_client("push", f"m{i}", file) for i, file in enumerate(files)]
    errors = [push.communicate()[1] for push in pushes]
    failed = [error for push, error in zip(pushes, errors) if push.returncode != 0]
    assert not failed, f"{len(failed)} of {len(files)} failed: {failed[0]}"
    for i, file in enumerate(files):
        pull = start_client("pull", f"m{i}", "--out", "out")
        error = pull.communicate()[1]
        assert pull.returncode == 0 and filecmp.cmp(file, "out", shallow=False), error


def write_uneven(name, size):
    """Each line takes a run, so the outline is large, and takes the server 40 times that."""
    text = base64.b64encode(os.urandom(size))
    lines = (text[at:at + 50] + b"\n" * (1 + at // 50 % 2) for at in range(0, len(text), 50))
    Path(name).write_bytes(HEADER + b"".join(lines))


def reset_push_as_it_sends():
    """Stands in for a server that says it's busy, and resets the connection before that's read."""
    Path("plain").write_bytes(HEADER + base64.encodebytes(os.urandom(12_000_000)))
    with socket.create_server(("127.0.0.1", PORT)) as listener:
        listener.settimeout(30)
        push = start_client("push", "ann", "plain")
        try:
            with listener.accept()[0] as first, first.makefile("rb") as requests:
                first.sendall(b"OK\nOPENED ann\nERR missing\n")
                offer = [requests.readline() for _ in range(4)][-1]
                parts = requests.read(int(offer.split()[3])).splitlines()[2:]
                first.sendall(b"NEED %d\n" % len(parts) + b"".join(part.split()[3] + b"\n" for part in parts))
                assert requests.readline().startswith(b"PIECE")
                first.sendall(b"STORED\nERR busy\n")
                time.sleep(0.5)
                first.setsockopt(socket.SOL_SOCKET, socket.SO_LINGER, struct.pack("ii", 1, 0))
            with listener.accept()[0] as second:
                assert second.recv(5, socket.MSG_WAITALL) == b"LOGIN"
        finally:
            push.kill()


if __name__ == "__main__":
    reset_push_as_it_sends()
    write_uneven("uneven", 8_000_000)

    # The first server has 32 connections, and the memory for one of these offers at a time. The
    # second could never take one, so waiting for it wouldn't help.
    with server_with("256M"), server_with("100M", PORT + 1, "small"):
        hopeless = start_client("push", "ann", "uneven", port=PORT + 1)
        push_at_once(["uneven"] * 40)
        assert b"try again later" in hopeless.communicate(timeout=90)[1] and hopeless.returncode == 1
