#!/usr/bin/env python3
"""Runs more pushes at once than the server can get on with."""
import base64
import os
import socket
import struct
import time
from pathlib import Path

from harness import BASE64_HEADER, PORT, finish, move_at_once, running_server, start_client


def write_uneven(name, size):
    """Each line takes a run, so the outline is large, and takes the server 40 times that."""
    text = base64.b64encode(os.urandom(size))
    lines = (text[at:at + 50] + b"\n" * (1 + at // 50 % 2) for at in range(0, len(text), 50))
    Path(name).write_bytes(BASE64_HEADER + b"".join(lines))


def reset_push_as_it_sends():
    """Stands in for a server that says it's busy, and resets the connection before that's read."""
    Path("plain").write_bytes(BASE64_HEADER + base64.encodebytes(os.urandom(12_000_000)))
    with socket.create_server(("127.0.0.1", PORT)) as listener:
        listener.settimeout(30)
        push = start_client("push", "ann", "plain")
        try:
            with listener.accept()[0] as first, first.makefile("rb") as requests:
                first.sendall(b"OK\nOPENED ann\nERR missing\n")
                offer = [requests.readline() for _ in range(4)][-1]
                parts = requests.read(int(offer.split()[3])).splitlines()[2:]
                first.sendall(b"NEED %d\n" % len(parts) + b"".join(part.split()[3] + b"\n" for part in parts))
                assert requests.readline().startswith(b"PIECE")
                first.sendall(b"STORED\nERR busy\n")
                time.sleep(0.5)
                first.setsockopt(socket.SOL_SOCKET, socket.SO_LINGER, struct.pack("ii", 1, 0))
            with listener.accept()[0] as second:
                assert second.recv(5, socket.MSG_WAITALL) == b"LOGIN"
        finally:
            push.kill()


reset_push_as_it_sends()
write_uneven("uneven", 8_000_000)

# The first server has 32 connections, and the memory for one of these offers at a time. The second
# could never take one, so waiting for it wouldn't help.
with running_server("256M"), running_server("100M", PORT + 1, "small"):
    hopeless = start_client("push", "ann", "uneven", port=PORT + 1)
    move_at_once(["uneven"] * 40)
    assert "try again later" in finish(hopeless, exit_code=1, timeout=90)[1]
