#!/usr/bin/env python3
"""Runs the client while others hold all of the server's connections."""
import time
from pathlib import Path

from harness import (
    LOGIN, check_restored, connect, error_of, finish, mailbox_of, push, running_server, start_client,
)


def hold_all_connections():
    held = []
    for _ in range(100):
        connection = connect()
        connection.sendall(LOGIN)
        with connection.makefile("rb") as replies:
            reply = replies.readline()
        if reply == b"ERR busy\n":
            connection.close()
            return held
        assert reply == b"OK\n", reply
        held.append(connection)
    raise AssertionError("the server never ran out of connections")


with running_server("256M"):
    push("bo", mailbox_of("AB"))
    time.sleep(1)  # so that the server has let go of that connection
    others = hold_all_connections()
    assert "try again later" in error_of("versions", "bo", timeout=4)

    Path("bo").write_bytes(mailbox_of("ABC"))
    waiting = start_client("push", "bo", "bo")
    try:
        assert "the server is busy, so this push is waiting to connect" in waiting.stderr.readline()
        time.sleep(1)
        assert waiting.poll() is None

        for connection in others:
            connection.close()
        assert finish(waiting, timeout=30)[0].splitlines()[1] == "version 2: 1 added, 0 removed"
    finally:
        waiting.kill()
    check_restored("bo", "bo")
