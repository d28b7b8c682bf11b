#!/usr/bin/env python3
"""Starts a server on a data folder that's in use, and one with no tokens."""
from subprocess import PIPE

from harness import PORT, check_restored, finish, mailbox_of, push, running_server, start_server

with running_server():
    push("ann", mailbox_of("ABC"))
    finish(start_server(port=PORT + 1), exit_code=3, timeout=60)
    check_restored("ann", "ann")

assert "TOKENS" in finish(start_server(tokens=None, stderr=PIPE), exit_code=2, timeout=60)[1]
