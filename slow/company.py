#!/usr/bin/env python3
"""Moves a company's mailboxes all at once, five times over, since an overload comes and goes.

This takes about 12 minutes and 30 GB of disk. Run it in an empty folder, with PROGRAM as the
server, BIN as the client's folder, and PORT as a free port.
"""
import base64
import os
import shutil
import sys
import time
from pathlib import Path

sys.dont_write_bytecode = True
sys.path.insert(0, str(Path(__file__).resolve().parent.parent / "test"))
from harness import BASE64_HEADER, move_at_once, running_server

for mailboxes, messages, memory in [(100, 3, None), (32, 8, "512M")]:
    files = [f"file-{i}" for i in range(mailboxes)]
    for name in files:
        with open(name, "wb") as file:
            for _ in range(messages):
                file.write(BASE64_HEADER + base64.encodebytes(os.urandom(20_000_000)) + b"\n")

    for _ in range(5):
        began = time.monotonic()
        with running_server(memory):
            move_at_once(files)
        print(f"{mailboxes} mailboxes: pushed and pulled in {time.monotonic() - began:.0f} s", flush=True)
        shutil.rmtree("data")

    for name in files:
        os.remove(name)
