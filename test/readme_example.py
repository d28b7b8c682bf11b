#!/usr/bin/env python3
"""Runs README.md's example as it's shown, but on a free port, and compares what it prints."""
import os
import re
import signal
import subprocess
from contextlib import suppress
from pathlib import Path

from harness import PORT

readme = (Path(__file__).resolve().parent.parent / "README.md").read_text()
commands, printed = (re.search(f"```{kind}\n(.*?)```", readme, re.S)[1] for kind in ["sh", "text"])

Path("out").mkdir()
Path("out/main").symlink_to(os.environ["PROGRAM"])
Path("out/client").symlink_to(f"{os.environ['BIN']}/client")
shell = subprocess.Popen(
    ["sh", "-e", "-c", commands.replace(":9000", f":{PORT}")],
    env={**os.environ, "TMPDIR": os.getcwd()},
    text=True,
    stdout=subprocess.PIPE,
    start_new_session=True,
)
try:
    output = shell.communicate(timeout=60)[0]
finally:
    with suppress(ProcessLookupError):
        os.killpg(shell.pid, signal.SIGKILL)  # A failed example leaves its server running.
assert shell.returncode == 0 and output == printed, output
