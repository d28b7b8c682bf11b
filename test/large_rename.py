#!/usr/bin/env python3
"""Renames a mailbox of 100,000 messages, which has to take under a second."""
import time

from harness import check_versions, push_large_mailbox, run_client, running_server

with running_server():
    few, many = push_large_mailbox("big")
    began = time.monotonic()
    run_client("rename", "big", "large")
    took = time.monotonic() - began
    print(f"big: renamed in {took:.3f} s")
    assert took < 1
    check_versions("large", [("whole", few), ("whole", many)])
