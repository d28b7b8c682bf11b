#!/usr/bin/env python3
"""Catches up and pulls mailboxes of many small messages over a link with a 40 ms round trip."""
import queue
import socket
import threading
import time
from pathlib import Path

from harness import (
    PORT, check_versions, connect, mailbox_of, numbered, push, push_large_mailbox, run_client,
    running_server,
)

SLOW_PORT = PORT + 1


def delay(source, target):
    """Passes bytes on 20 ms after they arrive."""
    chunks = queue.Queue()

    def receive():
        while chunk := source.recv(1 << 16):
            chunks.put((time.monotonic() + 0.02, chunk))
        chunks.put(None)

    threading.Thread(target=receive, daemon=True).start()
    for due, chunk in iter(chunks.get, None):
        time.sleep(max(due - time.monotonic(), 0))
        target.sendall(chunk)
    target.shutdown(socket.SHUT_WR)


def serve_slow_link(listener):
    while True:
        near, far = listener.accept()[0], connect()
        for ends in [(near, far), (far, near)]:
            ends[0].setsockopt(socket.IPPROTO_TCP, socket.TCP_NODELAY, 1)
            threading.Thread(target=delay, args=ends, daemon=True).start()


def catch_up(name):
    """Returns the labels of the first version."""
    labels = numbered(5_000)
    assert push(name, mailbox_of(labels)).change == "version 1: 5000 added, 0 removed"
    began = time.monotonic()
    change, sent = push(name, mailbox_of(labels[1:]), port=SLOW_PORT)
    took = time.monotonic() - began
    assert change == "version 2: 0 added, 1 removed" and sent <= 501_900 and took < 10
    check_versions(name, [("whole", labels), ("whole", labels[1:])])
    return labels


def pull(name, version, labels, seconds):
    began = time.monotonic()
    run_client("pull", name, "--version", str(version), "--out", "far", port=SLOW_PORT, timeout=seconds)
    print(f"{name}: pulled in {time.monotonic() - began:.1f} s")
    assert Path("far").read_bytes() == mailbox_of(labels)


slow_link = socket.create_server(("127.0.0.1", SLOW_PORT))
threading.Thread(target=serve_slow_link, args=(slow_link,), daemon=True).start()
with running_server():
    first = catch_up("di")
    pull("di", 1, first, seconds=5)

    _, many = push_large_mailbox("big")
    run_client("rename", "big", "large")  # The new name mustn't be slower.
    pull("large", 2, many, seconds=30)
