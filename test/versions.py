#!/usr/bin/env python3
"""Catches up, renames and pulls mailboxes that the server stored before it had versions, and large ones."""
import queue
import socket
import tarfile
import threading
import time
from pathlib import Path

from harness import (
    LOGIN, PORT, check_versions, connect, mailbox_of, name_of, numbered, offer, piece, push, run_client,
    running_server,
)

SLOW_PORT = PORT + 1


def push_as_old_client(name, labels):
    """Makes the requests that the client made before versions, and returns its last reply."""
    with connect() as connection:
        replies = connection.makefile("rb")

        def ask(request):
            connection.sendall(request)
            return replies.readline()

        assert ask(LOGIN) == b"OK\n"
        for number, label in enumerate(labels, 1):
            message = mailbox_of([label])
            outline = b"%s\n1000 %s\n" % (name_of(message), name_of(message))
            assert ask(piece(message)) == b"STORED\n"
            reply = ask(offer(name, number, outline))
            if reply != b"CONFIRMED\n":
                return reply
        return ask(f"END {name} {len(labels)}\n".encode())


def pull_as_old_client(name):
    with connect() as connection:
        replies = connection.makefile("rb")
        connection.sendall(LOGIN + f"STATUS {name}\n".encode())
        assert replies.readline() == b"OK\n"
        state, count = replies.readline().split()
        assert state == b"WHOLE"
        file = b""
        for number in range(1, int(count) + 1):
            connection.sendall(f"GET {name} {number}\n".encode())
            file += replies.read(int(replies.readline().split()[1]))
        return file


def catch_up_old_mailboxes():
    check_versions("flo", [("whole", "AB")])
    assert push("flo", mailbox_of("AB")).change == "version 1: unchanged"
    assert push_as_old_client("flo", "ABC") == b"OK\n"
    check_versions("flo", [("whole", "AB"), ("whole", "ABC")])
    assert push_as_old_client("flo", "AC") == b"ERR conflict\n"
    change, sent = push("flo", mailbox_of("AC"))
    assert change == "version 3: 0 added, 1 removed" and sent < 200
    assert push_as_old_client("flo", "ABC") == b"ERR conflict\n"

    check_versions("gus", [("partial", "A")])
    assert push("gus", mailbox_of("AB")).change == "version 1: 2 added, 0 removed"
    assert push("gus", mailbox_of("ABA")).change == "version 2: 1 added, 0 removed"
    assert push_as_old_client("gus", "ABAD") == b"OK\n"
    assert push("nil", mailbox_of("E")).change == "version 2: 1 added, 0 removed"


def delay(source, target):
    """Passes bytes on 20 ms after they arrive."""
    chunks = queue.Queue()

    def receive():
        while chunk := source.recv(1 << 16):
            chunks.put((time.monotonic() + 0.02, chunk))
        chunks.put(None)

    threading.Thread(target=receive, daemon=True).start()
    for due, chunk in iter(chunks.get, None):
        time.sleep(max(due - time.monotonic(), 0))
        target.sendall(chunk)
    target.shutdown(socket.SHUT_WR)


def serve_slow_link(listener):
    while True:
        near, far = listener.accept()[0], connect()
        for ends in [(near, far), (far, near)]:
            ends[0].setsockopt(socket.IPPROTO_TCP, socket.TCP_NODELAY, 1)
            threading.Thread(target=delay, args=ends, daemon=True).start()


def catch_up_over_slow_link():
    labels = numbered(5_000)
    assert push("di", mailbox_of(labels)).change == "version 1: 5000 added, 0 removed"
    began = time.monotonic()
    change, sent = push("di", mailbox_of(labels[1:]), port=SLOW_PORT)
    took = time.monotonic() - began
    assert change == "version 2: 0 added, 1 removed" and sent <= 501_900 and took < 10
    check_versions("di", [("whole", labels), ("whole", labels[1:])])
    pull_over_slow_link("di", 1, labels, seconds=5)


def pull_over_slow_link(name, version, labels, seconds):
    began = time.monotonic()
    run_client("pull", name, "--version", str(version), "--out", "far", port=SLOW_PORT, timeout=seconds)
    print(f"{name}: pulled in {time.monotonic() - began:.1f} s")
    assert Path("far").read_bytes() == mailbox_of(labels)


def rename_old_mailboxes():
    assert run_client("rename", "flo", "florence") == ["renamed flo to florence"]
    check_versions("florence", [("whole", "AB")])
    assert pull_as_old_client("florence") == mailbox_of("AB")
    assert push_as_old_client("florence", "ABC") == b"OK\n"
    check_versions("florence", [("whole", "AB"), ("whole", "ABC")])

    assert push_as_old_client("flo", "E") == b"OK\n"
    check_versions("flo", [("whole", "E")])
    run_client("rename", "gus", "g" * 255)
    check_versions("g" * 255, [("partial", "A")])


def rename_large_mailbox():
    """Most of its messages are copies of held ones, since 100,000 new ones take minutes to push."""
    labels = numbered(100)
    push("big", mailbox_of(labels))
    assert push("big", mailbox_of(labels * 1_000)).change == "version 2: 99900 added, 0 removed"
    began = time.monotonic()
    run_client("rename", "big", "large")
    took = time.monotonic() - began
    print(f"big: renamed in {took:.3f} s")
    assert took < 1
    check_versions("large", [("whole", labels), ("whole", labels * 1_000)])
    pull_over_slow_link("large", 2, labels * 1_000, seconds=30)


# The last server without versions wrote this, with flo whole as A B, gus partial as A, and nil empty.
with tarfile.open(Path(__file__).with_name("before-versions.tar.xz")) as archive:
    archive.extractall()
    archive.extractall("to-rename")

slow_link = socket.create_server(("127.0.0.1", SLOW_PORT))
threading.Thread(target=serve_slow_link, args=(slow_link,), daemon=True).start()
with running_server():
    catch_up_old_mailboxes()
    catch_up_over_slow_link()

with running_server():
    check_versions("flo", [("whole", "AB"), ("whole", "ABC"), ("whole", "AC")])
    check_versions("gus", [("whole", "AB"), ("whole", "ABA"), ("whole", "ABAD")])
    check_versions("nil", [("whole", ""), ("whole", "E")])

with running_server(data="to-rename/data"):
    rename_old_mailboxes()
    rename_large_mailbox()
