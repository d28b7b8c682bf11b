#!/usr/bin/env python3
"""Catches up, renames and pulls mailboxes that the server stored before it had versions, and large ones.

The test runner starts this in an empty folder, and sets PROGRAM, BIN and PORT.
"""
import hashlib
import os
import queue
import socket
import subprocess
import tarfile
import threading
import time
from pathlib import Path

PORT = int(os.environ["PORT"])
SLOW_PORT = PORT + 1
TOKEN = "acme-0123456789abcdef"
HEADER = b"From ann@example.com Mon Mar  1 09:00:00 2027\nSubject: x\n\n"


def mailbox_of(labels):
    """Returns a message of 1,000 bytes for each label."""
    return b"".join(HEADER + (label.encode() * 940)[:940] + b"\n\n" for label in labels)


def start_server(data="data"):
    command = [os.environ["PROGRAM"], "--listen", f"127.0.0.1:{PORT}", "--data", data]
    environment = {**os.environ, "TOKENS": f"acme:{TOKEN}"}
    process = subprocess.Popen(command, env=environment, stdout=subprocess.PIPE)
    assert process.stdout.readline().startswith(b"listening")
    return process


def client(*arguments, port=PORT, timeout=None):
    command = [f"{os.environ['BIN']}/client", "--server", f"127.0.0.1:{port}", *arguments]
    environment = {**os.environ, "TOKEN": TOKEN}
    done = subprocess.run(command, env=environment, capture_output=True, text=True, timeout=timeout)
    assert done.returncode == 0, done.stderr
    return done.stdout.splitlines()


def push(name, labels, port=PORT):
    """Returns the line that says what changed, and the number of bytes sent."""
    Path("in").write_bytes(mailbox_of(labels))
    sent, change = client("push", name, "in", port=port)
    return change, int(sent.split()[4].replace(",", ""))


def check_versions(name, versions):
    listed = [f"{i} {state} {len(labels)} {len(labels) * 1000}" for i, (state, labels) in enumerate(versions, 1)]
    assert client("versions", name) == listed
    for number, (_, labels) in enumerate(versions, 1):
        client("pull", name, "--version", str(number), "--partial", "--out", "out")
        assert Path("out").read_bytes() == mailbox_of(labels), (name, number)


def push_as_old_client(name, labels):
    """Makes the requests that the client made before versions, and returns its last reply."""
    with socket.create_connection(("127.0.0.1", PORT), timeout=60) as connection:
        replies = connection.makefile("rb")

        def ask(request):
            connection.sendall(request)
            return replies.readline()

        assert ask(f"LOGIN {TOKEN}\n".encode()) == b"OK\n"
        for number, label in enumerate(labels, 1):
            message = mailbox_of([label])
            digest = hashlib.sha256(message).hexdigest()
            outline = f"{digest}\n1000 {digest}\n"
            assert ask(f"PIECE {digest} 1000\n".encode() + message) == b"STORED\n"
            reply = ask(f"OFFER {name} {number} {len(outline)}\n{outline}".encode())
            if reply != b"CONFIRMED\n":
                return reply
        return ask(f"END {name} {len(labels)}\n".encode())


def pull_as_old_client(name):
    with socket.create_connection(("127.0.0.1", PORT), timeout=60) as connection:
        replies = connection.makefile("rb")
        connection.sendall(f"LOGIN {TOKEN}\nSTATUS {name}\n".encode())
        assert replies.readline() == b"OK\n"
        state, count = replies.readline().split()
        assert state == b"WHOLE"
        file = b""
        for number in range(1, int(count) + 1):
            connection.sendall(f"GET {name} {number}\n".encode())
            file += replies.read(int(replies.readline().split()[1]))
        return file


def catch_up_old_mailboxes():
    check_versions("flo", [("whole", "AB")])
    assert push("flo", "AB")[0] == "version 1: unchanged"
    assert push_as_old_client("flo", "ABC") == b"OK\n"
    check_versions("flo", [("whole", "AB"), ("whole", "ABC")])
    assert push_as_old_client("flo", "AC") == b"ERR conflict\n"
    change, sent = push("flo", "AC")
    assert change == "version 3: 0 added, 1 removed" and sent < 200
    assert push_as_old_client("flo", "ABC") == b"ERR conflict\n"

    check_versions("gus", [("partial", "A")])
    assert push("gus", "AB")[0] == "version 1: 2 added, 0 removed"
    assert push("gus", "ABA")[0] == "version 2: 1 added, 0 removed"
    assert push_as_old_client("gus", "ABAD") == b"OK\n"
    assert push("nil", "E")[0] == "version 2: 1 added, 0 removed"


def delay(source, target):
    """Passes bytes on 20 ms after they arrive."""
    chunks = queue.Queue()

    def receive():
        while chunk := source.recv(1 << 16):
            chunks.put((time.monotonic() + 0.02, chunk))
        chunks.put(None)

    threading.Thread(target=receive, daemon=True).start()
    for due, chunk in iter(chunks.get, None):
        time.sleep(max(due - time.monotonic(), 0))
        target.sendall(chunk)
    target.shutdown(socket.SHUT_WR)


def serve_slow_link(listener):
    while True:
        near, far = listener.accept()[0], socket.create_connection(("127.0.0.1", PORT))
        for ends in [(near, far), (far, near)]:
            ends[0].setsockopt(socket.IPPROTO_TCP, socket.TCP_NODELAY, 1)
            threading.Thread(target=delay, args=ends, daemon=True).start()


def catch_up_over_slow_link():
    labels = [f"{i} " for i in range(5_000)]
    assert push("di", labels)[0] == "version 1: 5000 added, 0 removed"
    began = time.monotonic()
    change, sent = push("di", labels[1:], port=SLOW_PORT)
    took = time.monotonic() - began
    print(f"di: sent {sent} bytes in {took:.1f} s")
    assert change == "version 2: 0 added, 1 removed" and sent <= 501_900 and took < 10
    check_versions("di", [("whole", labels), ("whole", labels[1:])])
    pull_over_slow_link("di", 1, labels, seconds=5)


def pull_over_slow_link(name, version, labels, seconds):
    began = time.monotonic()
    client("pull", name, "--version", str(version), "--out", "far", port=SLOW_PORT, timeout=seconds)
    print(f"{name}: pulled in {time.monotonic() - began:.1f} s")
    assert Path("far").read_bytes() == mailbox_of(labels)


def rename_old_mailboxes():
    assert client("rename", "flo", "florence") == ["renamed flo to florence"]
    check_versions("florence", [("whole", "AB")])
    assert pull_as_old_client("florence") == mailbox_of("AB")
    assert push_as_old_client("florence", "ABC") == b"OK\n"
    check_versions("florence", [("whole", "AB"), ("whole", "ABC")])

    assert push_as_old_client("flo", "E") == b"OK\n"
    check_versions("flo", [("whole", "E")])
    client("rename", "gus", "g" * 255)
    check_versions("g" * 255, [("partial", "A")])


def rename_large_mailbox():
    """Most of its messages are copies of held ones, since 100,000 new ones take minutes to push."""
    labels = [f"{i} " for i in range(100)]
    push("big", labels)
    assert push("big", labels * 1_000)[0] == "version 2: 99900 added, 0 removed"
    began = time.monotonic()
    client("rename", "big", "large")
    took = time.monotonic() - began
    print(f"big: renamed in {took:.3f} s")
    assert took < 1
    check_versions("large", [("whole", labels), ("whole", labels * 1_000)])
    pull_over_slow_link("large", 2, labels * 1_000, seconds=30)


# The last server without versions wrote this, with flo whole as A B, gus partial as A, and nil empty.
with tarfile.open(Path(__file__).with_name("before-versions.tar.xz")) as archive:
    archive.extractall()
    archive.extractall("to-rename")

slow_link = socket.create_server(("127.0.0.1", SLOW_PORT))
threading.Thread(target=serve_slow_link, args=(slow_link,), daemon=True).start()
server = start_server()
try:
    catch_up_old_mailboxes()
    catch_up_over_slow_link()
    server.kill()
    server.wait()
    server = start_server()
    check_versions("flo", [("whole", "AB"), ("whole", "ABC"), ("whole", "AC")])
    check_versions("gus", [("whole", "AB"), ("whole", "ABA"), ("whole", "ABAD")])
    check_versions("nil", [("whole", ""), ("whole", "E")])

    server.kill()
    server.wait()
    server = start_server("to-rename/data")
    rename_old_mailboxes()
    rename_large_mailbox()
finally:
    server.kill()
