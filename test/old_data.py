#!/usr/bin/env python3
"""Uses mailboxes that the server stored before it had versions, from new clients and old ones."""
import tarfile
from pathlib import Path

from harness import (
    LOGIN, check_versions, connect, mailbox_of, name_of, numbered, offer, piece, push, run_client,
    running_server,
)


def push_as_old_client(name, labels):
    """Makes the requests that the client made before versions, and returns its last reply."""
    with connect() as connection:
        replies = connection.makefile("rb")

        def ask(request):
            connection.sendall(request)
            return replies.readline()

        assert ask(LOGIN) == b"OK\n"
        for number, label in enumerate(labels, 1):
            message = mailbox_of([label])
            outline = b"%s\n1000 %s\n" % (name_of(message), name_of(message))
            assert ask(piece(message)) == b"STORED\n"
            reply = ask(offer(name, number, outline))
            if reply != b"CONFIRMED\n":
                return reply
        return ask(f"END {name} {len(labels)}\n".encode())


def pull_as_old_client(name):
    with connect() as connection:
        replies = connection.makefile("rb")
        connection.sendall(LOGIN + f"STATUS {name}\n".encode())
        assert replies.readline() == b"OK\n"
        state, count = replies.readline().split()
        assert state == b"WHOLE"
        file = b""
        for number in range(1, int(count) + 1):
            connection.sendall(f"GET {name} {number}\n".encode())
            file += replies.read(int(replies.readline().split()[1]))
        return file


def catch_up_old_mailboxes():
    check_versions("flo", [("whole", "AB")])
    assert push("flo", mailbox_of("AB")).change == "version 1: unchanged"
    assert push_as_old_client("flo", "ABC") == b"OK\n"
    check_versions("flo", [("whole", "AB"), ("whole", "ABC")])
    assert push_as_old_client("flo", "AC") == b"ERR conflict\n"
    change, sent = push("flo", mailbox_of("AC"))
    assert change == "version 3: 0 added, 1 removed" and sent < 200
    assert push_as_old_client("flo", "ABC") == b"ERR conflict\n"

    check_versions("gus", [("partial", "A")])
    assert push("gus", mailbox_of("AB")).change == "version 1: 2 added, 0 removed"
    assert push("gus", mailbox_of("ABA")).change == "version 2: 1 added, 0 removed"
    assert push_as_old_client("gus", "ABAD") == b"OK\n"
    assert push("nil", mailbox_of("E")).change == "version 2: 1 added, 0 removed"


def rename_old_mailboxes():
    assert run_client("rename", "flo", "florence") == ["renamed flo to florence"]
    check_versions("florence", [("whole", "AB")])
    assert pull_as_old_client("florence") == mailbox_of("AB")
    assert push_as_old_client("florence", "ABC") == b"OK\n"
    check_versions("florence", [("whole", "AB"), ("whole", "ABC")])

    assert push_as_old_client("flo", "E") == b"OK\n"
    check_versions("flo", [("whole", "E")])
    run_client("rename", "gus", "g" * 255)
    check_versions("g" * 255, [("partial", "A")])


# The last server without versions wrote this, with flo whole as A B, gus partial as A, and nil empty.
with tarfile.open(Path(__file__).with_name("before-versions.tar.xz")) as archive:
    archive.extractall()
    archive.extractall("to-rename")

with running_server():
    catch_up_old_mailboxes()
    push("di", mailbox_of(numbered(5_000)))  # The old mail also has to outlast much that's new.

with running_server():
    check_versions("flo", [("whole", "AB"), ("whole", "ABC"), ("whole", "AC")])
    check_versions("gus", [("whole", "AB"), ("whole", "ABA"), ("whole", "ABAD")])
    check_versions("nil", [("whole", ""), ("whole", "E")])

with running_server(data="to-rename/data"):
    rename_old_mailboxes()
