"""Runs the built server and client for the scripts in test/ and slow/. This isn't a test.

A script starts in an empty folder, with PROGRAM as the server, BIN as the client's folder, and PORT
as the first of a few free ports.
"""
import base64
import filecmp
import hashlib
import os
import socket
import subprocess
import time
from collections import namedtuple
from contextlib import contextmanager
from pathlib import Path

PORT = int(os.environ["PORT"])
TOKEN = "acme-0123456789abcdef"
LOGIN = f"LOGIN {TOKEN}\n".encode()
MIB = 1 << 20
SEPARATOR = b"From ann@example.com Mon Mar  1 09:00:00 2027\n"
BASE64_HEADER = SEPARATOR + b"Content-Transfer-Encoding: base64\n\n"

# The line that says what changed, and the number of bytes sent.
Pushed = namedtuple("Pushed", "change sent")


# The server

def start_server(memory=None, port=PORT, data="data", tokens=f"acme:{TOKEN}", stderr=None):
    command = [os.environ["PROGRAM"], "--listen", f"127.0.0.1:{port}", "--data", data]
    environment = {**os.environ, "TOKENS": tokens, "STET_MEMORY": memory}
    environment = {name: value for name, value in environment.items() if value is not None}
    return subprocess.Popen(command, env=environment, text=True, stdout=subprocess.PIPE, stderr=stderr)


@contextmanager
def running_server(memory=None, port=PORT, data="data"):
    """Waits until the server listens, and kills it at the end, as a crash would."""
    server = start_server(memory, port, data)
    try:
        assert server.stdout.readline().startswith("listening")
        yield server
    finally:
        server.kill()
        server.wait()


def connect():
    return socket.create_connection(("127.0.0.1", PORT), timeout=120)


def ask(requests, expected):
    """Logs in and sends the requests. It reads at the pace of a network, so that replies overlap."""
    expected = b"OK\n" + expected
    with connect() as connection:
        connection.sendall(LOGIN + requests)
        replies = connection.makefile("rb")
        for at in range(0, len(expected), MIB // 4):
            chunk = expected[at:at + MIB // 4]
            received = replies.read(len(chunk))
            assert received == chunk, (requests[:20], received[:80])
            time.sleep(0.01)


# Requests and replies

def name_of(content):
    return hashlib.sha256(content).hexdigest().encode()


def piece(content):
    return b"PIECE %s %d\n%s" % (name_of(content), len(content), content)


def offer(mailbox, number, outline):
    return b"OFFER %s %d %d\n%s" % (mailbox.encode(), number, len(outline), outline)


def download_of(message):
    return b"MESSAGE %d %s\n%s" % (len(message), name_of(message), message)


def largest_outline(literals=()):
    """Returns an outline that's all but full of the shortest runs, which take the most memory.

    Its message ends with these literal parts. Also returns that message, and the runs' one piece.
    """
    content = bytes(30_000)
    written = base64.b64encode(content)
    message = written * 29 + b"".join(literals)
    encoded = b"40000 %s base64 %s%s\n" % (name_of(written), name_of(content), b" 1,1,0," * 40_000)
    literal = b"".join(b"%d %s\n" % (len(part), name_of(part)) for part in literals)
    return name_of(message) + b"\n" + encoded * 29 + literal, message, content


# The client

def start_client(*arguments, port=PORT):
    command = [f"{os.environ['BIN']}/client", "--server", f"127.0.0.1:{port}", *arguments]
    pipes = dict.fromkeys(["stdin", "stdout", "stderr"], subprocess.PIPE)
    return subprocess.Popen(command, env={**os.environ, "TOKEN": TOKEN}, text=True, **pipes)


def finish(process, exit_code=0, timeout=None, input=None):
    """Waits for a program, which has to exit with that code. Returns its output and its errors."""
    try:
        output, errors = process.communicate(input, timeout)
    finally:
        process.kill()
    assert process.returncode == exit_code, (process.args, errors)
    return output, errors


def run_client(*arguments, port=PORT, timeout=None):
    """Runs a command that has to succeed, and returns the lines that it printed."""
    return finish(start_client(*arguments, port=port), timeout=timeout)[0].splitlines()


def error_of(*arguments, timeout=None, input=None):
    """Runs a command that has to fail."""
    return finish(start_client(*arguments), 1, timeout, input)[1]


def push(mailbox, contents, port=PORT):
    """Leaves the contents in a file that has the mailbox's name."""
    Path(mailbox).write_bytes(contents)
    began = time.monotonic()
    summary, change = run_client("push", mailbox, mailbox, port=port)
    print(f"{mailbox}: {summary} in {time.monotonic() - began:.1f} s")
    return Pushed(change, int(summary.split()[4].replace(",", "")))


def check_restored(mailbox, file):
    run_client("pull", mailbox, "--out", "out")
    assert filecmp.cmp(file, "out", shallow=False), mailbox
    os.remove("out")


def move_at_once(files):
    """Pushes all of the files at once, and then checks that each comes back."""
    pushes = [start_client("push", f"m{i}", file) for i, file in enumerate(files)]
    errors = [client.communicate()[1] for client in pushes]
    failed = [error for client, error in zip(pushes, errors) if client.returncode != 0]
    assert not failed, f"{len(failed)} of {len(files)} failed: {failed[0]}"
    for i, file in enumerate(files):
        check_restored(f"m{i}", file)


# Mailboxes of small messages

def mailbox_of(labels):
    """Returns a message of 1,000 bytes for each label."""
    header = SEPARATOR + b"Subject: x\n\n"
    return b"".join(header + (label.encode() * 940)[:940] + b"\n\n" for label in labels)


def numbered(count):
    """Returns that many different labels."""
    return [f"{i} " for i in range(count)]


def check_versions(mailbox, versions):
    """Each version is its state and its messages' labels."""
    listed = [f"{i} {state} {len(labels)} {len(labels) * 1000}" for i, (state, labels) in enumerate(versions, 1)]
    assert run_client("versions", mailbox) == listed
    for number, (_, labels) in enumerate(versions, 1):
        run_client("pull", mailbox, "--version", str(number), "--partial", "--out", "out")
        assert Path("out").read_bytes() == mailbox_of(labels), (mailbox, number)


def push_large_mailbox(mailbox):
    """Makes a version of 100 messages and one of 100,000, and returns the labels of each.

    Most of those are copies of held messages, since 100,000 new ones take minutes to push.
    """
    few, many = numbered(100), numbered(100) * 1_000
    push(mailbox, mailbox_of(few))
    assert push(mailbox, mailbox_of(many)).change == "version 2: 99900 added, 0 removed"
    return few, many
