#!/usr/bin/env python3
"""Has many clients ask at once about a message with the largest outline, when memory is short.

The test runner starts this in an empty folder, and sets PROGRAM and PORT.
"""
import base64
import hashlib
import os
import socket
import subprocess
import time
from concurrent.futures import ThreadPoolExecutor

PORT = int(os.environ["PORT"])
TOKEN = "acme-0123456789abcdef"
MIB = 1 << 20
CLIENTS = 32


def name(content):
    return hashlib.sha256(content).hexdigest().encode()


def offer(outline, number=1):
    return b"OFFER ann %d %d\n%s" % (number, len(outline), outline)


def ask(request, expected):
    """Reads the reply steadily, but at the pace of a network, so that the replies overlap."""
    expected = b"OK\n" + expected
    with socket.create_connection(("127.0.0.1", PORT), timeout=120) as connection:
        connection.sendall(f"LOGIN {TOKEN}\n".encode() + request)
        replies = connection.makefile("rb")
        for at in range(0, len(expected), MIB // 4):
            chunk = expected[at:at + MIB // 4]
            received = replies.read(len(chunk))
            assert received == chunk, (request[:20], received[:80])
            time.sleep(0.01)


def ask_at_once(request, expected):
    with ThreadPoolExecutor(CLIENTS) as pool:
        list(pool.map(lambda _: ask(request, expected), range(CLIENTS)))


# The shortest runs take the most memory, and the literal parts are more than a socket buffers.
content, filler = bytes(30_000), bytes(MIB)
written = base64.b64encode(content)
message = written * 29 + filler * 16
encoded_part = b"40000 %s base64 %s%s\n" % (name(written), name(content), b" 1,1,0," * 40_000)
outline = name(message) + b"\n" + encoded_part * 29 + b"%d %s\n" % (MIB, name(filler)) * 16

command = [os.environ["PROGRAM"], "--listen", f"127.0.0.1:{PORT}", "--data", "data"]
environment = {**os.environ, "TOKENS": f"acme:{TOKEN}", "STET_MEMORY": "512M"}
server = subprocess.Popen(command, env=environment, stdout=subprocess.PIPE)
try:
    assert server.stdout.readline().startswith(b"listening")
    for piece in [content, filler]:
        ask(b"PIECE %s %d\n%s" % (name(piece), len(piece), piece), b"STORED\n")
    ask(offer(outline), b"CONFIRMED\n")

    # Every short request that names the message or its mailbox has to get its usual reply.
    ask_at_once(b"STATUS ann\n", b"PARTIAL 1\n")
    ask_at_once(b"END ann 1\n", b"OK\n")
    ask_at_once(offer(name(message) + b"\n"), b"CONFIRMED\n")
    ask_at_once(offer(name(b"") + b"\n"), b"ERR conflict\n")
    ask(offer(name(b"") + b"\n", number=2), b"CONFIRMED\n")  # A smaller message changes nothing.
    listing = b"MESSAGES 2\n%d %s\n0 %s\n" % (len(message), name(message), name(b""))
    ask_at_once(b"HELD ann\nLIST ann 2\n", listing * 2)
    ask_at_once(b"GET ann 1\n", b"MESSAGE %d %s\n%s" % (len(message), name(message), message))
    ask_at_once(b"KEEP ann 1 1 2\n" + (1).to_bytes(8, "big"), b"OK\n")
    empty = name(b"") + b"\n"
    ask_at_once(b"OFFER ann 3 65 2 1\n" + (1).to_bytes(8, "big") + empty, b"CONFIRMED\n")
finally:
    server.kill()
