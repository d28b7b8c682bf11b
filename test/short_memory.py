#!/usr/bin/env python3
"""Has many clients ask at once about a message with the largest outline, when memory is short."""
from concurrent.futures import ThreadPoolExecutor

from harness import MIB, ask, download_of, largest_outline, name_of, offer, piece, running_server

CLIENTS = 32


def ask_at_once(requests, expected):
    with ThreadPoolExecutor(CLIENTS) as pool:
        list(pool.map(lambda _: ask(requests, expected), range(CLIENTS)))


# The literal parts are more than a socket buffers.
filler = bytes(MIB)
outline, message, content = largest_outline([filler] * 16)
empty = name_of(b"") + b"\n"

with running_server("512M"):
    for needed in [content, filler]:
        ask(piece(needed), b"STORED\n")
    ask(offer("ann", 1, outline), b"CONFIRMED\n")

    # Every short request that names the message or its mailbox has to get its usual reply.
    ask_at_once(b"STATUS ann\n", b"PARTIAL 1\n")
    ask_at_once(b"END ann 1\n", b"OK\n")
    ask_at_once(offer("ann", 1, name_of(message) + b"\n"), b"CONFIRMED\n")
    ask_at_once(offer("ann", 1, empty), b"ERR conflict\n")
    ask(offer("ann", 2, empty), b"CONFIRMED\n")  # A smaller message changes nothing.
    listing = b"MESSAGES 2\n%d %s\n0 %s\n" % (len(message), name_of(message), name_of(b""))
    ask_at_once(b"HELD ann\nLIST ann 2\n", listing * 2)
    ask_at_once(b"GET ann 1\n", download_of(message))
    ask_at_once(b"KEEP ann 1 1 2\n" + (1).to_bytes(8, "big"), b"OK\n")
    ask_at_once(b"OFFER ann 3 65 2 1\n" + (1).to_bytes(8, "big") + empty, b"CONFIRMED\n")
