#!/usr/bin/env python3
"""Moves mail that Python wrote, and mail of the largest sizes, and restores it after a crash."""
import base64
import os
import quopri
import random
from concurrent.futures import ThreadPoolExecutor
from email import policy
from email.message import EmailMessage
from pathlib import Path

from harness import (
    BASE64_HEADER, MIB, SEPARATOR, ask, check_restored, download_of, error_of, largest_outline, offer,
    piece, push, running_server,
)

rng = random.Random(1)


def mail_with(deck, subject, width, ending):
    message = EmailMessage(policy.default.clone(max_line_length=width, linesep=ending))
    message["Subject"] = subject
    message.set_content("The slides are attached.")
    message.add_attachment(deck, maintype="application", subtype="pdf", filename="deck.pdf")
    return SEPARATOR + message.as_bytes() + b"\n"


def move_staff():
    deck = rng.randbytes(2 * MIB + 1)
    assert push("first", mail_with(deck, "Deck", 76, "\r\n")).sent < len(deck) + 10_000

    def move(person):
        mails = [mail_with(deck, f"{person} {i}", 40 + 4 * i, ["\n", "\r\n"][i % 2]) for i in range(8)]
        assert push(person, b"".join(mails)).sent < 50_000

    people = [f"person-{i}" for i in range(6)]
    with ThreadPoolExecutor(len(people)) as pool:
        list(pool.map(move, people))
    return ["first", *people]


def move_another_encoding():
    rows = "".join(f"{i},café {rng.random()},{'note ' * (i % 20)}.\n" for i in range(9_000)).encode()
    header = b"Content-Type: text/csv; name=a.csv\nContent-Transfer-Encoding: %s\n\n"
    push("base64", header % b"base64" + base64.encodebytes(rows))
    assert push("quoted", header % b"quoted-printable" + quopri.encodestring(rows)).sent < len(rows) / 4
    return ["base64", "quoted"]


def move_largest():
    body = base64.encodebytes(b"".join(rng.randbytes(MIB) for _ in range(189)))
    largest = (BASE64_HEADER + body).ljust(256 * MIB, b"\n")
    push("largest", largest)
    assert push("largest", SEPARATOR + b"\n" + largest).sent < 1_000
    Path("too-large").write_bytes(largest + b"\n")
    assert "over 256 MiB" in error_of("push", "too-large", "too-large")
    os.remove("too-large")

    # This has more parts than the client looks for, and more line breaks than recipes have room for.
    text = base64.b64encode(rng.randbytes(3_000))
    uneven = b"".join(text[at:at + 50] + b"\n" * (1 + at // 50 % 2) for at in range(0, 4_000, 50))
    part = b"--cut\nContent-Transfer-Encoding: base64\n\n" + uneven
    multipart = b"Content-Type: multipart/mixed; boundary=cut\n\n" + part * 9_000 + b"--cut--\n"
    attached = b"--outer\nContent-Type: message/rfc822\n\n" + multipart
    push("parts", b"Content-Type: multipart/mixed; boundary=outer\n\n" + attached * 2)

    push("many", b"".join(SEPARATOR + b"Subject: %d\n\nHello.\n\n" % i for i in range(1_000)))
    return ["largest", "parts", "many"]


def offer_largest_outlines():
    outline, message, content = largest_outline()

    def move(mailbox):
        requests = piece(content) + offer(mailbox, 1, outline) + f"GET {mailbox} 1\n".encode()
        ask(requests, b"STORED\nCONFIRMED\n" + download_of(message))

    with ThreadPoolExecutor(8) as pool:
        list(pool.map(move, [f"outline-{i}" for i in range(8)]))


with running_server("1G"):
    names = move_staff() + move_another_encoding() + move_largest()
    offer_largest_outlines()

    # A pipe or a device has no size, and mustn't pass for an empty mailbox.
    for path in ["/dev/stdin", "/dev/zero"]:
        assert "is invalid" in error_of("push", "piped", path, input="Subject: x\n")
    assert "it's a folder" in error_of("push", "piped", ".")

with running_server("1G") as server:
    for name in names:
        check_restored(name, name)
        os.remove(name)

    server.terminate()
    assert server.wait(20) == 0
