#!/usr/bin/env python3
"""Runs the built server and client on mail that Python wrote, and at the largest sizes.

The test runner starts this in an empty folder, and sets PROGRAM, BIN and PORT.
"""
import base64
import filecmp
import hashlib
import os
import quopri
import random
import socket
import subprocess
import time
from concurrent.futures import ThreadPoolExecutor
from email import policy
from email.message import EmailMessage

PORT = int(os.environ["PORT"])
TOKEN = "acme-0123456789abcdef"
SEPARATOR = b"From ann@example.com Mon Mar  1 09:00:00 2027\n"
MIB = 1 << 20
rng = random.Random(1)


def start_server():
    command = [os.environ["PROGRAM"], "--listen", f"127.0.0.1:{PORT}", "--data", "data"]
    environment = {**os.environ, "TOKENS": f"acme:{TOKEN}", "STET_MEMORY": "1G"}
    process = subprocess.Popen(command, env=environment, stdout=subprocess.PIPE)
    assert process.stdout.readline().startswith(b"listening")
    return process


def client(*arguments, **options):
    command = [f"{os.environ['BIN']}/client", "--server", f"127.0.0.1:{PORT}", *arguments]
    environment = {**os.environ, "TOKEN": TOKEN}
    return subprocess.run(command, env=environment, capture_output=True, text=True, **options)


def push(name, contents):
    """Returns the number of bytes that the client sent."""
    with open(name, "wb") as file:
        file.write(contents)
    began = time.monotonic()
    done = client("push", name, name)
    assert done.returncode == 0, done.stderr
    print(f"{name}: {done.stdout.strip()} in {time.monotonic() - began:.1f} s")
    return int(done.stdout.split()[4].replace(",", ""))


def check_restored(name):
    done = client("pull", name, "--out", f"{name}.out")
    assert done.returncode == 0, done.stderr
    assert filecmp.cmp(name, f"{name}.out", shallow=False), name
    os.remove(name)
    os.remove(f"{name}.out")


def mail_with(deck, subject, width, ending):
    message = EmailMessage(policy.default.clone(max_line_length=width, linesep=ending))
    message["Subject"] = subject
    message.set_content("The slides are attached.")
    message.add_attachment(deck, maintype="application", subtype="pdf", filename="deck.pdf")
    return SEPARATOR + message.as_bytes() + b"\n"


def move_staff():
    deck = rng.randbytes(2 * MIB + 1)
    assert push("first", mail_with(deck, "Deck", 76, "\r\n")) < len(deck) + 10_000

    def move(person):
        mails = [mail_with(deck, f"{person} {i}", 40 + 4 * i, ["\n", "\r\n"][i % 2]) for i in range(8)]
        assert push(person, b"".join(mails)) < 50_000

    people = [f"person-{i}" for i in range(6)]
    with ThreadPoolExecutor(len(people)) as pool:
        list(pool.map(move, people))
    return ["first", *people]


def move_another_encoding():
    rows = "".join(f"{i},café {rng.random()},{'note ' * (i % 20)}.\n" for i in range(9_000)).encode()
    header = b"Content-Type: text/csv; name=a.csv\nContent-Transfer-Encoding: %s\n\n"
    push("base64", header % b"base64" + base64.encodebytes(rows))
    assert push("quoted", header % b"quoted-printable" + quopri.encodestring(rows)) < len(rows) / 4
    return ["base64", "quoted"]


def move_largest():
    header = SEPARATOR + b"Content-Transfer-Encoding: base64\n\n"
    body = base64.encodebytes(b"".join(rng.randbytes(MIB) for _ in range(189)))
    largest = (header + body).ljust(256 * MIB, b"\n")
    push("largest", largest)
    assert push("largest", SEPARATOR + b"\n" + largest) < 1_000
    with open("too-large", "wb") as file:
        file.write(largest + b"\n")
    assert "over 256 MiB" in client("push", "too-large", "too-large").stderr
    os.remove("too-large")

    # This has more parts than the client looks for, and more line breaks than recipes have room for.
    text = base64.b64encode(rng.randbytes(3_000))
    uneven = b"".join(text[at:at + 50] + b"\n" * (1 + at // 50 % 2) for at in range(0, 4_000, 50))
    part = b"--cut\nContent-Transfer-Encoding: base64\n\n" + uneven
    multipart = b"Content-Type: multipart/mixed; boundary=cut\n\n" + part * 9_000 + b"--cut--\n"
    attached = b"--outer\nContent-Type: message/rfc822\n\n" + multipart
    push("parts", b"Content-Type: multipart/mixed; boundary=outer\n\n" + attached * 2)

    push("many", b"".join(SEPARATOR + b"Subject: %d\n\nHello.\n\n" % i for i in range(1_000)))
    return ["largest", "parts", "many"]


def offer_largest_outline(mailbox):
    """Offers an outline that's all but full of the shortest runs, which take the most memory."""
    def name(content):
        return hashlib.sha256(content).hexdigest().encode()

    content = bytes(30_000)
    written = base64.b64encode(content)
    part = b"40000 %s base64 %s%s\n" % (name(written), name(content), b" 1,1,0," * 40_000)
    outline = name(written * 29) + b"\n" + part * 29
    with socket.create_connection(("127.0.0.1", PORT), timeout=120) as connection:
        connection.sendall(f"LOGIN {TOKEN}\n".encode())
        connection.sendall(b"PIECE %s %d\n%s" % (name(content), len(content), content))
        connection.sendall(b"OFFER %s 1 %d\n%s" % (mailbox, len(outline), outline))
        connection.sendall(b"GET %s 1\n" % mailbox)
        expected = b"OK\nSTORED\nCONFIRMED\nMESSAGE 1160000 %s\n%s" % (name(written * 29), written * 29)
        received = connection.makefile("rb").read(len(expected))
        assert received == expected, received[:80]


server = start_server()
try:
    names = move_staff() + move_another_encoding() + move_largest()
    with ThreadPoolExecutor(8) as offers:
        list(offers.map(offer_largest_outline, [b"outline-%d" % i for i in range(8)]))

    # A pipe or a device has no size, and mustn't pass for an empty mailbox.
    for path in ["/dev/stdin", "/dev/zero"]:
        assert client("push", "piped", path, input="Subject: x\n").returncode == 1

    server.kill()
    server.wait()
    server = start_server()
    for mailbox_name in names:
        check_restored(mailbox_name)

    server.terminate()
    assert server.wait(20) == 0
finally:
    server.kill()
