#!/usr/bin/env python3
"""Tries the built server with real sockets and files: a load, a kill, an erasure, the largest
datagrams, file modes and full memory. The test runner sets PROGRAM and PORT. SENDERS sets the size
of the load."""
import collections
import contextlib
import hmac
import itertools
import os
import pathlib
import shutil
import socket
import stat
import subprocess
import time

PORT = int(os.environ["PORT"])
SENDERS = int(os.environ.get("SENDERS", 20_000))
REQUEST_KEY = os.urandom(32).hex()
# The store escapes some bytes. With this key, the pseudonyms that are looked for have none of them.
PSEUDONYM_KEY = "p" * 32
DELAY = 21
MAX_DATAGRAM_SIZE = 8192
MAX_IN_FLIGHT = 100
MAX_RESENDS = 9

client = socket.socket(socket.AF_INET, socket.SOCK_DGRAM)


@contextlib.contextmanager
def running_server(**variables):
    """Starts the server, and kills it at the end of the block."""
    server = subprocess.Popen(
        [os.environ["PROGRAM"], "--listen", f"127.0.0.1:{PORT}", "--data", "data",
         "--delay", f"{DELAY}s", "--tolerance", "10s"],
        env={**os.environ, "REQUEST_KEY": REQUEST_KEY, "PSEUDONYM_KEY": PSEUDONYM_KEY,
             "BACKUP_SENT": "none", **variables},
        stdout=subprocess.PIPE, umask=0)  # So that only the server can make its files private.
    try:
        assert server.stdout.readline().startswith(b"listening"), "the server didn't start"
        yield server
    finally:
        server.kill()
        server.wait()


def sign(command):
    body = b"%d\t%s" % (time.time(), command)
    return hmac.digest(REQUEST_KEY.encode(), body, "sha256").hex().encode() + b"\t" + body


def send_all(commands, resend_after=1):
    """Sends many requests at once, and again if there's no reply. Counts the replies' first words."""
    client.settimeout(resend_after)
    commands, in_flight, outcomes, resends = iter(commands), {}, collections.Counter(), 0
    while True:
        while len(in_flight) < MAX_IN_FLIGHT and (command := next(commands, None)):
            datagram = sign(command)
            in_flight[datagram[:64]] = datagram
            client.sendto(datagram, ("127.0.0.1", PORT))
        if not in_flight:
            return outcomes
        try:
            signature, outcome, *detail = client.recv(256).split()
        except socket.timeout:
            resends += 1
            assert resends <= MAX_RESENDS, "the server stopped answering"
            for datagram in in_flight.values():
                client.sendto(datagram, ("127.0.0.1", PORT))
            continue
        if in_flight.pop(signature, None):
            resends = 0
            words = [outcome] if outcome == b"DEFER" else [outcome, *detail]
            outcomes[b" ".join(words).decode()] += 1


def expect(what, commands, outcomes, resend_after=1):
    began = time.time()
    actual = send_all(commands, resend_after)
    assert actual == outcomes, f"{what}: {actual}"
    print(f"{what}: {time.time() - began:.2f} s")


def load(count):
    """Half of this mail is for Ann, so erasing her takes many batches."""
    for i in range(count):
        recipient = b"ann" if i % 2 else b"user%d" % i
        yield b"CHECK\t10.%d.%d.1\tsender%d@far.test\t%s@example.ch" % (
            i >> 8 & 255, i & 255, i, recipient)


def padded_attempt(filler, size):
    """Makes an attempt whose datagram has `size` bytes, by repeating `filler` in its sender."""
    attempt = b"CHECK\t192.0.2.1\t%s@far.test\turs@example.ch"
    room = size - len(sign(attempt % b""))
    return attempt % (filler * room)[:room]


def files_have_pseudonym(address):
    message = b"address {%d:%s}" % (len(address), address)
    first_piece = hmac.digest(PSEUDONYM_KEY.encode(), message, "sha256")[:7]
    return files_have(first_piece)


def files_have(piece):
    return any(piece in file.read_bytes() for file in pathlib.Path("data").iterdir())


def expect_private_files():
    folder = pathlib.Path("data")
    modes = {path.name: stat.filemode(path.stat().st_mode) for path in [folder, *folder.iterdir()]}
    assert set(modes.values()) == {"drwx------", "-rw-------"}, modes


def expect_erasure(address):
    assert files_have_pseudonym(address)
    expect("erasure", [b"ERASE\t" + address], {"ERASED": 1}, resend_after=60)
    assert not files_have_pseudonym(address)


def test_load():
    with running_server():
        expect("first attempts", load(SENDERS), {"DEFER": SENDERS})
        wait_ends = time.time() + DELAY

        fillers = [b"a", b"prvs==", b"srs0====", b"\xff", "\u0308\u0323".encode(), b"bounce-1-"]
        largest = [padded_attempt(filler, MAX_DATAGRAM_SIZE) for filler in fillers]
        expect("largest datagrams", largest, {"DEFER": len(fillers)})
        expect_private_files()

    with running_server() as server:
        time.sleep(max(wait_ends - time.time(), 0))
        expect("retries after a kill", load(SENDERS), {"ACCEPT retried": SENDERS})

        assert not files_have(b"example")
        expect_erasure(b"ann@example.ch")
        assert files_have_pseudonym(b"user0@example.ch")

        server.terminate()
        assert server.wait(30) == 0, "the server didn't stop cleanly"
        expect_private_files()


def test_full_memory():
    with running_server(STET_MEMORY="64M"):
        senders = load(1_000_000)
        while (outcomes := send_all(itertools.islice(senders, 1000))) != {"ACCEPT unsaved": 1000}:
            assert outcomes and set(outcomes) <= {"DEFER", "ACCEPT unsaved"}, outcomes
        expect_erasure(b"ann@example.ch")
        expect("with room again", [b"CHECK\t192.0.2.1\tbo@far.test\turs@example.ch"], {"DEFER": 1})


for test in [test_load, test_full_memory]:
    test()
    shutil.rmtree("data")
