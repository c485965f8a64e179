#!/usr/bin/env python3
"""Tries the built server with real sockets and files: a load, a kill, renewals, an erasure, the
largest datagrams, many exemptions, file modes and full memory. SENDERS sets the size of the load."""
import itertools
import os
import pathlib
import shutil
import stat
import time

from harness import (
    DELAY, expect, expect_erasure, files_have, files_have_pseudonym, running_server, send_all, sign)

SENDERS = int(os.environ.get("SENDERS", 20_000))
EXEMPTIONS = 100_000
MAX_DATAGRAM_SIZE = 8192


def load(count):
    """Half of this mail is for Ann, so erasing her takes many batches."""
    for i in range(count):
        recipient = b"ann" if i % 2 else b"user%d" % i
        yield b"CHECK\t10.%d.%d.1\tsender%d@far.test\t%s@example.ch" % (
            i >> 8 & 255, i & 255, i, recipient)


def exemptions(count):
    """Half of these name Ann, and none covers the load."""
    for i in range(count):
        recipient = b"ann@example.ch" if i % 2 else b"*"
        yield b"EXEMPT\t*\t@bank%d.test\t%s\t600" % (i, recipient)


def padded_attempt(filler, size):
    """Makes an attempt whose datagram has `size` bytes, by repeating `filler` in its sender."""
    attempt = b"CHECK\t192.0.2.1\t%s@far.test\turs@example.ch"
    room = size - len(sign(attempt % b""))
    return attempt % (filler * room)[:room]


def surrounded_attempt(size):
    """The same, by putting brackets and spaces around its recipient."""
    attempt = b"CHECK\t192.0.2.1\tbo@far.test\t%surs@example.ch%s"
    pairs, spaces = divmod(size - len(sign(attempt % (b"", b""))), 3)
    return attempt % (b"< " * pairs, b">" * pairs + b" " * spaces)


def routed_attempt(size):
    """The same, with a long domain behind many routes, each of which has to look past it."""
    attempt = b"CHECK\t192.0.2.1\tbo@far.test\t" + b"@:" * 2000 + b"urs@"
    return attempt + b"x" * (size - len(sign(attempt)))


def largest_erasures():
    room = MAX_DATAGRAM_SIZE - len(sign(b"ERASE\t"))
    for filler in [b"@:", "\ufeff".encode(), b'"@"', b'\\"', b"a@b,", b"\xfc"]:
        yield b"ERASE\t" + filler * ((room - 5) // len(filler)) + b"eva@x"
    yield b"ERASE\t" + b"prvs==" * (room // 6)


def expect_private_files():
    folder = pathlib.Path("data")
    modes = {path.name: stat.filemode(path.stat().st_mode) for path in [folder, *folder.iterdir()]}
    assert set(modes.values()) == {"drwx------", "-rw-------"}, modes


def test_load():
    with running_server():
        expect("first attempts", load(SENDERS), {"DEFER": SENDERS})

        fillers = [b"a", b"prvs==", b"srs0====", b"\xff", "\u0308\u0323".encode(), b"bounce-1-"]
        largest = [padded_attempt(filler, MAX_DATAGRAM_SIZE) for filler in fillers]
        largest += [surrounded_attempt(MAX_DATAGRAM_SIZE), routed_attempt(MAX_DATAGRAM_SIZE)]
        expect("largest datagrams", largest, {"DEFER": len(largest)})
        wait_ends = time.time() + DELAY
        expect_private_files()

    with running_server() as server:
        time.sleep(max(wait_ends - time.time(), 0))
        expect("retries after a kill", load(SENDERS), {"ACCEPT retried": SENDERS})
        expect("largest retries", largest, {"ACCEPT retried": len(largest)})

        time.sleep(1)  # Only mail with a later time renews a record.
        expect("renewals", load(SENDERS), {"ACCEPT known": SENDERS})
        expect("largest renewals", largest, {"ACCEPT known": len(largest)})

        expect("largest erasures", largest_erasures(), {"ERASED": 4, "ERROR malformed": 3},
               resend_after=60)

        assert not files_have(b"example")
        expect_erasure(b"ann@example.ch")
        assert files_have_pseudonym(b"user0@example.ch")

        server.terminate()
        assert server.wait(30) == 0, "the server didn't stop cleanly"
        expect_private_files()


def seconds_for_verdicts(what):
    """Times the usual load, and then the longest addresses, with as many labels as fit."""
    labels = b"a." * 2010
    longest = [b"CHECK\t192.0.2.1\tbo%d@%stest\tann@%sch" % (i, labels, labels) for i in range(200)]
    began = time.monotonic()
    expect(f"verdicts {what}", load(5000), {"DEFER": 5000})
    for attempt in longest:
        assert send_all([attempt]) == {"DEFER": 1}
    return time.monotonic() - began


def test_exemptions():
    with running_server():
        with_none = seconds_for_verdicts("with no exemptions")
    shutil.rmtree("data")

    with running_server():
        expect("exemptions", exemptions(EXEMPTIONS), {"EXEMPTED": EXEMPTIONS})
        # To go through them all for each verdict would take far longer than this allows.
        assert seconds_for_verdicts("with exemptions") < 10 * with_none + 2

        domain = b"a." * 9 + b"x" * 8000
        expect("largest exemption", [b"EXEMPT\t*\t@%s\t*\t600" % domain], {"EXEMPTED": 1})

    with running_server():
        covered = [b"CHECK\t192.0.2.1\tbo@%s\tann@example.ch" % name
                   for name in [b"em.bank1.test", b"bank2.test", b"b." + domain]]
        expect("covered mail after a kill", covered, {"ACCEPT exempt": 3})
        assert not files_have(b"bank") and not files_have(b"example")
        expect_erasure(b"ann@example.ch")
        expect("after the erasure", covered, {"DEFER": 1, "ACCEPT exempt": 2})


def test_memory_full_of_exemptions():
    with running_server(STET_MEMORY="64M"):
        requests = exemptions(1_000_000)
        while (outcomes := send_all(itertools.islice(requests, 1000))) != {"ERROR unsaved": 1000}:
            assert outcomes and set(outcomes) <= {"EXEMPTED", "ERROR unsaved"}, outcomes
        covered = [b"CHECK\t192.0.2.1\tbo@bank0.test\turs@example.ch"]
        expect("covered mail", covered, {"ACCEPT exempt": 1})
        expect("withdrawal", [b"EXEMPT\t*\t@bank0.test\t*\t0"], {"EXEMPTED": 1})
        expect_erasure(b"ann@example.ch")
        expect("with room again", covered, {"DEFER": 1})


def test_full_memory():
    with running_server(STET_MEMORY="64M"):
        senders = load(1_000_000)
        while (outcomes := send_all(itertools.islice(senders, 1000))) != {"ACCEPT unsaved": 1000}:
            assert outcomes and set(outcomes) <= {"DEFER", "ACCEPT unsaved"}, outcomes
        expect_erasure(b"ann@example.ch")
        expect("with room again", [b"CHECK\t192.0.2.1\tbo@far.test\turs@example.ch"], {"DEFER": 1})


for test in [test_load, test_exemptions, test_memory_full_of_exemptions, test_full_memory]:
    test()
    shutil.rmtree("data")
