#!/usr/bin/env python3
"""Tries the built server with real sockets and files: a load, a kill, renewals, an erasure, the
largest datagrams, many exemptions and file modes. SENDERS sets the size of the load."""
import os
import pathlib
import stat
import time

from commands import attempt, erasure, exemption, many_attempts, many_exemptions
from harness import (
    DELAY, expect, expect_erasure, files_have, files_have_pseudonym, fresh_data, run_tests,
    running_server, send_all, sign)

SENDERS = int(os.environ.get("SENDERS", 20_000))
EXEMPTIONS = 100_000
MAX_DATAGRAM_SIZE = 8192


def room_left(command):
    """Returns how many more bytes would make this command's datagram the largest allowed."""
    return MAX_DATAGRAM_SIZE - len(sign(command))


def padded_attempt(filler):
    """Makes an attempt of the largest size, by repeating `filler` in its sender."""
    room = room_left(attempt(sender=b"@far.test"))
    return attempt(sender=(filler * room)[:room] + b"@far.test")


def surrounded_attempt():
    """The same, by putting brackets and spaces around its recipient."""
    pairs, spaces = divmod(room_left(attempt(recipient=b"urs@example.ch")), 3)
    return attempt(recipient=b"< " * pairs + b"urs@example.ch" + b">" * pairs + b" " * spaces)


def routed_attempt():
    """The same, with a long domain behind many routes, each of which has to look past it."""
    start = b"@:" * 2000 + b"urs@"
    return attempt(recipient=start + b"x" * room_left(attempt(recipient=start)))


def largest_erasures():
    room = room_left(erasure(b""))
    for filler in [b"@:", "\ufeff".encode(), b'"@"', b'\\"', b"a@b,", b"\xfc"]:
        yield erasure(filler * ((room - 5) // len(filler)) + b"eva@x")
    yield erasure(b"prvs==" * (room // 6))


def expect_private_files():
    folder = pathlib.Path("data")
    modes = {path.name: stat.filemode(path.stat().st_mode) for path in [folder, *folder.iterdir()]}
    assert set(modes.values()) == {"drwx------", "-rw-------"}, modes


def test_load():
    with running_server():
        expect("first attempts", many_attempts(SENDERS), {"DEFER": SENDERS})

        fillers = [b"a", b"prvs==", b"srs0====", b"\xff", "\u0308\u0323".encode(), b"bounce-1-"]
        largest = [padded_attempt(filler) for filler in fillers]
        largest += [surrounded_attempt(), routed_attempt()]
        expect("largest datagrams", largest, {"DEFER": len(largest)})
        wait_ends = time.time() + DELAY
        expect_private_files()

    with running_server() as server:
        time.sleep(max(wait_ends - time.time(), 0))
        expect("retries after a kill", many_attempts(SENDERS), {"ACCEPT retried": SENDERS})
        expect("largest retries", largest, {"ACCEPT retried": len(largest)})

        time.sleep(1)  # Only mail with a later time renews a record.
        expect("renewals", many_attempts(SENDERS), {"ACCEPT known": SENDERS})
        expect("largest renewals", largest, {"ACCEPT known": len(largest)})

        expect("largest erasures", largest_erasures(), {"ERASED": 4, "ERROR malformed": 3},
               resend_after=60)

        assert not files_have(b"example")
        expect_erasure(b"ann@example.ch")
        assert files_have_pseudonym(b"user0@example.ch")

        server.terminate()
        assert server.wait(30) == 0, "the server didn't stop cleanly"
        expect_private_files()


def seconds_for_verdicts(what):
    """Times the usual load, and then the longest addresses, with as many labels as fit."""
    labels = b"a." * 2010
    longest = [attempt(sender=b"bo%d@%stest" % (i, labels), recipient=b"ann@%sch" % labels)
               for i in range(200)]
    began = time.monotonic()
    expect(f"verdicts {what}", many_attempts(5000), {"DEFER": 5000})
    for command in longest:
        assert send_all([command]) == {"DEFER": 1}
    return time.monotonic() - began


def test_exemptions():
    with fresh_data(), running_server():
        with_none = seconds_for_verdicts("with no exemptions")

    with running_server():
        expect("exemptions", many_exemptions(EXEMPTIONS), {"EXEMPTED": EXEMPTIONS})
        # To go through them all for each verdict would take far longer than this allows.
        assert seconds_for_verdicts("with exemptions") < 10 * with_none + 2

        domain = b"a." * 9 + b"x" * 8000
        expect("largest exemption", [exemption(sender=b"@" + domain)], {"EXEMPTED": 1})

    with running_server():
        covered = [attempt(sender=b"bo@" + name, recipient=b"ann@example.ch")
                   for name in [b"em.bank1.test", b"bank2.test", b"b." + domain]]
        expect("covered mail after a kill", covered, {"ACCEPT exempt": 3})
        assert not files_have(b"bank") and not files_have(b"example")
        expect_erasure(b"ann@example.ch")
        expect("after the erasure", covered, {"DEFER": 1, "ACCEPT exempt": 2})


run_tests(test_load, test_exemptions)
