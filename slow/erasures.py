#!/usr/bin/env python3
"""Checks that erasures don't hold verdicts up. That only shows with so many records that a rewrite
of the files takes a while, so this needs a few minutes. To run it:

    stet build && PROGRAM=$PWD/tmp/main PORT=10023 slow/erasures.py
"""
import pathlib
import sys
import time

sys.path.append(str(pathlib.Path(__file__).resolve().parent.parent / "test"))
from commands import attempt, erasure
from harness import PORT, client, expect, fresh_data, running_server, sign

RECORDS = 1_000_000
BURST = 200
TRIES = 3


def attempts():
    """Most recipients have one record, but the last few have 10,000 each."""
    for i in range(RECORDS):
        is_busy = i >= RECORDS - TRIES * 10_000
        name = b"busy%d" % (i % TRIES) if is_busy else b"user%d" % i
        yield attempt(sender=b"sender%d@far.test" % i, recipient=b"%s@example.ch" % name)


def different_people(turn):
    return [sign(erasure(b"user%d@example.ch" % (turn * BURST + i))) for i in range(BURST)]


def different_senders(turn):
    first = 100_000 + turn * BURST
    return [sign(erasure(b"sender%d@far.test" % (first + i))) for i in range(BURST)]


def copies_of_one(turn):
    return [sign(erasure(b"user%d@example.ch" % (200_000 + turn)))] * BURST


def one_busy_person(turn):
    return [sign(erasure(b"busy%d@example.ch" % turn))]


def share_of_wait(erasures):
    """Sends the erasures and then an attempt. Returns how long the verdict took, as a share of how
    long they all did, which doesn't depend on the machine's speed."""
    mail = attempt(sender=b"new@far.test", recipient=b"urs%d@example.ch" % time.time_ns())
    datagrams = [*erasures, sign(mail)]
    client.settimeout(60)
    began, times = time.monotonic(), {b"ERASED": [], b"DEFER": []}
    for datagram in datagrams:
        client.sendto(datagram, ("127.0.0.1", PORT))
    awaited = {datagram[:64] for datagram in datagrams}
    while len(times[b"ERASED"]) < len(erasures) or not times[b"DEFER"]:
        signature, outcome, *_ = client.recv(256).split()
        if signature in awaited:  # The load may still get replies to what it sent twice.
            times[outcome].append(time.monotonic() - began)
    return times[b"DEFER"][0] / times[b"ERASED"][-1]


with fresh_data(), running_server():
    expect("first attempts", attempts(), {"DEFER": RECORDS})
    held_up = {}
    for burst in [different_people, different_senders, copies_of_one, one_busy_person]:
        # The machine may pause once, so the middle one of several tries counts.
        shares = sorted(round(share_of_wait(burst(turn)), 2) for turn in range(TRIES))
        print(burst.__name__, shares)
        if shares[TRIES // 2] > 0.5:
            held_up[burst.__name__] = shares
    assert not held_up, f"a verdict waited for this share of the erasures' time: {held_up}"
