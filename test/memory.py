#!/usr/bin/env python3
"""Tries the built server with its memory full, and restarts it with a limit that its data fills, or
doesn't fit in. slow/memory.py tries the tightest limits."""
import itertools
import random
import time

from commands import attempt, erasure, exemption, many_attempts, many_exemptions
from harness import (
    DELAY, expect, expect_erasure, run_tests, running_server, send_all, server_or_refusal)

MEGABYTES = 64

# Each of these is more than fits.
MAILS = 200_000
EXEMPTIONS = 220_000


def limited_server():
    return running_server(STET_MEMORY=f"{MEGABYTES}M")


def fill_memory(commands, saved, unsaved):
    """Sends these until a thousand in a row aren't saved. Each must get one of the two replies."""
    while (outcomes := send_all(itertools.islice(commands, 1000))) != {unsaved: 1000}:
        assert outcomes and set(outcomes) <= {saved, unsaved}, outcomes


def mails(numbers):
    return (attempt(sender=b"s%d@far.test" % n, recipient=b"u%d@example.ch" % n) for n in numbers)


def shuffled_exemptions(length):
    """One in fifty names Ann, so erasing her takes many batches."""
    for i in random.sample(range(EXEMPTIONS), EXEMPTIONS):
        sender = b"*" if i % 50 else b"ann@example.ch"
        yield exemption(sender, b"user%d@example.ch" % i, length())


def expect_answers():
    assert send_all(mails([time.time_ns()])) in ({"DEFER": 1}, {"ACCEPT unsaved": 1})
    expect("erasure", [erasure(b"u1@example.ch")], {"ERASED": 1}, resend_after=60)


def test_full_of_records():
    with limited_server():
        fill_memory(many_attempts(1_000_000), saved="DEFER", unsaved="ACCEPT unsaved")
        expect_erasure(b"ann@example.ch")
        expect("with room again", [attempt()], {"DEFER": 1})


def test_full_of_exemptions():
    with limited_server():
        fill_memory(many_exemptions(1_000_000), saved="EXEMPTED", unsaved="ERROR unsaved")
        covered = [attempt(sender=b"bo@bank0.test")]
        expect("covered mail", covered, {"ACCEPT exempt": 1})
        expect("withdrawal", [exemption(sender=b"@bank0.test", seconds=0)], {"EXEMPTED": 1})
        expect_erasure(b"ann@example.ch")
        expect("with room again", covered, {"DEFER": 1})


def test_exemptions_sent_again():
    """A daily job sends every exemption again. That adds no rows, but it does take memory."""
    random.seed(1)
    with limited_server():
        expect("opt-out", [exemption(recipient=b"urs@example.ch", seconds=9000)], {"EXEMPTED": 1})
        outcomes = send_all(shuffled_exemptions(lambda: 1_500_000))
        assert set(outcomes) == {"EXEMPTED", "ERROR unsaved"}, outcomes

    covered = [attempt(recipient=b"urs@example.ch")]
    with limited_server():
        outcomes = send_all(shuffled_exemptions(lambda: random.randrange(1_100_000, 2_000_000)))
        assert set(outcomes) == {"EXEMPTED", "ERROR unsaved"}, outcomes
        expect("mail that needs nothing saved", covered, {"ACCEPT exempt": 1})
        expect_erasure(b"ann@example.ch")

    with limited_server():
        expect("after another restart", covered, {"ACCEPT exempt": 1})


def test_lowered_limit():
    saved = 0
    for count in [100_000, 160_000, 165_000, 170_000, 180_000, MAILS]:
        with running_server():
            expect(f"up to {count} records", mails(range(saved, count)), {"DEFER": count - saved})
        saved, wait_ends = count, time.time() + DELAY
        with server_or_refusal(MEGABYTES) as is_listening:
            assert is_listening or count > 100_000
            if is_listening:
                expect_answers()

    with running_server():
        time.sleep(max(wait_ends - time.time(), 0))
        sample = [*range(2, MAILS, 100), MAILS - 1]
        expect("retries with no limit", mails(sample), {"ACCEPT retried": len(sample)})


def test_same_limit():
    with limited_server():
        assert set(send_all(mails(range(MAILS)))) == {"DEFER", "ACCEPT unsaved"}
    with limited_server():
        expect_answers()


run_tests(test_full_of_records, test_full_of_exemptions, test_exemptions_sent_again,
          test_lowered_limit, test_same_limit)
