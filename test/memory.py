#!/usr/bin/env python3
"""Restarts the built server with a memory limit that its data fills, or doesn't fit in."""
import time

from commands import attempt, erasure
from harness import DELAY, expect, run_tests, running_server, send_all, server_or_refusal

MAILS = 200_000


def mails(numbers):
    return (attempt(sender=b"s%d@far.test" % n, recipient=b"u%d@example.ch" % n) for n in numbers)


def expect_answers():
    assert send_all(mails([time.time_ns()])) in ({"DEFER": 1}, {"ACCEPT unsaved": 1})
    expect("erasure", [erasure(b"u1@example.ch")], {"ERASED": 1}, resend_after=60)


def test_lowered_limit():
    saved = 0
    for count in [100_000, 160_000, 165_000, 170_000, 180_000, MAILS]:
        with running_server():
            expect(f"up to {count} records", mails(range(saved, count)), {"DEFER": count - saved})
        saved, wait_ends = count, time.time() + DELAY
        with server_or_refusal(64) as is_listening:
            assert is_listening or count > 100_000
            if is_listening:
                expect_answers()

    with running_server():
        time.sleep(max(wait_ends - time.time(), 0))
        sample = [*range(2, MAILS, 100), MAILS - 1]
        expect("retries with no limit", mails(sample), {"ACCEPT retried": len(sample)})


def test_same_limit():
    with running_server(STET_MEMORY="64M"):
        assert set(send_all(mails(range(MAILS)))) == {"DEFER", "ACCEPT unsaved"}
    with running_server(STET_MEMORY="64M"):
        expect_answers()


run_tests(test_lowered_limit, test_same_limit)
