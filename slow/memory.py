#!/usr/bin/env python3
"""Checks that a server that listens also answers, erases and sweeps, however little memory its data
leaves it. Each kind of data is tried with the lowest limit that it starts under, and with the limit
that it filled. It needs about ten minutes. To run it:

    stet build && PROGRAM=$PWD/tmp/main PORT=10023 slow/memory.py
"""
import contextlib
import itertools
import os
import pathlib
import random
import sys
import time

sys.path.append(str(pathlib.Path(__file__).resolve().parent.parent / "test"))
import commands
from harness import (
    DELAY, POLICY, expect_erasure, files_have_pseudonym, fresh_data, send_all, server_or_refusal)

SEED = int(os.environ.get("SEED", time.time()))
LOWEST_LIMIT = 64
AMPLE_LIMIT = 1024
SHORT_RETENTION = f"{POLICY} --retry-window {DELAY + 1}s --retention {DELAY + 1}s"
ANSWERS = {"DEFER", "ACCEPT retried", "ACCEPT known", "ACCEPT unsaved", "EXEMPTED", "ERROR unsaved"}

# Each has a tenth of the data, so removing it takes many batches.
ERASED, EXPIRED = b"ann@example.ch", b"user0@example.ch"


def recipient(i):
    return {0: ERASED, 1: EXPIRED}.get(i % 10, b"user%d@example.ch" % i)


def mail(i):
    return commands.numbered_attempt(i, recipient(i))


def exemption(i):
    return commands.exemption(b"@bank%d.test" % i, recipient(i), random.randrange(50_000, 90_000))


def send_round(request, count):
    """Makes the data. Sent again, it retries, renews or replaces it, in another order."""
    outcomes = send_all(map(request, random.sample(range(count), count)))
    assert set(outcomes) <= ANSWERS, outcomes


@contextlib.contextmanager
def tightest_server(limits, policy=POLICY):
    """Runs the server with the first of these limits that it listens with."""
    for megabytes in limits:
        with server_or_refusal(megabytes, policy) as is_listening:
            if is_listening:
                print(f"listening with {megabytes}M")
                yield
                return
    raise AssertionError(f"the server didn't start with any of {limits}")


def expect_sweep():
    deadline = time.monotonic() + 180
    while files_have_pseudonym(EXPIRED):
        assert time.monotonic() < deadline, "the expired records weren't swept"
        time.sleep(1)
        # This has the files rewritten.
        assert send_all([commands.erasure(b"nobody@example.ch")], resend_after=60) == {"ERASED": 1}


def check(request, count, rounds, saved_under, limits):
    print(f"{request.__name__}: {rounds} x {count}, saved under {saved_under}M")
    with tightest_server([saved_under]):
        for pause in [0, DELAY, 1][:rounds]:
            time.sleep(pause)
            send_round(request, count)
    wait_ends = time.time() + DELAY

    with tightest_server(limits):
        time.sleep(max(wait_ends - time.time(), 0))
        for _ in range(2):
            send_round(request, count)
        all_expire = time.time() + 2 * DELAY
        expect_erasure(ERASED)

    assert files_have_pseudonym(EXPIRED)
    time.sleep(max(all_expire - time.time(), 0))
    with tightest_server(limits, SHORT_RETENTION):
        expect_sweep()


print(f"SEED={SEED}")
random.seed(SEED)
# Each is a little more than fits in the lowest limit.
kinds = [(mail, 140_000, 1), (mail, 95_000, 3), (exemption, 150_000, 1)]
restarts = [(AMPLE_LIMIT, range(LOWEST_LIMIT, 2 * LOWEST_LIMIT)), (LOWEST_LIMIT, [LOWEST_LIMIT])]
for (request, least, rounds), (saved_under, limits) in itertools.product(kinds, restarts):
    with fresh_data():
        check(request, least + random.randrange(10_000), rounds, saved_under, limits)
