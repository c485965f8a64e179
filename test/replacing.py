#!/usr/bin/env python3
"""Fills the built server's memory with exemptions, restarts it and sends them all again, as a daily
job would. That adds no rows, but it does take memory."""
import random

from commands import attempt, exemption
from harness import expect, expect_erasure, running_server, send_all

EXEMPTIONS = 220_000
random.seed(1)


def exemptions(length):
    """One in fifty names Ann, so erasing her takes many batches."""
    for i in random.sample(range(EXEMPTIONS), EXEMPTIONS):
        sender = b"*" if i % 50 else b"ann@example.ch"
        yield exemption(sender, b"user%d@example.ch" % i, length())


with running_server(STET_MEMORY="64M"):
    expect("opt-out", [exemption(recipient=b"urs@example.ch", seconds=9000)], {"EXEMPTED": 1})
    assert set(send_all(exemptions(lambda: 1_500_000))) == {"EXEMPTED", "ERROR unsaved"}

covered = [attempt(recipient=b"urs@example.ch")]
with running_server(STET_MEMORY="64M"):
    outcomes = send_all(exemptions(lambda: random.randrange(1_100_000, 2_000_000)))
    assert set(outcomes) == {"EXEMPTED", "ERROR unsaved"}, outcomes
    expect("mail that needs nothing saved", covered, {"ACCEPT exempt": 1})
    expect_erasure(b"ann@example.ch")

with running_server(STET_MEMORY="64M"):
    expect("after another restart", covered, {"ACCEPT exempt": 1})
