"""Starts the built server and talks to it. The test runner sets PROGRAM and PORT."""
import collections
import contextlib
import hmac
import os
import pathlib
import socket
import subprocess
import tempfile
import time

from commands import erasure

PORT = int(os.environ["PORT"])
REQUEST_KEY = os.urandom(32).hex()
# The store escapes some bytes. With this key, the pseudonyms that are looked for have none of them.
PSEUDONYM_KEY = "p" * 32
DELAY = 21
POLICY = f"--delay {DELAY}s --tolerance 10s"
MAX_IN_FLIGHT = 100
MAX_RESENDS = 9

client = socket.socket(socket.AF_INET, socket.SOCK_DGRAM)


@contextlib.contextmanager
def fresh_data():
    """The servers that are started in this block share a data folder that's new."""
    with tempfile.TemporaryDirectory() as folder, contextlib.chdir(folder):
        yield


def run_tests(*tests):
    for test in tests:
        print(test.__name__)
        with fresh_data():
            test()


@contextlib.contextmanager
def server_process(policy, variables, log=None):
    """Starts the server, and kills it at the end of the block."""
    server = subprocess.Popen(
        [os.environ["PROGRAM"], "--listen", f"127.0.0.1:{PORT}", "--data", "data", *policy.split()],
        env={**os.environ, "REQUEST_KEY": REQUEST_KEY, "PSEUDONYM_KEY": PSEUDONYM_KEY,
             "BACKUP_SENT": "none", **variables},
        stdout=subprocess.PIPE, stderr=log,
        umask=0)  # So that only the server can make its files private.
    try:
        yield server
    finally:
        server.kill()
        server.wait()


@contextlib.contextmanager
def running_server(policy=POLICY, **variables):
    with server_process(policy, variables) as server:
        assert server.stdout.readline().startswith(b"listening"), "the server didn't start"
        yield server


@contextlib.contextmanager
def server_or_refusal(megabytes, policy=POLICY):
    """Yields whether the server listens with this memory limit. If not, it has to have said why."""
    with (tempfile.TemporaryFile() as log,
          server_process(policy, {"STET_MEMORY": f"{megabytes}M"}, log) as server):
        is_listening = server.stdout.readline().startswith(b"listening")
        if not is_listening:
            assert server.wait(30) == 2, f"the exit code is {server.returncode}"
            log.seek(0)
            assert b"the memory limit is too low for the data" in log.read()
        yield is_listening


def sign(command):
    body = b"%d\t%s" % (time.time(), command)
    return hmac.digest(REQUEST_KEY.encode(), body, "sha256").hex().encode() + b"\t" + body


def send_all(commands, resend_after=1):
    """Sends many requests at once, and again if there's no reply. Counts the replies' first words."""
    client.settimeout(resend_after)
    commands, in_flight, outcomes, resends = iter(commands), {}, collections.Counter(), 0
    while True:
        while len(in_flight) < MAX_IN_FLIGHT and (command := next(commands, None)):
            datagram = sign(command)
            in_flight[datagram[:64]] = datagram
            client.sendto(datagram, ("127.0.0.1", PORT))
        if not in_flight:
            return outcomes
        try:
            signature, outcome, *detail = client.recv(256).split()
        except socket.timeout:
            resends += 1
            assert resends <= MAX_RESENDS, "the server stopped answering"
            for datagram in in_flight.values():
                client.sendto(datagram, ("127.0.0.1", PORT))
            continue
        if in_flight.pop(signature, None):
            resends = 0
            words = [outcome] if outcome in (b"DEFER", b"EXEMPTED") else [outcome, *detail]
            outcomes[b" ".join(words).decode()] += 1


def expect(what, commands, outcomes, resend_after=1):
    began = time.time()
    actual = send_all(commands, resend_after)
    assert actual == outcomes, f"{what}: {actual}"
    print(f"{what}: {time.time() - began:.2f} s")


def files_have_pseudonym(address):
    message = b"address {%d:%s}" % (len(address), address)
    first_piece = hmac.digest(PSEUDONYM_KEY.encode(), message, "sha256")[:7]
    return files_have(first_piece)


def files_have(piece):
    return any(piece in file.read_bytes() for file in pathlib.Path("data").iterdir())


def expect_erasure(address):
    assert files_have_pseudonym(address)
    expect("erasure", [erasure(address)], {"ERASED": 1}, resend_after=60)
    assert not files_have_pseudonym(address)
