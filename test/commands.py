"""Words the commands that the scripts send. harness.sign adds the time and the signature."""


def attempt(client=b"192.0.2.1", sender=b"bo@far.test", recipient=b"urs@example.ch"):
    return b"\t".join([b"CHECK", client, sender, recipient])


def exemption(sender=b"*", recipient=b"*", seconds=600):
    return b"\t".join([b"EXEMPT", b"*", sender, recipient, b"%d" % seconds])


def erasure(address):
    return b"\t".join([b"ERASE", address])


def numbered_attempt(i, recipient):
    """Each number has a sender of its own, and they're spread over 65,536 networks."""
    return attempt(b"10.%d.%d.1" % (i >> 8 & 255, i & 255), b"sender%d@far.test" % i, recipient)


def many_attempts(count):
    """Half of this mail is for Ann, so erasing her takes many batches."""
    for i in range(count):
        yield numbered_attempt(i, b"ann@example.ch" if i % 2 else b"user%d@example.ch" % i)


def many_exemptions(count):
    """Half of these name Ann, and none covers any of many_attempts."""
    for i in range(count):
        yield exemption(b"@bank%d.test" % i, b"ann@example.ch" if i % 2 else b"*")
