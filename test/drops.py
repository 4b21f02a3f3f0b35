#!/usr/bin/env python3
"""Runs the built programs through a link that keeps dropping, which must never start them over."""
import contextlib
from pathlib import Path

from helpers import BLOCK, rng, serving, write_files
from relay import Relay


def repair(master, copy, limit, restart_on=None):
    """Cuts the first four connections. The server may be restarted during the second wait."""
    relay = Relay(*[limit] * 4)
    with contextlib.ExitStack() as server:
        server.enter_context(serving(master))
        if restart_on:
            relay.before_connection[2] = lambda: (server.close(), server.enter_context(serving(restart_on)))
        report = relay.expect_repair(relay.start_repair(*copy, "--retries", "1"), [1] * 4)
    assert restart_on == "other/book" or len(set(relay.blocks)) == len(relay.blocks)
    return report


master, other = rng.randbytes(64 << 20), rng.randbytes(64 << 20)
write_files("library", {"book": master})
write_files("other", {"book": other})

for restart_on in [None, "library/book", "other/book"]:
    write_files("copy", {"book": bytes(len(master))})
    report = repair("library/book", ("--file", "copy/book"), 300_000, restart_on)
    assert Path("copy/book").read_bytes() == (other if restart_on == "other/book" else master)
    if restart_on != "other/book":
        assert report["blocks replaced"] == 16384
        assert report["rounds of questions"] <= 6 and report["bytes sent"] <= 30_000

damaged = bytearray(master)
for block in range(0, 15_000, 50):
    damaged[block * BLOCK + rng.randrange(BLOCK)] ^= 1
for source, copy, most_rounds in [("library/book", ("--file", "copy/book"), 6), ("library", ("--folder", "copy"), 10)]:
    write_files("copy", {"book": damaged})
    report = repair(source, copy, 100_000)
    assert Path("copy/book").read_bytes() == master
    assert report["rounds of questions"] <= most_rounds and report["bytes sent"] <= 30_000
