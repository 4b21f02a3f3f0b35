#!/usr/bin/env python3
"""Runs the built programs with --retries, through a relay that cuts or garbles connections."""
import os
import time
from pathlib import Path

from helpers import expect_error, expect_waits, read_files, rng, serving, write_files
from relay import Relay

COPY = ("--file", "copy")


def repair_file(copy, *faults):
    Path("copy").write_bytes(copy)
    relay = Relay(*faults)
    report = relay.expect_repair(relay.start_repair(*COPY, "--retries", "1"), [1] * len(faults))
    assert Path("copy").read_bytes() == master
    return report


master = rng.randbytes(64 << 20)
Path("master").write_bytes(master)
with serving("master"):
    for flags in [(), ("--retries", "0")]:
        Path("copy").write_bytes(b"")
        expect_error(Relay(30_000_000).start_repair(*COPY, *flags), "ended early")
    report = repair_file(b"", 30_000_000)
    assert report["blocks replaced"] == 16384 and 67_108_864 <= report["bytes received"] <= 68_000_000

    repair_file(b"", 20_000_000, 20_000_000)

    # Nothing listens.
    Path("copy").write_bytes(b"")
    relay, started = Relay(is_listening=False), time.monotonic()
    first = relay.start_repair(*COPY, "--retries", "3")
    time.sleep(2)
    expect_error(relay.start_repair(*COPY, "--retries", "3"))
    expect_error(first, "refused", waits=[1, 2, 4])
    assert 7 <= time.monotonic() - started < 12

    # It begins to listen during the second wait.
    first = relay.start_repair(*COPY, "--retries", "3")
    expect_waits([os.read(first.stderr.fileno(), 1000).decode().strip() for _ in range(2)], [1, 2])
    relay.listen()
    relay.expect_repair(first, [])
    assert Path("copy").read_bytes() == master

    damaged = bytearray(master)
    damaged[5_000_000] ^= 1
    assert repair_file(damaged, "garble")["blocks replaced"] >= 1

    Path("copy").write_bytes(master + b"x")
    relay = Relay()
    expect_error(relay.start_repair(*COPY, "--retries", "5"), "--shrink")
    for count in ["101", "-1", "x"]:
        expect_error(relay.start_repair(*COPY, "--retries", count), exit_code=2)
    assert relay.connections == 1

library = {f"f{n:02}": rng.randbytes(8192) for n in range(100)}
write_files("library", library)
os.mkdir("folder")
with serving("library"):
    relay = Relay(400_000)
    report = relay.expect_repair(relay.start_repair("--folder", "folder", "--retries", "1"), [1])
    assert read_files("folder") == library
    assert report["blocks replaced"] == 200
    assert (report["files repaired"], report["files added"], report["extra files"]) == (0, 100, 0)
