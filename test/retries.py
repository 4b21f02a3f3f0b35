#!/usr/bin/env python3
"""Runs the built programs with --retries, through a relay that cuts or garbles connections."""
import os
import random
import time
from pathlib import Path

from relay_helpers import Relay, expect_error, expect_repair, expect_waits, serving

rng = random.Random(1)


def repair_file(copy, *faults):
    Path("copy").write_bytes(copy)
    relay = Relay(*faults)
    report = expect_repair(relay, relay.start_repair("--retries", "1"), [1] * len(faults))
    assert Path("copy").read_bytes() == master
    return report


master = rng.randbytes(64 << 20)
Path("master").write_bytes(master)
with serving("master"):
    for flags in [(), ("--retries", "0")]:
        Path("copy").write_bytes(b"")
        expect_error(Relay(30_000_000).start_repair(*flags), words="ended early")
    report = repair_file(b"", 30_000_000)
    assert report["blocks replaced"] == 16384 and 67_108_864 <= report["bytes received"] <= 68_000_000

    repair_file(b"", 20_000_000, 20_000_000)

    # Nothing listens.
    Path("copy").write_bytes(b"")
    relay, started = Relay(is_listening=False), time.monotonic()
    first = relay.start_repair("--retries", "3")
    time.sleep(2)
    expect_error(relay.start_repair("--retries", "3"))
    expect_error(first, waits=[1, 2, 4], words="refused")
    assert 7 <= time.monotonic() - started < 12

    # It begins to listen during the second wait.
    first = relay.start_repair("--retries", "3")
    expect_waits([os.read(first.stderr.fileno(), 1000).decode().strip() for _ in range(2)], [1, 2])
    relay.listen()
    expect_repair(relay, first, [])
    assert Path("copy").read_bytes() == master

    damaged = bytearray(master)
    damaged[5_000_000] ^= 1
    assert repair_file(damaged, "garble")["blocks replaced"] >= 1

    Path("copy").write_bytes(master + b"x")
    relay = Relay()
    expect_error(relay.start_repair("--retries", "5"), words="--shrink")
    for count in ["101", "-1", "x"]:
        expect_error(relay.start_repair("--retries", count), exit_code=2)
    assert relay.connections == 1

library = {f"f{n:02}": rng.randbytes(8192) for n in range(100)}
os.mkdir("library")
os.mkdir("folder")
for name, contents in library.items():
    Path("library", name).write_bytes(contents)
with serving("library"):
    relay = Relay(400_000)
    report = expect_repair(relay, relay.start_repair("--retries", "1", copy=("--folder", "folder")), [1])
    assert {path.name: path.read_bytes() for path in Path("folder").iterdir()} == library
    assert report["blocks replaced"] == 200
    assert (report["files repaired"], report["files added"], report["extra files"]) == (0, 100, 0)
