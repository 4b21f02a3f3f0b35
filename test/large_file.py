#!/usr/bin/env python3
"""Repairs five copies of a 256 MiB file at once, with more and more damage, and checks what each costs."""
import filecmp
import os
import shutil

from helpers import BLOCK, expect_success, rng, serving, start_repair, stop_server

BLOCKS = 65536


def write_noise(name):
    with open(name, "wb") as file:
        for _ in range(BLOCKS // 256):
            file.write(rng.randbytes(256 * BLOCK))


def write_damaged(name, count):
    shutil.copyfile("master", name)
    with open(name, "r+b") as file:
        for block in rng.sample(range(BLOCKS), count):
            file.seek(block * BLOCK + rng.randrange(BLOCK - 16))
            file.write(rng.randbytes(16))


def check_repair(name, process, damaged, most_rounds, most_overhead):
    """The overhead is every byte on the link but the bad blocks' own, so it counts needless ones."""
    report = expect_success(process)
    assert filecmp.cmp("master", name, shallow=False), name
    os.remove(name)

    overhead = report["bytes sent"] + report["bytes received"] - damaged * BLOCK
    print(name, "overhead:", overhead)
    assert report["rounds of questions"] <= most_rounds, name
    assert overhead <= most_overhead, name


write_noise("master")
with serving("master") as server:
    # The server's groups are random, so the limits leave room for bad luck. A full list of
    # checksums would be 262,144 bytes.
    cases = [
        ("good", 0, 0, 101),
        ("few", 5, 4, 30_000),
        ("many", 1000, 5, 130_000),
        ("half", BLOCKS // 2, 4, 516_000),
        ("all", BLOCKS, 3, 350_000),
    ]
    for name, damaged, _, _ in cases[:-1]:
        write_damaged(name, damaged)
    write_noise("all")

    repairs = [start_repair("--file", case[0]) for case in cases]
    for process, (name, *limits) in zip(repairs, cases):
        check_repair(name, process, *limits)

    stop_server(server)
