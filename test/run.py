#!/usr/bin/env python3
"""Runs the built server and the school's program over real sockets, on a 256 MiB file."""
import filecmp
import os
import random
import shutil
import subprocess

BLOCK = 4096
BLOCKS = 65536
ADDRESS = "127.0.0.1:" + os.environ["PORT"]
rng = random.Random(1)


def write_noise(name):
    with open(name, "wb") as file:
        for _ in range(BLOCKS // 256):
            file.write(rng.randbytes(256 * BLOCK))


def write_damaged(name, count):
    shutil.copyfile("master", name)
    with open(name, "r+b") as file:
        for block in rng.sample(range(BLOCKS), count):
            file.seek(block * BLOCK + rng.randrange(BLOCK - 16))
            file.write(rng.randbytes(16))


def start_repair(name):
    command = [os.environ["BIN"] + "/repair", "--server", ADDRESS, "--file", name]
    return subprocess.Popen(command, stdout=subprocess.PIPE, text=True)


def check_repair(name, process, damaged, most_rounds, most_overhead):
    """The overhead is every byte on the link but the bad blocks' own, so it counts needless ones."""
    output = process.communicate(timeout=120)[0]
    assert process.returncode == 0, name
    assert filecmp.cmp("master", name, shallow=False), name
    os.remove(name)

    report = {key: int(value) for key, value in (line.split(": ") for line in output.splitlines()[1:])}
    overhead = report["bytes sent"] + report["bytes received"] - damaged * BLOCK
    print(name, report, "overhead:", overhead)
    assert report["rounds of questions"] <= most_rounds, name
    assert overhead <= most_overhead, name


write_noise("master")
server = subprocess.Popen(
    [os.environ["PROGRAM"], "--listen", ADDRESS, "--master", "master"], stdout=subprocess.PIPE
)
try:
    assert server.stdout.readline().startswith(b"listening on")

    # The server's groups are random, so the limits leave room for bad luck. A full list of
    # checksums would be 262,144 bytes.
    cases = [
        ("good", 0, 0, 101),
        ("few", 5, 4, 30_000),
        ("many", 1000, 5, 130_000),
        ("half", BLOCKS // 2, 4, 516_000),
        ("all", BLOCKS, 3, 350_000),
    ]
    for name, damaged, _, _ in cases[:-1]:
        write_damaged(name, damaged)
    write_noise("all")

    repairs = [start_repair(case[0]) for case in cases]
    for process, (name, *limits) in zip(repairs, cases):
        check_repair(name, process, *limits)

    server.terminate()
    assert server.wait(timeout=10) == 0
finally:
    server.kill()
