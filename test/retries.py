#!/usr/bin/env python3
"""Runs the built programs with --retries, through a relay that cuts or garbles connections."""
import contextlib
import os
import random
import socket
import subprocess
import threading
import time
from pathlib import Path

PORT = int(os.environ["PORT"])
rng = random.Random(1)


def start(function, *args):
    threading.Thread(target=function, args=args, daemon=True).start()


@contextlib.contextmanager
def serving(master):
    command = [os.environ["PROGRAM"], "--listen", f"127.0.0.1:{PORT}", "--master", master]
    server = subprocess.Popen(command, stdout=subprocess.PIPE)
    try:
        assert server.stdout.readline().startswith(b"listening on")
        yield
    finally:
        server.kill()
        server.wait()


class Relay:
    """Each of `faults` is for one connection, and is either "garble" or the bytes to cut it after."""

    def __init__(self, *faults, is_listening=True):
        self.faults, self.connections, self.passed = list(faults), 0, 0
        self.listener = socket.socket()
        self.listener.bind(("127.0.0.1", 0))
        if is_listening:
            self.listen()

    def listen(self):
        self.listener.listen()
        start(self.serve)

    def serve(self):
        while True:
            with self.listener.accept()[0] as near, socket.create_connection(("127.0.0.1", PORT)) as far:
                self.connections += 1
                start(self.carry_up, near, far)
                self.carry_down(far.makefile("rb"), near, self.faults.pop(0) if self.faults else None)
                for end, how in [(near, socket.SHUT_WR), (far, socket.SHUT_RDWR)]:
                    with contextlib.suppress(OSError):  # That end may have gone already.
                        end.shutdown(how)

    def carry_up(self, near, far):
        with contextlib.suppress(OSError):
            while piece := near.recv(1 << 16):
                far.sendall(piece)

    def carry_down(self, stream, near, fault):
        left = fault if isinstance(fault, int) else 1 << 60
        while left > 0 and (header := stream.read(5)):
            message = bytearray(header + stream.read(int.from_bytes(header[1:], "big") + 4))
            if fault == "garble" and header.startswith(b"F"):
                message[-1] ^= 1
            piece = message[:left]
            left -= len(piece)
            self.passed += len(piece)
            near.sendall(piece)

    def start_repair(self, *flags, copy=("--file", "copy")):
        address = f"127.0.0.1:{self.listener.getsockname()[1]}"
        command = [os.environ["BIN"] + "/repair", "--server", address, *copy, *flags]
        return subprocess.Popen(command, stdout=subprocess.PIPE, stderr=subprocess.PIPE, text=True)


def expect_waits(lines, waits):
    assert len(lines) == len(waits), lines
    assert all(line.endswith(f"trying again in {wait} s") for line, wait in zip(lines, waits)), lines


def expect_error(process, waits=(), words="", exit_code=1):
    stdout, stderr = process.communicate(timeout=120)
    assert (process.returncode, stdout) == (exit_code, "") and words in stderr, stderr
    assert stderr.count("trying again") == len(waits), stderr
    if exit_code == 1:
        # A build for tests follows the error with an indented trace.
        *lines, error = [line for line in stderr.splitlines() if not line.startswith("  ")]
        assert error.startswith("error: "), stderr
        expect_waits(lines, waits)


def expect_repair(relay, process, waits):
    stdout, stderr = process.communicate(timeout=120)
    assert process.returncode == 0, stderr
    expect_waits(stderr.splitlines(), waits)
    verdict, *lines = stdout.splitlines()
    report = {key: int(value) for key, value in (line.split(": ") for line in lines)}
    print(report)
    assert verdict.startswith("the copy is repaired") and report["bytes received"] == relay.passed
    return report


def repair_file(copy, *faults):
    Path("copy").write_bytes(copy)
    relay = Relay(*faults)
    report = expect_repair(relay, relay.start_repair("--retries", "1"), [1] * len(faults))
    assert Path("copy").read_bytes() == master
    return report


master = rng.randbytes(64 << 20)
Path("master").write_bytes(master)
with serving("master"):
    for flags in [(), ("--retries", "0")]:
        Path("copy").write_bytes(b"")
        expect_error(Relay(30_000_000).start_repair(*flags), words="ended early")
    report = repair_file(b"", 30_000_000)
    assert report["blocks replaced"] == 16384 and 67_108_864 <= report["bytes received"] <= 68_000_000

    repair_file(b"", 20_000_000, 20_000_000)

    # Nothing listens.
    Path("copy").write_bytes(b"")
    relay, started = Relay(is_listening=False), time.monotonic()
    first = relay.start_repair("--retries", "3")
    time.sleep(2)
    expect_error(relay.start_repair("--retries", "3"))
    expect_error(first, waits=[1, 2, 4], words="refused")
    assert 7 <= time.monotonic() - started < 12

    # It begins to listen during the second wait.
    first = relay.start_repair("--retries", "3")
    expect_waits([os.read(first.stderr.fileno(), 1000).decode().strip() for _ in range(2)], [1, 2])
    relay.listen()
    expect_repair(relay, first, [])
    assert Path("copy").read_bytes() == master

    damaged = bytearray(master)
    damaged[5_000_000] ^= 1
    assert repair_file(damaged, "garble")["blocks replaced"] >= 1

    Path("copy").write_bytes(master + b"x")
    relay = Relay()
    expect_error(relay.start_repair("--retries", "5"), words="--shrink")
    for count in ["101", "-1", "x"]:
        expect_error(relay.start_repair("--retries", count), exit_code=2)
    assert relay.connections == 1

library = {f"f{n:02}": rng.randbytes(8192) for n in range(100)}
os.mkdir("library")
os.mkdir("folder")
for name, contents in library.items():
    Path("library", name).write_bytes(contents)
with serving("library"):
    relay = Relay(400_000)
    report = expect_repair(relay, relay.start_repair("--retries", "1", copy=("--folder", "folder")), [1])
    assert {path.name: path.read_bytes() for path in Path("folder").iterdir()} == library
    assert report["blocks replaced"] == 200
    assert (report["files repaired"], report["files added"], report["extra files"]) == (0, 100, 0)
