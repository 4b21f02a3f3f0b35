#!/usr/bin/env python3
"""Repairs copies through a tunnel that carries 8 kbit/s, with each kind of message held up in it.

Usage: slow/links.py SERVER SCHOOL, as in slow/links.py out/main out/repair. It takes a quarter of
an hour, and 2 GB of temporary files.
"""
import contextlib
import os
import queue
import random
import socket
import subprocess
import sys
import tempfile
import threading
import time
from concurrent.futures import ThreadPoolExecutor

BLOCK = 4096
SERVER, SCHOOL = sys.argv[1:]


def start(function, *args):
    threading.Thread(target=function, args=args, daemon=True).start()


def carry(source, sink, window, rate, slow_bytes):
    """Holds up to `window` KB in transit. To save time, only the first `slow_bytes` go slowly."""
    in_transit = queue.Queue(window)

    def take():
        with contextlib.suppress(ConnectionError):
            while piece := source.recv(1000):
                in_transit.put(piece)
        in_transit.put(None)

    start(take)
    with contextlib.suppress(OSError):
        while piece := in_transit.get():
            if slow_bytes > 0:
                time.sleep(len(piece) / rate)
            slow_bytes -= len(piece)
            sink.sendall(piece)
        sink.shutdown(socket.SHUT_WR)


def tunnel(listener, port, window, rate, slow_up, slow_down):
    near, far = listener.accept()[0], socket.socket()
    far.setsockopt(socket.SOL_SOCKET, socket.SO_RCVBUF, 200_000)
    far.connect(("127.0.0.1", port))
    start(carry, near, far, window, rate, slow_up)
    carry(far, near, window, rate, slow_down)


def repair(name, blocks, damaged, *link):
    with tempfile.TemporaryDirectory() as folder, socket.create_server(("127.0.0.1", 0)) as listener:
        with open(f"{folder}/master", "wb") as master, open(f"{folder}/copy", "wb") as copy:
            master.truncate(blocks * BLOCK)
            copy.truncate(blocks * BLOCK)
            for block in random.Random(1).sample(range(blocks), damaged):
                os.pwrite(copy.fileno(), b"bad", block * BLOCK)

        command = [SERVER, "--listen", "127.0.0.1:0", "--master", master.name]
        server = subprocess.Popen(command, stdout=subprocess.PIPE)
        try:
            start(tunnel, listener, int(server.stdout.readline().rsplit(b":", 1)[1]), *link)
            command = [SCHOOL, "--server", f"127.0.0.1:{listener.getsockname()[1]}", "--file", copy.name]
            school = subprocess.run(command, capture_output=True, text=True, timeout=1800)
        finally:
            server.kill()

    print(f"{name}:", school.stderr.strip() or school.stdout.splitlines()[0], flush=True)
    return school.returncode == 0


# A window of 2000 KB is about that of ssh.
cases = [
    # name, blocks, damaged, window, bytes a second, slow bytes up, slow bytes down
    ("blocks", 10_000, 2000, 1, 1000, 0, 600_000),
    ("the last blocks, which stall after the server has finished", 130, 130, 1, 5, 0, 2000),
    ("a long question", 3_000_000, 150_000, 2000, 1000, 0, 600_000),
    ("a long answer", 260_000, 150_000, 2000, 1000, 850_000, 0),
]
with ThreadPoolExecutor(len(cases)) as pool:
    assert all(list(pool.map(lambda case: repair(*case), cases)))
