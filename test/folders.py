#!/usr/bin/env python3
"""Runs the built programs on a folder of 20,000 files of 8 KiB.

Bad sectors and denied access are in src/main.tests.
"""
import contextlib
import os
import shutil
import socket
import threading

from folder_helpers import PORT, expect_error, read_files, repair, rng, run, serving, spoil, write_files


def carry(source, sink, limit):
    with contextlib.suppress(OSError):
        while limit > 0 and (piece := source.recv(min(limit, 1 << 16))):
            sink.sendall(piece)
            limit -= len(piece)
        sink.shutdown(socket.SHUT_WR)


def cut_link_after(listener, limit):
    with listener.accept()[0] as near, socket.create_connection(("127.0.0.1", PORT)) as far:
        threading.Thread(target=carry, args=(near, far, limit), daemon=True).start()
        carry(far, near, limit)


library = {f"s{n // 100:03}/f{n:05}.bin": rng.randbytes(8192) for n in range(20_000)}
with serving(library):
    os.mkdir("copy")
    with socket.create_server(("127.0.0.1", 0)) as listener:
        threading.Thread(target=cut_link_after, args=(listener, 80_000_000), daemon=True).start()
        expect_error(run(port=listener.getsockname()[1]), "ended early")
    missing = len(library) - len(read_files("copy"))
    repair(files=(0, missing, 0), most_rounds=4, under_bytes=90_000_000)
    assert read_files("copy") == library

    repair(files=(0, 0, 0), most_rounds=0, under_bytes=200)
    expect_error(run(copy=("--file", "copy/s000/f00000.bin")), "the server has a folder")

    # The server's groups are random. About one search in 3,000 sends the four good blocks that it
    # would take to go over this limit.
    for n in range(0, 20_000, 1000):
        spoil(f"s{n // 100:03}/f{n:05}.bin")
    repair(files=(20, 0, 0), most_rounds=6, under_bytes=100_000)
    assert read_files("copy") == library

    os.remove("copy/s050/f05000.bin")
    os.truncate("copy/s100/f10000.bin", 5000)
    spoil("s150/f15000.bin")
    write_files("copy", {"notes.txt": b"mine"})
    repair(files=(2, 1, 1), most_rounds=10, under_bytes=60_000)
    repair("--shrink", files=(0, 0, 1), most_rounds=4, under_bytes=30_000)
    assert read_files("copy") == {**library, "notes.txt": b"mine"}

    os.remove("copy/notes.txt")
    os.remove("copy/s000/f00000.bin")
    os.truncate("copy/s000/f00001.bin", 8193)
    os.truncate("copy/s199/f19999.bin", 8193)
    expect_error(run(), "s000/f00001.bin", "8193", "8192", "--shrink")
    assert not os.path.exists("copy/s000/f00000.bin")
    repair("--shrink", files=(2, 1, 0), most_rounds=4, under_bytes=30_000)
    assert read_files("copy") == library

    shutil.rmtree("copy/s007")
    os.mkdir("outside")
    os.symlink("../outside", "copy/s007")
    spoil("s000/f00000.bin")
    before = read_files("copy")
    expect_error(run(), "s007")
    expect_error(run("--shrink"), "s007")
    assert read_files("copy") == before and not os.listdir("outside")
