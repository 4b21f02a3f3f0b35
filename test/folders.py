#!/usr/bin/env python3
"""Runs the built programs on a folder of 20,000 files of 8 KiB.

Bad sectors and denied access are in src/scenes/.
"""
import os
import shutil

from helpers import expect_error, read_files, repair_folder, rng, serving, spoil, start_repair, write_files
from relay import Relay

library = {f"s{n // 100:03}/f{n:05}.bin": rng.randbytes(8192) for n in range(20_000)}
write_files("master", library)
with serving("master"):
    os.mkdir("copy")
    expect_error(Relay(80_000_000).start_repair("--folder", "copy"), "ended early")
    missing = len(library) - len(read_files("copy"))
    repair_folder(files=(0, missing, 0), most_rounds=4, under_bytes=90_000_000)
    assert read_files("copy") == library

    repair_folder(files=(0, 0, 0), most_rounds=0, under_bytes=200)
    expect_error(start_repair("--file", "copy/s000/f00000.bin"), "the server has a folder")

    # The server's groups are random. About one search in 3,000 sends the four good blocks that it
    # would take to go over this limit.
    for n in range(0, 20_000, 1000):
        spoil(f"copy/s{n // 100:03}/f{n:05}.bin")
    repair_folder(files=(20, 0, 0), most_rounds=6, under_bytes=100_000)
    assert read_files("copy") == library

    os.remove("copy/s050/f05000.bin")
    os.truncate("copy/s100/f10000.bin", 5000)
    spoil("copy/s150/f15000.bin")
    write_files("copy", {"notes.txt": b"mine"})
    repair_folder(files=(2, 1, 1), most_rounds=10, under_bytes=60_000)
    repair_folder("--shrink", files=(0, 0, 1), most_rounds=4, under_bytes=30_000)
    assert read_files("copy") == {**library, "notes.txt": b"mine"}

    os.remove("copy/notes.txt")
    os.remove("copy/s000/f00000.bin")
    os.truncate("copy/s000/f00001.bin", 8193)
    os.truncate("copy/s199/f19999.bin", 8193)
    expect_error(start_repair("--folder", "copy"), "s000/f00001.bin", "8193", "8192", "--shrink")
    assert not os.path.exists("copy/s000/f00000.bin")
    repair_folder("--shrink", files=(2, 1, 0), most_rounds=4, under_bytes=30_000)
    assert read_files("copy") == library

    shutil.rmtree("copy/s007")
    os.mkdir("outside")
    os.symlink("../outside", "copy/s007")
    spoil("copy/s000/f00000.bin")
    before = read_files("copy")
    expect_error(start_repair("--folder", "copy"), "s007")
    expect_error(start_repair("--folder", "copy", "--shrink"), "s007")
    assert read_files("copy") == before and not os.listdir("outside")
