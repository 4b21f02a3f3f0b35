#!/usr/bin/env python3
"""Runs the built programs on a folder of 200,000 tiny files."""
import os

from helpers import read_files, repair_folder, rng, serving, spoil, write_files

library = {f"{n // 100}/{n}": rng.randbytes(10) for n in range(200_000)}
library[os.fsdecode(b"not UTF-8: \xff")] = b"x"
write_files("master", library)
with serving("master"):
    os.mkdir("copy")
    assert repair_folder(files=(0, len(library), 0), most_rounds=1, under_bytes=8_000_000) == len(library)

    # The names alone would be over 2,000,000 bytes, and so would the files.
    os.remove("copy/7/700")
    spoil("copy/8/800")
    repair_folder(files=(1, 1, 0), most_rounds=10, under_bytes=40_000)
    assert read_files("copy") == library
