#!/usr/bin/env python3
"""Runs the built programs on real hard links, on a master that grows, and on one with no files."""
import os
import socket
from pathlib import Path

from helpers import (
    expect_error, expect_success, read_files, rng, serving, start_repair, start_server, stop_server, write_files,
)

books = {"a": rng.randbytes(9000), "b": rng.randbytes(9000)}
write_files("books", books)
with serving("books"):
    for top, mine, flags in [("other", rng.randbytes(9000), ()), ("longer", books["a"] + b"more", ("--shrink",))]:
        write_files(top, {**books, "a": mine})
        os.link(f"{top}/a", f"{top}/mine")
        os.link(f"{top}/a", f"outside-{top}")
        expect_error(start_repair("--folder", top, "--retries", "3", *flags), '"a" is a hard link')
        assert Path(f"outside-{top}").read_bytes() == mine
        assert read_files(top) == {**books, "a": mine, "mine": mine}

        os.remove(f"{top}/a")
        write_files(top, {"a": mine})
        expect_success(start_repair("--folder", top, *flags))
        assert read_files(top) == {**books, "mine": mine}

whole = rng.randbytes(50_000)
write_files("whole", {"book": whole})
for master, copy in [("grows/book", ("--file", "whole/book")), ("grows", ("--folder", "whole"))]:
    for size in [20_480, 20_000, 0]:
        write_files("grows", {"book": whole[:size]})
        with serving(master, keeps_log=True) as server:
            Path("grows/book").write_bytes(whole)
            expect_error(start_repair(*copy, "--shrink"), "the server's own file has changed")
            assert read_files("whole") == {"book": whole}
            assert '"grows/book" has changed' in stop_server(server)

os.makedirs("odd/d")
os.symlink("../../books/a", "odd/d/link")
os.mkfifo("odd/pipe")
with socket.socket(socket.AF_UNIX) as end:
    end.bind("odd/socket")
expect_error(start_server("odd"), "no files")

write_files("odd", {"a": b""})
with serving("odd", keeps_log=True) as server:
    [line] = [line for line in stop_server(server).splitlines() if "left out" in line]
assert "left out 3 " in line and "d/link" in line, line
