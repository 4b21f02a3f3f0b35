#!/usr/bin/env python3
"""Runs the built programs on real hard links, on a master that grows, and on one with no files."""
import os
import socket
import subprocess
from pathlib import Path

from folder_helpers import PORT, expect_error, read_files, rng, run, write_files


def start_server(master):
    command = [os.environ["PROGRAM"], "--listen", f"127.0.0.1:{PORT}", "--master", master]
    return subprocess.Popen(command, stdout=subprocess.PIPE, stderr=subprocess.PIPE, text=True)


def log_of_serving(master, scene):
    server = start_server(master)
    try:
        assert server.stdout.readline().startswith("listening on")
        scene()
    finally:
        server.terminate()
    return server.communicate(timeout=30)[1]


def check_links():
    for top, mine, flags in [("other", rng.randbytes(9000), ()), ("longer", books["a"] + b"more", ("--shrink",))]:
        write_files(top, {**books, "a": mine})
        os.link(f"{top}/a", f"{top}/mine")
        os.link(f"{top}/a", f"outside-{top}")
        result = run("--retries", "3", *flags, copy=("--folder", top))
        expect_error(result, '"a" is a hard link')
        assert "trying again" not in result.stderr and Path(f"outside-{top}").read_bytes() == mine
        assert read_files(top) == {**books, "a": mine, "mine": mine}

        os.remove(f"{top}/a")
        write_files(top, {"a": mine})
        assert run(*flags, copy=("--folder", top)).returncode == 0
        assert read_files(top) == {**books, "mine": mine}


books = {"a": rng.randbytes(9000), "b": rng.randbytes(9000)}
write_files("books", books)
log_of_serving("books", check_links)


def check_growth():
    Path("grows/book").write_bytes(whole)
    expect_error(run("--shrink", copy=copy), "the server's own file has changed")
    assert read_files("whole") == {"book": whole}


whole = rng.randbytes(50_000)
write_files("whole", {"book": whole})
for master, copy in [("grows/book", ("--file", "whole/book")), ("grows", ("--folder", "whole"))]:
    for size in [20_480, 20_000, 0]:
        write_files("grows", {"book": whole[:size]})
        assert '"grows/book" has changed' in log_of_serving(master, check_growth)

os.makedirs("odd/d")
os.symlink("../../books/a", "odd/d/link")
os.mkfifo("odd/pipe")
with socket.socket(socket.AF_UNIX) as end:
    end.bind("odd/socket")
server = start_server("odd")
try:
    stdout, stderr = server.communicate(timeout=30)
finally:
    server.kill()
assert (server.returncode, stdout) == (1, "") and "no files" in stderr, stderr

write_files("odd", {"a": b""})
[line] = [line for line in log_of_serving("odd", lambda: None).splitlines() if "left out" in line]
assert "left out 3 " in line and "d/link" in line, line
