"""Starts the built programs and checks what they print. Each may have 1,024 files open."""
import contextlib
import os
import random
import resource
import subprocess
from pathlib import Path

BLOCK = 4096
PORT = int(os.environ["PORT"])
rng = random.Random(1)

# The programs inherit this.
resource.setrlimit(resource.RLIMIT_NOFILE, (1024, 1024))


def write_files(top, files):
    for folder in {os.path.dirname(name) for name in files}:
        os.makedirs(f"{top}/{folder}", exist_ok=True)
    for name, contents in files.items():
        with open(f"{top}/{name}", "wb") as file:
            file.write(contents)


def read_files(top):
    files = {}
    for folder, _, names in os.walk(top):
        for name in names:
            with open(f"{folder}/{name}", "rb") as file:
                files[f"{folder}/{name}"[len(top) + 1 :]] = file.read()
    return files


def spoil(path):
    contents = bytearray(Path(path).read_bytes())
    contents[rng.randrange(len(contents))] ^= 1
    Path(path).write_bytes(contents)


def start_server(master, stderr=subprocess.PIPE):
    command = [os.environ["PROGRAM"], "--listen", f"127.0.0.1:{PORT}", "--master", master]
    return subprocess.Popen(command, stdout=subprocess.PIPE, stderr=stderr, text=True)


@contextlib.contextmanager
def serving(master, keeps_log=False):
    """With `keeps_log`, `stop_server` returns the log. Otherwise that goes to standard error."""
    server = start_server(master, subprocess.PIPE if keeps_log else None)
    try:
        assert server.stdout.readline().startswith("listening on")
        yield server
    finally:
        server.kill()
        server.wait()


def stop_server(server):
    server.terminate()
    log = output_of(server, timeout=10)[1]
    assert server.returncode == 0, log
    return log


def start_repair(*arguments, port=PORT):
    command = [os.environ["BIN"] + "/repair", "--server", f"127.0.0.1:{port}", *arguments]
    return subprocess.Popen(command, stdout=subprocess.PIPE, stderr=subprocess.PIPE, text=True)


def output_of(process, timeout=120):
    try:
        return process.communicate(timeout=timeout)
    finally:
        process.kill()


def expect_waits(lines, waits):
    assert len(lines) == len(waits), lines
    assert all(line.endswith(f"trying again in {wait} s") for line, wait in zip(lines, waits)), lines


def expect_error(process, *words, waits=(), exit_code=1):
    stdout, stderr = output_of(process)
    assert (process.returncode, stdout) == (exit_code, ""), (stdout, stderr)
    assert all(word in stderr for word in words) and stderr.count("trying again") == len(waits), stderr
    if exit_code == 1:
        # A build for tests follows the error with an indented trace.
        *lines, error = [line for line in stderr.splitlines() if not line.startswith("  ")]
        assert error.startswith("error: "), stderr
        expect_waits(lines, waits)


def expect_success(process, waits=(), timeout=120):
    """Returns the report's figures by their names, and its first line as "verdict"."""
    stdout, stderr = output_of(process, timeout)
    assert process.returncode == 0, stderr
    expect_waits(stderr.splitlines(), waits)
    verdict, *lines = stdout.splitlines()
    report = {"verdict": verdict, **{key: int(value) for key, value in (line.split(": ") for line in lines)}}
    print(report)
    return report


def repair_folder(*flags, files, most_rounds, under_bytes):
    """`files` has how many of copy/ should be repaired, added and extra. Returns the blocks replaced."""
    report = expect_success(start_repair("--folder", "copy", *flags), timeout=300)
    assert ("already good" in report["verdict"]) == (files[:2] == (0, 0))
    assert (report["files repaired"], report["files added"], report["extra files"]) == files
    assert report["rounds of questions"] <= most_rounds
    assert report["bytes sent"] + report["bytes received"] < under_bytes
    return report["blocks replaced"]
