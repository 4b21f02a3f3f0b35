"""What folders.py and many_files.py share. Each program may have 1,024 files open."""
import contextlib
import os
import random
import resource
import subprocess
from pathlib import Path

PORT = int(os.environ["PORT"])
rng = random.Random(1)

# The programs inherit this.
resource.setrlimit(resource.RLIMIT_NOFILE, (1024, 1024))


def write_files(top, files):
    for folder in {os.path.dirname(name) for name in files}:
        os.makedirs(f"{top}/{folder}", exist_ok=True)
    for name, contents in files.items():
        with open(f"{top}/{name}", "wb") as file:
            file.write(contents)


def read_files(top):
    files = {}
    for folder, _, names in os.walk(top):
        for name in names:
            with open(f"{folder}/{name}", "rb") as file:
                files[f"{folder}/{name}"[len(top) + 1 :]] = file.read()
    return files


def spoil(name):
    contents = bytearray(Path("copy", name).read_bytes())
    contents[rng.randrange(len(contents))] ^= 1
    Path("copy", name).write_bytes(contents)


@contextlib.contextmanager
def serving(files):
    write_files("master", files)
    command = [os.environ["PROGRAM"], "--listen", f"127.0.0.1:{PORT}", "--master", "master"]
    server = subprocess.Popen(command, stdout=subprocess.PIPE)
    try:
        assert server.stdout.readline().startswith(b"listening on")
        yield
    finally:
        server.kill()
        server.wait()


def run(*flags, copy=("--folder", "copy"), port=PORT):
    command = [os.environ["BIN"] + "/repair", "--server", f"127.0.0.1:{port}", *copy, *flags]
    return subprocess.run(command, capture_output=True, text=True, timeout=300)


def repair(*flags, files, most_rounds, under_bytes):
    """`files` has how many should be repaired, added and extra. Returns the blocks replaced."""
    result = run(*flags)
    assert (result.returncode, result.stderr) == (0, ""), result
    verdict, *lines = result.stdout.splitlines()
    report = {key: int(value) for key, value in (line.split(": ") for line in lines)}
    print(report)
    assert ("already good" in verdict) == (files[:2] == (0, 0))
    assert (report["files repaired"], report["files added"], report["extra files"]) == files
    assert report["rounds of questions"] <= most_rounds
    assert report["bytes sent"] + report["bytes received"] < under_bytes
    return report["blocks replaced"]


def expect_error(result, *words):
    assert (result.returncode, result.stdout) == (1, ""), result
    assert all(word in result.stderr for word in words), result
