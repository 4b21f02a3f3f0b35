#!/usr/bin/env python3
"""Stalls a download after the server has handed over its last block, which a scene can't show.

The system takes minutes to give up on what a closed socket still holds, as in the second case of
slow/links.py. A stray byte has it give up at once, so a short stall shows if the socket is open.
"""
import hashlib
import os
import socket
import struct
import subprocess
import time
import zlib

PORT = int(os.environ["PORT"])


def summary(file):
    return struct.pack(">Q", len(file)) + hashlib.sha256(file).digest()


def with_crc(message):
    return message + struct.pack(">I", zlib.crc32(message))


# This fits in the server's socket, but not in the school's.
master = bytes(8 * 4096)
with open("master", "wb") as file:
    file.write(master)

command = [os.environ["PROGRAM"], "--listen", f"127.0.0.1:{PORT}", "--master", "master"]
server = subprocess.Popen(command, stdout=subprocess.PIPE)
try:
    assert server.stdout.readline().startswith(b"listening on")
    with socket.socket() as link:
        link.setsockopt(socket.SOL_SOCKET, socket.SO_RCVBUF, 2048)
        link.settimeout(60)
        link.connect(("127.0.0.1", PORT))
        link.sendall(with_crc(b"mend/4\n" + summary(b"") + b"\0"))

        time.sleep(10)  # By default, the listener waits for 8 seconds at most.
        link.sendall(b"\0")
        received = link.makefile("rb").read()
        assert received.endswith(with_crc(b"F" + struct.pack(">I", 40) + summary(master)))
finally:
    server.kill()
    server.wait()
