#!/usr/bin/env python3
"""Stalls a download after the server has handed over its last block, which a scene can't show.

The system takes minutes to give up on what a closed socket still holds, as in the second case of
slow/links.py. A stray byte has it give up at once, so a short stall shows if the socket is open.
"""
import socket
import time

from helpers import BLOCK, PORT, serving
from protocol import MAGIC, frame, summary, with_crc

# This fits in the server's socket, but not in the school's.
master = bytes(8 * BLOCK)
with open("master", "wb") as file:
    file.write(master)

with serving("master"):
    with socket.socket() as link:
        link.setsockopt(socket.SOL_SOCKET, socket.SO_RCVBUF, 2048)
        link.settimeout(60)
        link.connect(("127.0.0.1", PORT))
        link.sendall(with_crc(MAGIC + summary(b"") + b"\0"))

        time.sleep(10)  # By default, the listener waits for 8 seconds at most.
        link.sendall(b"\0")
        received = link.makefile("rb").read()
        assert received.endswith(frame(b"F", summary(master)))
