"""A relay between a school and the server, which cuts or garbles connections."""
import contextlib
import socket
import threading

from helpers import PORT, expect_success, start_repair


def start(function, *args):
    threading.Thread(target=function, args=args, daemon=True).start()


class Relay:
    """Each of `faults` is for one connection, and is either "garble" or the bytes to cut it after."""

    def __init__(self, *faults, is_listening=True):
        self.faults, self.connections, self.passed = list(faults), 0, 0
        self.blocks = []  # The numbers of those that were passed in whole messages.
        self.before_connection = {}  # What to do before the connection with this number, from 0.
        self.listener = socket.socket()
        self.listener.bind(("127.0.0.1", 0))
        if is_listening:
            self.listen()

    def listen(self):
        self.listener.listen()
        start(self.serve)

    def serve(self):
        while True:
            near = self.listener.accept()[0]
            self.before_connection.get(self.connections, lambda: None)()
            with near, socket.create_connection(("127.0.0.1", PORT)) as far:
                self.connections += 1
                start(self.carry_up, near, far)
                self.carry_down(far.makefile("rb"), near, self.faults.pop(0) if self.faults else None)
                for end, how in [(near, socket.SHUT_WR), (far, socket.SHUT_RDWR)]:
                    with contextlib.suppress(OSError):  # That end may have gone already.
                        end.shutdown(how)

    def carry_up(self, near, far):
        with contextlib.suppress(OSError):
            while piece := near.recv(1 << 16):
                far.sendall(piece)

    def carry_down(self, stream, near, fault):
        left = fault if isinstance(fault, int) else 1 << 60
        while left > 0 and (header := stream.read(5)):
            message = bytearray(header + stream.read(int.from_bytes(header[1:], "big") + 4))
            if fault == "garble" and header.startswith(b"F"):
                message[-1] ^= 1
            piece = message[:left]
            left -= len(piece)
            self.passed += len(piece)
            if header.startswith(b"B") and piece == message:
                first = int.from_bytes(message[5:9], "big")
                self.blocks += range(first, first + (len(message) - 13 + 4095) // 4096)
            near.sendall(piece)

    def start_repair(self, *arguments):
        return start_repair(*arguments, port=self.listener.getsockname()[1])

    def expect_repair(self, process, waits):
        report = expect_success(process, waits)
        assert report["verdict"].startswith("the copy is repaired") and report["bytes received"] == self.passed
        return report
