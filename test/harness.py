"""Starts the built server and talks to it, for the scripts in this folder."""
import contextlib
import json
import os
import socket
import subprocess
import threading


class Caller:
    def __init__(self):
        self.socket = socket.create_connection(("127.0.0.1", int(os.environ["PORT"])), timeout=300)
        self.replies = self.socket.makefile()

    def read(self):
        return self.replies.readline().rstrip("\n")

    def ask_all(self, lines):
        data = "".join(line + "\n" for line in lines).encode()
        sender = threading.Thread(target=self.socket.sendall, args=(data,), daemon=True)
        sender.start()
        replies = [self.read() for _ in lines]
        sender.join()
        return replies

    def ask(self, line):
        return self.ask_all([line])[0]


@contextlib.contextmanager
def server(layout):
    with open("layout.json", "w") as file:
        json.dump(layout, file)
    address = f"127.0.0.1:{os.environ['PORT']}"
    command = [os.environ["PROGRAM"], "--listen", address, "--layout", "layout.json"]
    with subprocess.Popen(command, stdout=subprocess.PIPE) as process:
        try:
            assert process.stdout.readline().startswith(b"listening")
            yield Caller()
        finally:
            process.terminate()
    assert process.returncode == 0
