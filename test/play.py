#!/usr/bin/env python3
"""Plays against the built server, over real sockets and by the real clock."""
import os
import socket
import subprocess

PORT = int(os.environ["PORT"])


def start_server():
    server = subprocess.Popen(
        [os.environ["PROGRAM"], "--listen", f"127.0.0.1:{PORT}"], stdout=subprocess.PIPE
    )
    assert server.stdout.readline().startswith(b"listening on")
    return server


class Player:
    def __init__(self, name):
        self.name = name
        self.socket = socket.create_connection(("127.0.0.1", PORT), timeout=60)
        self.lines = self.socket.makefile(encoding="utf-8")
        self.send(name)
        self.wait_for(f"Hello, {name}.")

    def send(self, line):
        self.socket.sendall(line.encode() + b"\n")

    def wait_for(self, *texts):
        """Returns the next line that has one of the texts."""
        for line in self.lines:
            if any(text in line for text in texts):
                return line
        raise AssertionError(f"{self.name} was never told {texts}")


server = start_server()
try:
    players = [Player(f"p{i}") for i in range(100)]
    server.terminate()
    assert server.wait(10) == 0
finally:
    server.kill()
