"""Starts the built server and talks to it, for the scripts in this folder."""
import os
import socket
import subprocess

PORT = int(os.environ["PORT"])
TOKEN = os.urandom(16).hex()


def start_server():
    process = subprocess.Popen(
        [os.environ["PROGRAM"], "--listen", f"127.0.0.1:{PORT}"],
        env={**os.environ, "TOKENS": f"reader:{TOKEN}"},
        stdout=subprocess.PIPE,
    )
    process.stdout.readline()
    return process


class Reader:
    def __init__(self):
        self.socket = socket.create_connection(("127.0.0.1", PORT), timeout=120)
        self.lines = self.socket.makefile("r")
        self.ask(f"HELLO {TOKEN}")

    def send(self, request):
        self.socket.sendall(f"{request}\n".encode())
        return self.lines.readline().split()

    def ask(self, request):
        head = self.send(request)
        assert head[0] == "OK", (request[:80], head)
        return [self.lines.readline().rstrip() for _ in range(int(head[1]))]

    def want_everything(self, villages, titles):
        """Adds the villages, and books of 1,000 pieces that they all want."""
        for title in titles:
            self.ask(f"BOOK {title} 1000000 1000")
        for village in villages:
            self.ask(f"VILLAGE {village}")
            for title in titles:
                self.ask(f"WANT {village} {title}")
