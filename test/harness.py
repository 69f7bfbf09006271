"""Starts the built server and talks to it, for the scripts in this folder."""
import os
import socket
import subprocess
from concurrent.futures import ThreadPoolExecutor

PORT = int(os.environ["PORT"])
TOKEN = os.urandom(16).hex()
READERS = 64


def start_server():
    process = subprocess.Popen(
        [os.environ["PROGRAM"], "--listen", f"127.0.0.1:{PORT}"],
        env={**os.environ, "TOKENS": f"reader:{TOKEN}"},
        stdout=subprocess.PIPE,
    )
    process.stdout.readline()
    return process


class Reader:
    def __init__(self):
        self.socket = socket.create_connection(("127.0.0.1", PORT), timeout=120)
        self.lines = self.socket.makefile("r")
        self.ask(f"HELLO {TOKEN}")

    def send(self, request):
        self.socket.sendall(f"{request}\n".encode())
        return self.lines.readline().split()

    def ask(self, request):
        head = self.send(request)
        assert head[0] == "OK", (request[:80], head)
        return [self.lines.readline().rstrip() for _ in range(int(head[1]))]


def ask_all(requests):
    """Sends the requests in no set order. Readers that call at once share each disk write."""

    def ask_share(start):
        reader = Reader()
        for request in requests[start::READERS]:
            reader.ask(request)

    with ThreadPoolExecutor(READERS) as pool:
        list(pool.map(ask_share, range(READERS)))


def want_everything(villages, titles):
    """Adds the villages, and books of 1,000 pieces that they all want."""
    ask_all([f"VILLAGE {village}" for village in villages])
    ask_all([f"BOOK {title} 1000000 1000" for title in titles])
    ask_all([f"WANT {village} {title}" for title in titles for village in villages])
