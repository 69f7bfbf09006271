#!/usr/bin/env python3
"""LOAD goes on working as 40 large trips are dropped, each of which sent different pieces."""
from harness import Reader, ask_all, start_server, want_everything

BOOKS = [f"b{n}" for n in range(1_000)]
ROUTE = [f"v{n}" for n in range(32)]

server = start_server()
try:
    reader = Reader()
    want_everything(ROUTE, BOOKS)
    for trip in range(1, 41):
        reader.ask(f"LOAD {trip} 1000000000 {' '.join(ROUTE)}")
        holdings = " ".join(f"{title}:0-{949 + trip}" for title in BOOKS)
        ask_all([f"RECEIPT {village} {trip} {trip} {holdings}" for village in ROUTE])

    for trip in range(41, 146):
        assert reader.ask(f"LOAD {trip} 1000 v0")[0] == "CARD 1000 of 1000", trip
finally:
    server.kill()
