#!/usr/bin/env python3
"""One LOAD rewrites 64,000 requests' unanswered pieces, which is past the store's usual limit."""
from harness import Reader, ask_all, start_server, want_everything

BOOKS = [f"book-{n:059}" for n in range(2_000)]
ROUTE = [f"village-{n:056}" for n in range(32)]
LATE_TRIP = 0b111_1111_1110  # Each 1 in a trip's number takes room in every request that it served.


def send_unfinished(reader, trip, titles):
    """The card has all but the last piece of every book, since one far village lacks just those."""
    want_everything(ROUTE, titles)
    ask_all([f"FAR {ROUTE[0]} yes"] + [f"RECEIPT {ROUTE[0]} 0 1 {title}:999" for title in titles])
    lines = reader.ask(f"LOAD {trip} 999000000 {' '.join(ROUTE)}")
    assert sum(line.endswith(" 0-998 unfinished") for line in lines) == 31_000


server = start_server()
try:
    reader = Reader()
    reader.ask("VILLAGE elsewhere")
    for trip in range(1, LATE_TRIP):
        reader.ask(f"LOAD {trip} 1 elsewhere")

    send_unfinished(reader, LATE_TRIP, BOOKS[:1_000])
    ask_all([f"CANCEL {village} {title}" for title in BOOKS[:1_000] for village in ROUTE])
    send_unfinished(reader, LATE_TRIP + 1, BOOKS[1_000:])
    for trip in range(LATE_TRIP + 2, LATE_TRIP + 102):
        reader.ask(f"LOAD {trip} 1 elsewhere")

    server.kill()
    server.wait()
    server = start_server()
    reader = Reader()

    # The other pieces are still known to be overdue.
    lines = reader.ask(f"LOAD {LATE_TRIP + 102} 999000 {ROUTE[1]}")
    assert [line.split()[2] for line in lines if line.startswith("CARRY ")] == ["999"] * 999
finally:
    server.kill()
