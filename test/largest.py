#!/usr/bin/env python3
"""Fills the built server to its quotas, loads the longest route, and kills and restarts it."""
import time
from concurrent.futures import ThreadPoolExecutor

from harness import Reader, start_server

BOOKS = [f"book-{n:059}" for n in range(10_000)]
VILLAGES = [f"village-{n:056}" for n in range(1_000)]
ROUTE = VILLAGES[:32]
EVEN_PIECES = ",".join(str(n) for n in range(0, 1_000, 2))


def add_books(stop):
    reader = Reader()
    for title in BOOKS[stop :: len(ROUTE)]:
        reader.ask(f"BOOK {title} 1000000 1000")


def add_requests(stop):
    """The village wants 1,000 books, and has every other piece, which makes the longest lists."""
    reader = Reader()
    titles = BOOKS[stop % 10 :: 10]
    for title in titles:
        reader.ask(f"WANT {ROUTE[stop]} {title}")
    for at in range(0, len(titles), 32):
        holdings = " ".join(f"{title}:{EVEN_PIECES}" for title in titles[at : at + 32])
        reader.ask(f"RECEIPT {ROUTE[stop]} 0 1 {holdings}")


def add_dates(stop):
    """Ten of these make 10,000 dated requests, each for a book of its own."""
    reader = Reader()
    for at, title in enumerate(BOOKS[stop::10]):
        reader.ask(f"DUE {ROUTE[stop]} {title} 2027-03-{1 + at % 25:02}")


def check_dates(reader):
    with ThreadPoolExecutor(10) as pool:
        list(pool.map(add_dates, range(10)))

    # At the quota a date can still be changed, and CANCEL or none makes room for another.
    dated, undated = f"{ROUTE[0]} {BOOKS[0]}", f"{ROUTE[10]} {BOOKS[0]}"
    assert reader.send(f"DUE {undated} 2027-03-01")[:2] == ["ERR", "quota"]
    for request in [
        f"DUE {undated} none",
        f"DUE {dated} 2099-12-31",
        f"CANCEL {dated}",
        f"DUE {undated} 2027-03-01",
        f"DUE {undated} none",
        f"WANT {dated}",
        f"DUE {dated} 2027-03-01",
    ]:
        reader.ask(request)

    # No piece is awaited by now, and the card has room for just the first five days' books.
    for stop in range(10):
        titles = BOOKS[stop::10]
        for at in range(0, len(titles), 25):
            holdings = " ".join(f"{title}:{EVEN_PIECES}" for title in titles[at : at + 25])
            reader.ask(f"RECEIPT {ROUTE[stop]} 102 2 {holdings}")
    lines = reader.ask(f"LOAD 103 1000000000 {' '.join(ROUTE)}")
    shorts = [line.split() for line in lines if line.startswith("SHORT ")]
    assert len(shorts) == 8_000, len(shorts)
    assert all(words[3] > "2027-03-05" and words[4] == "500000" for words in shorts)
    dues = reader.ask("DUES")
    assert [line.split()[4] for line in dues] == ["0"] * 2_000 + ["500000"] * 8_000


def check_far(reader):
    """With every village far, equal requests go by the route's order once the dates are served."""
    for village in VILLAGES:
        reader.ask(f"FAR {village} yes")
    assert reader.ask(f"STATUS {ROUTE[0]}")[1_000:] == ["FAR"]

    # The first ten stops' dates cover every book, so two of those stops give theirs up.
    for stop in (1, 9):
        for title in BOOKS[stop::10]:
            reader.ask(f"DUE {ROUTE[stop]} {title} none")
    route = [ROUTE[9]] + ROUTE[:9] + ROUTE[10:]
    for stop, village in enumerate(ROUTE):
        titles = BOOKS[stop % 10 :: 10]
        for at in range(0, len(titles), 500):
            holdings = " ".join(f"{title}:0-499" for title in titles[at : at + 500])
            reader.ask(f"RECEIPT {village} 103 3 {holdings}")

    # Stop 1's books are left behind, though more villages want them than stop 9's.
    lines = reader.ask(f"LOAD 104 4500000000 {' '.join(route)}")
    carried = {line.split()[1] for line in lines if line.startswith("CARRY ")}
    assert carried == set(BOOKS) - set(BOOKS[1::10]), len(carried)


def seconds_to_plan_nothing(reader):
    """These villages have no requests and no visits. Taking the best of five leaves out noise."""
    times = []
    for _ in range(5):
        start = time.monotonic()
        assert reader.ask(f"PLAN 1 {' '.join(VILLAGES[-32:])}") == ["CARD 0 of 1"]
        times.append(time.monotonic() - start)
    return min(times)


server = start_server()
try:
    reader = Reader()
    for village in VILLAGES:
        reader.ask(f"VILLAGE {village}")
    with ThreadPoolExecutor(len(ROUTE)) as pool:
        list(pool.map(add_books, range(len(ROUTE))))
        list(pool.map(add_requests, range(len(ROUTE))))
    for request in ["BOOK one-more 1 1", "VILLAGE one-more", f"WANT {ROUTE[0]} {BOOKS[1]}"]:
        assert reader.send(request)[:2] == ["ERR", "quota"], request

    with_no_trips = seconds_to_plan_nothing(reader)

    # This card has room for the rest of 2,000 books, and just that many are wanted at four stops.
    stops = " ".join(ROUTE)
    small = reader.ask(f"LOAD 1 1000000000 {stops}")
    assert small[0] == "CARD 1000000000 of 1000000000", small[0]
    assert sum(line.endswith(" finishes") for line in small) == 8_000

    large = reader.ask(f"LOAD 2 {1 << 44} {stops}")
    assert large[0] == f"CARD 5000000000 of {1 << 44}", large[0]
    assert sum(line.endswith(" finishes") for line in large) == 32_000
    status = reader.ask(f"STATUS {ROUTE[0]}")

    server.kill()
    server.wait()
    server = start_server()
    reader = Reader()
    assert reader.ask("TRIP 1") == small
    assert reader.ask("TRIP 2") == large
    assert reader.ask(f"STATUS {ROUTE[0]}") == status

    # The two largest trips stop being kept, and other villages' lists don't slow a plan down.
    for trip in range(3, 103):
        reader.ask(f"LOAD {trip} 1 {ROUTE[trip % 32]}")
    assert reader.send("TRIP 2")[:2] == ["ERR", "unknown_trip"]
    with_100_trips = seconds_to_plan_nothing(reader)
    assert with_100_trips < with_no_trips + 0.02, (with_no_trips, with_100_trips)

    check_dates(reader)
    check_far(reader)

    server.terminate()
    assert server.wait(30) == 0
finally:
    server.kill()
