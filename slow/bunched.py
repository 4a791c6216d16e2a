#!/usr/bin/env python3
"""Times an entry against 1,000 bunched plates of 40 tips, which has to take under a second.

Filling the challenges takes some minutes, so the gate doesn't run this. After `stet build`:

    slow/bunched.py tmp/main
"""
import pathlib
import random
import socket
import sys
import time

sys.path.insert(0, str(pathlib.Path(__file__).resolve().parent.parent / "test"))
from server import running

MIDDLE = 30_000  # A bunch here is near itself whichever way the sheet is turned.
PLATE_COUNT = 1_000
FIGURE = {"sticks": [{"name": f"Leg {i}", "length": 1} for i in range(40)]}


def free_port():
    with socket.create_server(("127.0.0.1", 0)) as unused:
        return unused.getsockname()[1]


def scattered():
    """Each tip is near some of another plate's tips, and too far from the rest."""
    spots = random.sample(range(3_000**2), 40)
    return [(spot % 3_000 - 1_500, spot // 3_000 - 1_500) for spot in spots]


def with_last_tip_at(across):
    """Against a tighter bunch, only the very last tip is left with no partner."""
    return [(i % 7, i // 7) for i in range(39)] + [(across, 0)]


def check(server, title, arrangements):
    id = server.call("challenges/post", design={"title": title, "notes": "", "figure": FIGURE})
    slowest = 0
    for spots in arrangements:
        positions = [{"x": MIDDLE + x, "y": MIDDLE + y} for x, y in spots]
        start = time.monotonic()
        server.call("plates/enter", id=id, seen=FIGURE, entry={"positions": positions})
        slowest = max(slowest, time.monotonic() - start)
    print(f"{title}: the slowest entry took {slowest:.2f} s", flush=True)
    assert slowest < 1


def main(server):
    random.seed(1)
    check(server, "Scattered", [scattered() for _ in range(PLATE_COUNT + 1)])
    closing_in = [with_last_tip_at(1_190 - i) for i in range(PLATE_COUNT)]
    check(server, "Each closer than the last", closing_in + [with_last_tip_at(10)])


with running(sys.argv[1], free_port()) as server:
    main(server)
