#!/usr/bin/env python3
"""Sends the built server the largest figure, many plates and variations, as raw JSON that no page has checked.

It compares the standings with its own, which it works out in exact fractions.
"""
import itertools
import random
import urllib.error
from fractions import Fraction

from server import running

SIDE = 60_000
PLATE_COUNT = 300
VARIATION_COUNT = 480
LENGTHS = [50 - i % 3 for i in range(40)]


def expect_refusal(server, reason, export, **arguments):
    try:
        server.call(export, **arguments)
    except urllib.error.HTTPError as refusal:
        body = refusal.read().decode()
        assert refusal.code < 500 and reason in body, body
    else:
        raise AssertionError(f"{export} should have said: {reason}")


def score_squared(positions):
    return min(
        Fraction((a["x"] - b["x"]) ** 2 + (a["y"] - b["y"]) ** 2, (length_a + length_b) ** 2)
        for (a, length_a), (b, length_b) in itertools.combinations(zip(positions, LENGTHS), 2)
    )


def random_positions():
    return [{"x": random.randint(0, SIDE), "y": random.randint(0, SIDE)} for _ in LENGTHS]


def check_refusals(server, challenge, design):
    off_the_square = [{"x": SIDE + 1, "y": 0}] + random_positions()[1:]
    expect_refusal(server, "on the square", "plates/enter", **challenge, entry={"positions": off_the_square})

    looped = design["figure"]["sticks"][:2] + [{"name": "Loop", "length": 1, "base": 2}]
    expect_refusal(server, "earlier stick", "challenges/post", design={**design, "figure": {"sticks": looped}})


def check_standings(server, challenge):
    scores = {}
    for _ in range(PLATE_COUNT):
        positions = random_positions()
        number = server.call("plates/enter", **challenge, entry={"positions": positions})
        scores[number] = score_squared(positions)

    standing = []
    for wanted in range(1, PLATE_COUNT // 12 + 1):
        page = server.call("standings/page", id=challenge["id"], showing="every_plate", wanted=wanted)
        standing += [plate["number"] for plate in page["plates"]]
    assert standing == sorted(scores, key=lambda number: (-scores[number], number))


def check_tries(server, challenge, design):
    """Takes a plate through a run of variations, each of which shares from 2 to 40 flaps with it."""
    posted, source = {}, [challenge["id"], 1]
    for i in range(VARIATION_COUNT):
        shared, sticks = 2 + i % 39, design["figure"]["sticks"]
        figure = {"sticks": sticks[:shared] + [{**it, "name": it["name"].lower()} for it in sticks[shared:]]}
        variation = server.call("challenges/post", design={**design, "figure": figure})
        entry = {"positions": random_positions(), "tried_from": source}
        source = [variation, server.call("plates/enter", id=variation, seen=figure, entry=entry)]
        posted[variation] = shared

    pages = range(1, VARIATION_COUNT // 24 + 2)
    listed = [it["id"] for n in pages for it in server.call("challenges/list", wanted=n)["challenges"]]
    related = [server.call("challenges/related", id=challenge["id"], wanted=n) for n in pages[:-1]]
    offered = [it for page in related for it in page["challenges"]]
    assert [(it["id"], it["shared_count"]) for it in offered] == [(it, posted[it]) for it in listed if it in posted]
    assert server.call("scoreboard/members")[0]["tally"]["plates"] == PLATE_COUNT + VARIATION_COUNT


def main(server):
    random.seed(1)
    sticks = [{"name": f"Leg {i}", "length": length} for i, length in enumerate(LENGTHS)]
    design = {"title": "Sea urchin", "notes": "", "figure": {"sticks": sticks}}
    challenge = {"id": server.call("challenges/post", design=design), "seen": design["figure"]}
    check_refusals(server, challenge, design)
    check_standings(server, challenge)
    check_tries(server, challenge, design)


with running() as server:
    main(server)
