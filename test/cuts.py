#!/usr/bin/env python3
"""Has the built server propose and make cuts, on an ordinary deck and on large and awkward ones."""
import random
from concurrent.futures import ThreadPoolExecutor

from service import add_piece, add_site, call, ok, search, serving, tags

rng = random.Random(1)


def follow_proposal(site, proposal):
    """Making the cut and reserving the list gives a ready mooring with the same figures."""
    original = proposal["cut"]["piece_id"]
    body = {"length_m": proposal["cut"]["length_m"], "tag": f"P{next(tags)}", "rest_tag": f"P{next(tags)}"}
    with ThreadPoolExecutor(5) as callers:
        replies = list(callers.map(lambda _: call(f"/pieces/{original}/cut", body), range(5)))
    assert sorted(status for status, _ in replies) == [201] + [409] * 4, replies

    [first] = [reply["parts"][0] for status, reply in replies if status == 201]
    ids = [first["id"] if piece["id"] == original else piece["id"] for piece in proposal["pieces"]]
    mooring = ok("/voyages/1/moorings", {"site_id": site, "piece_ids": ids})
    assert mooring["status"] == "ready", mooring
    for figure in ["length_m", "swing_m", "suspended_weight_kg"]:
        assert mooring[figure] == proposal[figure], (mooring, proposal)


def ordinary_deck():
    """200 pieces get a full answer within a second, for sites that whole shots don't suit."""
    for _ in range(6):
        add_piece("anchor", 0, 1000, 200)
    for _ in range(97):
        add_piece("connector", rng.randint(10, 20), rng.randint(2, 6), 200)
    for _ in range(87):
        add_piece("chain", 2750, rng.randint(360, 400), 200)
    for _ in range(10):
        add_piece("rope", 22_000, rng.randint(150, 200), 200)
    for depth_m in [20, 65, 120, 200]:
        site = add_site(depth_m, 10, 200)
        found = search(site, max_seconds=1)
        assert found["is_exhaustive"] and found["with_cut"]["length_m"] == depth_m, found
        follow_proposal(site, found["with_cut"])


def deep_cut():
    """Of 2,000 pieces, none but a cut one can make a line of an odd length."""
    add_piece("anchor", 0, 1000, 300)
    for _ in range(666):
        add_piece("connector", 2 * rng.randint(5, 20), rng.randint(1, 9), 300)
        add_piece("chain", 2 * rng.randint(100, 1400), rng.randint(50, 600), 300)
        add_piece("rope", 2 * rng.randint(100, 30_000), rng.randint(5, 400), 300)
    site = add_site(4000.01, 0, 300)
    found = search(site)
    assert found["assemblies"] == [] and found["with_cut"]["length_m"] == 4000.01, found
    follow_proposal(site, found["with_cut"])


def hopeless_cut():
    """These weigh so little that a part can only be 1 m of the chain, so both searches give up."""
    add_piece("anchor", 0, 1000, 500)
    add_piece("chain", 200, 0.02, 500)
    for _ in range(200):
        add_piece("connector", 2 * rng.randint(5, 20), 1, 500)
        add_piece("rope", 2 * rng.randint(1, 4500), 0.01, 500)
    assert search(add_site(900.01, 0, 500)) == {"assemblies": [], "with_cut": None, "is_exhaustive": False}


# Each site needs more strength than the last, so that it can't use the earlier pieces.
with serving():
    ordinary_deck()
    deep_cut()
    hopeless_cut()
