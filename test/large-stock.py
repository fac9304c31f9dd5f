#!/usr/bin/env python3
"""Runs the built server on large and awkward stocks, with several callers at once."""
import random
from concurrent.futures import ThreadPoolExecutor

from service import add_piece, add_site, call, ok, piece_body, search, serving, site_body

rng = random.Random(1)


def longest_list():
    """A mooring of 2,000 pieces is deployed and then found too weak, and repeats are refused."""
    ids = [add_piece("anchor", 0, 1000, 10), add_piece("connector", 0, 1, 10)]
    for _ in range(999):
        ids += [add_piece("rope", 100, 1, 10), add_piece("connector", 0, 1, 10)]
    site = add_site(999, 0, 10)
    status, reply = call("/voyages/1/moorings", {"site_id": site, "piece_ids": ids + ids[2:4] * 9000})
    assert (status, reply["code"]) == (409, "repeated"), reply
    mooring = ok("/voyages/1/moorings", {"site_id": site, "piece_ids": ids})
    ok(f"/moorings/{mooring['id']}/deploy", {})

    ok(f"/sites/{site}", site_body(999, 0, 11), "PUT")
    too_weak = [{"problem": "too_weak", "piece_id": piece_id} for piece_id in ids]
    assert ok(f"/moorings/{mooring['id']}")["faults"] == too_weak
    assert ok("/voyages/1/moorings")["items"][0]["faults"] == too_weak


def deep_water():
    """A stock of 2,000 pieces is searched in full, and one of eight callers gets the result."""
    add_piece("anchor", 0, 1000, 100)
    for _ in range(666):
        add_piece("connector", rng.randint(10, 40), rng.randint(1, 9), 100)
        add_piece("chain", rng.randint(200, 2800), rng.randint(50, 600), 100)
        add_piece("rope", rng.randint(200, 60_000), rng.randint(5, 400), 100)
    site = add_site(4000, 3000, 100)
    found = search(site)
    assert found["is_exhaustive"] and found["assemblies"][0]["length_m"] == 4000, found

    body = {"site_id": site, "piece_ids": [piece["id"] for piece in found["assemblies"][0]["pieces"]]}
    with ThreadPoolExecutor(8) as callers:
        statuses = sorted(callers.map(lambda _: call("/voyages/1/moorings", body)[0], range(8)))
    assert statuses == [201] + [409] * 7, statuses


def hopeless(depth_m, load_kn):
    """Even lengths never add up to an odd one, which the search can't see, so it gives up."""
    add_piece("anchor", 0, 1000, load_kn)
    add_piece("chain", 200, 0.01, load_kn)
    for _ in range(200):
        add_piece("connector", 2 * rng.randint(5, 20), 1, load_kn)
        add_piece("rope", 2 * rng.randint(1, int(depth_m) * 5), 0.01, load_kn)  # too light to cut
    assert search(add_site(depth_m, 0, load_kn)) == {"assemblies": [], "with_cut": None, "is_exhaustive": False}


def contested_tags():
    """Eight callers send a tag of the greatest length, each in their own spelling, and one gets it."""
    for turn in range(50):
        stem = f"K{turn}".ljust(99, "\N{ANCHOR}")
        bodies = [piece_body(f"{stem[:at]} {stem[at:]}", "connector", 15, 3, 200) for at in range(8)]
        with ThreadPoolExecutor(8) as callers:
            replies = list(callers.map(lambda body: call("/pieces", body), bodies))
        [piece] = [reply for status, reply in replies if status == 201]
        error = f'piece {piece["id"]} is aboard with the tag "{piece["tag"]}"'
        assert replies.count((409, {"error": error, "code": "tag_taken"})) == 7, replies


# Each site needs more strength than the last, so that it can't use the earlier pieces.
with serving():
    longest_list()
    deep_water()
    hopeless(900.01, 1000)
    hopeless(99_999.99, 1_000_000)
    contested_tags()
