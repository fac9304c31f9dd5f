#!/usr/bin/env python3
"""Has the built server restore pieces while other callers want their tags."""
from concurrent.futures import ThreadPoolExecutor

from service import call, ok, piece_body, serving

JUST_TAKEN = "another piece has just come aboard with that tag"


def contest(spellings):
    """Of four restores and two new pieces with one tag, one gets it, and it's never an earlier id."""
    bodies = [piece_body(tag, "connector", 15, 3, 200) for tag in spellings]
    discarded = []
    for body in bodies * 2:
        discarded.append(ok("/pieces", body))
        ok(f"/pieces/{discarded[-1]['id']}/discard", method="POST")

    with ThreadPoolExecutor(6) as callers:
        recordings = callers.map(lambda body: call("/pieces", body), bodies)
        restores = callers.map(lambda piece: call(f"/pieces/{piece['id']}/restore", method="POST"), discarded)

    [winner] = ok("/pieces")["items"]
    named = (409, {"error": f'piece {winner["id"]} is aboard with the tag "{winner["tag"]}"', "code": "tag_taken"})
    for reply in recordings:
        assert reply in [(201, winner), named], reply
    reused = (409, {"error": f'piece {discarded[-1]["id"]} has since had that tag', "code": "tag_reused"})
    for piece, reply in zip(discarded, restores):
        if piece != discarded[-1]:
            assert reply in [named, reused], reply
        elif piece == winner:
            assert reply == (204, None), reply
        elif piece["tag"] == winner["tag"]:
            assert reply in [named, (409, {"error": JUST_TAKEN, "code": "tag_taken"})], reply
        else:
            assert reply == named, reply
    ok(f"/pieces/{winner['id']}/discard", method="POST")


with serving():
    for turn in range(100):
        longest = f"K{turn}".ljust(100, "\N{ANCHOR}")
        contest([longest, longest.lower()])
