#!/usr/bin/env python3
"""Runs the built server on large and awkward stocks, with several callers at once."""
import json
import os
import random
import subprocess
import time
import urllib.error
import urllib.request
from concurrent.futures import ThreadPoolExecutor
from itertools import count

TOKEN = "a-token-that-only-this-script-uses"
tags = count()
rng = random.Random(1)


def call(path, body=None, method=None):
    request = urllib.request.Request(
        os.environ["URL"] + path,
        data=None if body is None else json.dumps(body).encode(),
        headers={"Authorization": f"Bearer {TOKEN}", "Content-Type": "application/json"},
        method=method,
    )
    try:
        with urllib.request.urlopen(request, timeout=60) as reply:
            return reply.status, json.loads(reply.read() or "null")
    except urllib.error.HTTPError as refusal:
        return refusal.code, json.load(refusal)


def ok(path, body=None, method=None):
    status, reply = call(path, body, method)
    assert status < 300, (path, status, reply)
    return reply


def piece_body(tag, kind, length_cm, weight_kg, strength_kn):
    return {
        "tag": tag, "kind": kind, "length_m": length_cm / 100,
        "weight_kg": weight_kg, "rated_strength_kn": strength_kn, "wear_percent": 0,
    }


def add_piece(kind, length_cm, weight_kg, strength_kn):
    return ok("/pieces", piece_body(f"P{next(tags)}", kind, length_cm, weight_kg, strength_kn))["id"]


def site_body(depth_m, radius_m, load_kn):
    return {
        "name": "Site", "low_tide_depth_m": depth_m, "high_tide_depth_m": depth_m,
        "swing_radius_m": radius_m, "design_load_kn": load_kn, "buoy_allowed_load_kg": 1_000_000,
        "min_anchor_weight_kg": 0, "safety_factor": 1, "reach_margin_m": 0,
    }


def add_site(depth_m, radius_m, load_kn):
    return ok("/sites", site_body(depth_m, radius_m, load_kn))["id"]


def search(site):
    started = time.monotonic()
    found = ok(f"/voyages/1/sites/{site}/assemblies")
    print(f"site {site}: searched in {time.monotonic() - started:.2f} s")
    return found


def longest_list():
    """A mooring of 2,000 pieces is deployed and then found too weak, and repeats are refused."""
    ids = [add_piece("anchor", 0, 1000, 10), add_piece("connector", 0, 1, 10)]
    for _ in range(999):
        ids += [add_piece("rope", 100, 1, 10), add_piece("connector", 0, 1, 10)]
    site = add_site(999, 0, 10)
    status, reply = call("/voyages/1/moorings", {"site_id": site, "piece_ids": ids + ids[2:4] * 9000})
    assert (status, reply["code"]) == (409, "repeated"), reply
    mooring = ok("/voyages/1/moorings", {"site_id": site, "piece_ids": ids})
    ok(f"/moorings/{mooring['id']}/deploy", {})

    ok(f"/sites/{site}", site_body(999, 0, 11), "PUT")
    too_weak = [{"problem": "too_weak", "piece_id": piece_id} for piece_id in ids]
    assert ok(f"/moorings/{mooring['id']}")["faults"] == too_weak
    assert ok("/voyages/1/moorings")["items"][0]["faults"] == too_weak


def deep_water():
    """A stock of 2,000 pieces is searched in full, and one of eight callers gets the result."""
    add_piece("anchor", 0, 1000, 100)
    for _ in range(666):
        add_piece("connector", rng.randint(10, 40), rng.randint(1, 9), 100)
        add_piece("chain", rng.randint(200, 2800), rng.randint(50, 600), 100)
        add_piece("rope", rng.randint(200, 60_000), rng.randint(5, 400), 100)
    site = add_site(4000, 3000, 100)
    found = search(site)
    assert found["is_exhaustive"] and found["assemblies"][0]["length_m"] == 4000, found

    body = {"site_id": site, "piece_ids": [piece["id"] for piece in found["assemblies"][0]["pieces"]]}
    with ThreadPoolExecutor(8) as callers:
        statuses = sorted(callers.map(lambda _: call("/voyages/1/moorings", body)[0], range(8)))
    assert statuses == [201] + [409] * 7, statuses


def hopeless(depth_m, load_kn):
    """Even lengths never add up to an odd one, which the search can't see, so it gives up."""
    add_piece("anchor", 0, 1000, load_kn)
    for _ in range(200):
        add_piece("connector", 2 * rng.randint(5, 20), 1, load_kn)
        add_piece("rope", 2 * rng.randint(1, int(depth_m) * 5), rng.randint(5, 400), load_kn)
    assert search(add_site(depth_m, 0, load_kn)) == {"assemblies": [], "with_cut": None, "is_exhaustive": False}


def contested_tags():
    """Eight callers send a tag of the greatest length, each in their own spelling, and one gets it."""
    for turn in range(50):
        stem = f"K{turn}".ljust(99, "\N{ANCHOR}")
        bodies = [piece_body(f"{stem[:at]} {stem[at:]}", "connector", 15, 3, 200) for at in range(8)]
        with ThreadPoolExecutor(8) as callers:
            replies = list(callers.map(lambda body: call("/pieces", body), bodies))
        [piece] = [reply for status, reply in replies if status == 201]
        error = f'piece {piece["id"]} is aboard with the tag "{piece["tag"]}"'
        assert replies.count((409, {"error": error, "code": "tag_taken"})) == 7, replies


def wait_for_server():
    for _ in range(300):
        try:
            return ok("/voyages")
        except OSError:
            time.sleep(0.1)
    raise SystemExit("the server didn't start")


server = subprocess.Popen([os.environ["PROGRAM"]], env={**os.environ, "ADMIN_TOKEN": TOKEN})
try:
    wait_for_server()
    ok("/voyages", {"name": "Trials"})

    # Each site needs more strength than the last, so that it can't use the earlier pieces.
    longest_list()
    deep_water()
    hopeless(900.01, 1000)
    hopeless(99_999.99, 1_000_000)
    contested_tags()
finally:
    server.terminate()
    server.wait()
