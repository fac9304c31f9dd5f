"""Starts the built server and calls it, for the scripts beside this file."""
import json
import os
import subprocess
import time
import urllib.error
import urllib.request
from contextlib import contextmanager
from itertools import count

TOKEN = "a-token-that-only-this-script-uses"
tags = count()


def call(path, body=None, method=None):
    request = urllib.request.Request(
        os.environ["URL"] + path,
        data=None if body is None else json.dumps(body).encode(),
        headers={"Authorization": f"Bearer {TOKEN}", "Content-Type": "application/json"},
        method=method,
    )
    try:
        with urllib.request.urlopen(request, timeout=60) as reply:
            return reply.status, json.loads(reply.read() or "null")
    except urllib.error.HTTPError as refusal:
        return refusal.code, json.load(refusal)


def ok(path, body=None, method=None):
    status, reply = call(path, body, method)
    assert status < 300, (path, status, reply)
    return reply


def piece_body(tag, kind, length_cm, weight_kg, strength_kn):
    return {
        "tag": tag, "kind": kind, "length_m": length_cm / 100,
        "weight_kg": weight_kg, "rated_strength_kn": strength_kn, "wear_percent": 0,
    }


def add_piece(kind, length_cm, weight_kg, strength_kn):
    return ok("/pieces", piece_body(f"P{next(tags)}", kind, length_cm, weight_kg, strength_kn))["id"]


def site_body(depth_m, radius_m, load_kn):
    return {
        "name": "Site", "low_tide_depth_m": depth_m, "high_tide_depth_m": depth_m,
        "swing_radius_m": radius_m, "design_load_kn": load_kn, "buoy_allowed_load_kg": 1_000_000,
        "min_anchor_weight_kg": 0, "safety_factor": 1, "reach_margin_m": 0,
    }


def add_site(depth_m, radius_m, load_kn):
    return ok("/sites", site_body(depth_m, radius_m, load_kn))["id"]


def search(site, max_seconds=60):
    started = time.monotonic()
    found = ok(f"/voyages/1/sites/{site}/assemblies")
    seconds = time.monotonic() - started
    print(f"site {site}: searched in {seconds:.2f} s")
    assert seconds < max_seconds
    return found


def wait_for_server():
    for _ in range(300):
        try:
            return ok("/voyages")
        except OSError:
            time.sleep(0.1)
    raise SystemExit("the server didn't start")


@contextmanager
def serving():
    """Runs the server, with voyage 1 added."""
    server = subprocess.Popen([os.environ["PROGRAM"]], env={**os.environ, "ADMIN_TOKEN": TOKEN})
    try:
        wait_for_server()
        ok("/voyages", {"name": "Trials"})
        yield
    finally:
        server.terminate()
        server.wait()
