#!/usr/bin/env python3
"""Runs the built server on real sockets and files, with the largest household that it allows."""
import json
import os
import subprocess
import time
import urllib.request
from concurrent.futures import ThreadPoolExecutor


def start():
    small_machine = {**os.environ, "STET_MEMORY": "96M"}
    server = subprocess.Popen([os.environ["PROGRAM"]], stdout=subprocess.PIPE, env=small_machine)
    assert server.stdout.readline(), "the server didn't start"
    return server


def call(method, path, body=None, token=None):
    headers = {"content-type": "application/json"}
    if token:
        headers["authorization"] = f"Bearer {token}"
    data = None if body is None else json.dumps(body).encode()
    request = urllib.request.Request(os.environ["URL"] + path, data, headers, method=method)
    with urllib.request.urlopen(request, timeout=30) as reply:
        return json.load(reply)


def join(name):
    return call("POST", "/join", {"name": name, "password": "a long password"})["token"]


# Every chore is open all day, there's never public power, and every move is affordable on a full
# battery, so the search has as much to try as it ever can.
names = [str(number) * 60 for number in range(8)]
largest = {
    "name": "x" * 60,
    "public_units_per_hour": 100,
    "battery": {"capacity": 100, "starting_charge": 0},
    "generator": {"units_per_hour": 100, "fuel_per_hour": 1_000_000},
    "appliances": [
        {"name": name, "units_per_hour": 1, "penalty": 1_000_000, "needs": [{"from": 0, "until": 24}]}
        for name in names
    ],
    "outage_patterns": [{"percent": 100, "earliest": 0, "latest": 0, "shortest": 24, "longest": 24}] * 48,
}
priorities = [{"appliance": name} for name in names]

# Its search takes as much memory as the largest's, but less time, since nothing can ever run.
powerless = {
    **largest,
    "public_units_per_hour": 0,
    "appliances": [{**each, "units_per_hour": 100} for each in largest["appliances"]],
    "outage_patterns": [],
}

server = start()
try:
    token = join("ann")
    path = "/households/" + call("POST", "/households", largest, token)["id"]

    def practice(path, token):
        return call("POST", path + "/practice", {"seed": 0, "priorities": priorities}, token)

    began = time.monotonic()
    trial = practice(path, token)
    print(f"the largest household took {time.monotonic() - began:.3f} s")
    assert trial["player"]["score"]["cost"] == 8_000_000
    assert trial["hindsight"]["score"]["cost"] == 1_000_000

    # Everyone in a crowd gets their practice day, though memory wouldn't hold all their searches.
    crowded = "/households/" + call("POST", "/households", powerless, token)["id"]
    crowd = [join(f"player {number}") for number in range(32)]
    with ThreadPoolExecutor(len(crowd)) as pool:
        trials = list(pool.map(lambda member: practice(crowded, member), crowd))
    assert [each["hindsight"]["score"]["cost"] for each in trials] == [8_000_000] * len(crowd)

    # What was saved is really on the disk.
    server.kill()
    server.wait()
    server = start()
    assert call("GET", path, token=token)["household"] == largest

    server.terminate()
    assert server.wait(10) == 0, "the server didn't stop cleanly"
finally:
    server.kill()
