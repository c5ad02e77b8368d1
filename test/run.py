#!/usr/bin/env python3
"""Runs the built server on real sockets and files, with the household that's slowest to search."""
import time
from concurrent.futures import ThreadPoolExecutor

from support.households import SLOWEST_TO_SEARCH, entry_for
from support.server import expect, host_household, join, running

# Its search takes as much memory as the slowest's, but less time, since nothing can ever run.
POWERLESS = {
    **SLOWEST_TO_SEARCH,
    "public_units_per_hour": 0,
    "appliances": [{**each, "units_per_hour": 100} for each in SLOWEST_TO_SEARCH["appliances"]],
    "outage_patterns": [],
}


def practice(path, token):
    return expect(200, "POST", f"{path}/practice", {"seed": 0, **entry_for(SLOWEST_TO_SEARCH)}, token)


with running(STET_MEMORY="96M"):
    token = join("ann")
    path = host_household(token, SLOWEST_TO_SEARCH)

    began = time.monotonic()
    trial = practice(path, token)
    print(f"the slowest household took {time.monotonic() - began:.3f} s")
    assert trial["player"]["score"]["cost"] == 8_000_000
    assert trial["hindsight"]["score"]["cost"] == 1_000_000

    # Everyone in a crowd gets their practice day, though memory wouldn't hold all their searches.
    crowded = host_household(token, POWERLESS)
    crowd = [join(f"player {number}") for number in range(32)]
    with ThreadPoolExecutor(len(crowd)) as pool:
        trials = list(pool.map(lambda member: practice(crowded, member), crowd))
    assert [each["hindsight"]["score"]["cost"] for each in trials] == [8_000_000] * len(crowd)

# What was saved is really on the disk.
with running(STET_MEMORY="96M") as server:
    assert expect(200, "GET", path, token=token)["household"] == SLOWEST_TO_SEARCH

    server.terminate()
    assert server.wait(10) == 0, "the server didn't stop cleanly"
