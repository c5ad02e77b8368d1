#!/usr/bin/env python3
"""Fills the built server with the biggest households, on a small machine, and empties it again."""
import sys
from concurrent.futures import ThreadPoolExecutor
from pathlib import Path

sys.path.insert(0, str(Path(__file__).resolve().parent.parent / "test"))

from support.households import BIGGEST_TO_STORE, entry_for
from support.server import (
    call, coming_day, delete_account, expect, expect_health_to_stay, host_full_calendar, join, running, wait_for,
    wait_for_removal,
)

ENTRY = entry_for(BIGGEST_TO_STORE)


def list_until(refusal, host):
    """Returns the paths of the households that it listed, which are at most a host's 200."""
    listed = []
    while len(listed) < 200:
        status, body = call("POST", "/households", BIGGEST_TO_STORE, host)
        if status != 201:
            assert (status, body["error"]) == refusal, (status, body)
            break
        listed.append(f"/households/{body['id']}")
    return listed


def fill_to_the_limit(hosts):
    with ThreadPoolExecutor(8) as pool:
        return list(pool.map(lambda host: list_until((409, "server_full"), host), hosts))


def enter(player, path):
    expect(200, "PUT", f"{path}/days/{coming_day(player, path)}/priorities", ENTRY, player)


def is_retired(path, reader):
    return expect(200, "GET", path, token=reader)["is_retired"]


with running(STET_MEMORY="128M"):
    hosts = [join(f"host {number}") for number in range(26)]
    listed = [path for paths in fill_to_the_limit(hosts) for path in paths]
    assert len(listed) == 5_000, len(listed)

    newcomer = join("newcomer")
    enter(newcomer, listed[0])
    for host in hosts:
        delete_account(host)
    wait_for("an empty list", 30, lambda: not expect(200, "GET", "/households", token=newcomer)["households"])

    # All of the room has come back, but for the household that the newcomer entered.
    again = fill_to_the_limit([newcomer] + [join(f"host {number}") for number in range(25)])
    assert len(again[0]) == 200 and sum(map(len, again)) == 4_999
    assert is_retired(listed[0], newcomer)

# A host's households are retired when they leave, even if memory is full and all have to be kept.
with running(STET_MEMORY="128M", MAX_HOUSEHOLDS="100000", DATA="out of memory"):
    host, regular, *others = [join(f"member {number}") for number in range(60)]
    [listed] = fill_to_the_limit([host])
    for number, path in enumerate(listed):
        enter(others[number % 4], path)

    seasons = host_full_calendar(regular, BIGGEST_TO_STORE)
    for _, season in seasons:
        expect(200, "PUT", f"{season}/priorities", ENTRY, regular)
    assert any(len(list_until((507, "memory"), other)) < 200 for other in others)

    # Players can still read and leave, so a monitor mustn't take the server away from them.
    assert any(call("PUT", f"{season}/priorities", ENTRY, others[0]).status == 507 for _, season in seasons)
    expect_health_to_stay(200)

    delete_account(host)
    wait_for("households to be retired", 30, lambda: all(is_retired(path, others[0]) for path in listed))

    # Memory is still full, and all of those entries go, and so do the households that they kept.
    delete_account(regular)
    wait_for_removal(seasons, others[0])
