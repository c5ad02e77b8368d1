#!/usr/bin/env python3
"""Lets a few accounts fill the built server's memory, and checks what README.md says of that."""
import os
import time

from support.households import SLOWEST_TO_SEARCH, entry_for
from support.server import (
    call, credentials, delete_account, expect, host_full_calendar, join, running, wait_for_health, wait_for_removal,
)

ENTRY = entry_for(SLOWEST_TO_SEARCH)
TRIAL = {"seed": 0, **ENTRY}


def fill_memory(entries_to_send):
    """Sends each player's priorities for each season, until they're refused for want of memory."""
    statuses = (call("PUT", f"{season}/priorities", ENTRY, player).status for player, season in entries_to_send)
    assert next((status for status in statuses if status != 200), None) == 507


with running(DATA="data", STET_MEMORY="112M"):
    leaver, host, *players = [join(f"member {number}") for number in range(12)]

    # Only the leaver's own entries, of which there are several batches, will keep these households.
    leavers_seasons = host_full_calendar(leaver, SLOWEST_TO_SEARCH)
    for _, season in leavers_seasons:
        expect(200, "PUT", f"{season}/priorities", ENTRY, leaver)

    seasons = host_full_calendar(host, SLOWEST_TO_SEARCH)
    entries_to_send = ((player, season) for player in players for _, season in seasons)
    fill_memory(entries_to_send)

    path, season = seasons[0]
    expect(503, "POST", "/join", credentials("latecomer"))
    expect(503, "POST", f"{path}/practice", TRIAL, host)

    # Players can still log in, read and leave, and none of those refusals makes the server unwell.
    expect(200, "POST", "/login", credentials("member 0"))
    expect(200, "GET", season, token=leaver)
    time.sleep(2)
    expect(200, "GET", "/healthz")

    # Full memory neither hides a missing folder, nor keeps its return from being noticed.
    os.rename("data", "away")
    time.sleep(2)
    delete_account(leaver, status=503)
    wait_for_health(503)
    os.rename("away", "data")
    wait_for_health(200)

    # A leaver's rows go though memory is full, and other players then use up the room.
    fill_memory(entries_to_send)
    delete_account(leaver)
    wait_for_removal(leavers_seasons, host)
    fill_memory(entries_to_send)

# More memory is the cure.
with running(DATA="data", STET_MEMORY="160M"):
    latecomer = join("latecomer")
    expect(200, "PUT", f"{season}/priorities", ENTRY, latecomer)
    expect(200, "POST", f"{path}/practice", TRIAL, latecomer)
