#!/usr/bin/env python3
"""Plays the largest season, of 2,000 players over 31 days, and measures its memory and its table.

Its priorities are the largest allowed. Pass `example` to measure the example's instead.

A built server's clock can't be moved. So the season is entered through a copy whose calendar is 32
days behind, and the real program then finds every day overdue, as after a month of being down.
It's first given too little memory to play them.
"""
import os
import re
import shutil
import subprocess
import sys
import tempfile
import time
from concurrent.futures import ThreadPoolExecutor
from pathlib import Path

from support.households import EXAMPLE, EXAMPLE_PRIORITIES, LONGEST_NAMES, PROJECT
from support.server import delete_account, expect, host_season, join, running, wait_for

PLAYERS, DAYS = 2_000, 31

home, priorities = EXAMPLE, EXAMPLE_PRIORITIES
has_longest_names = sys.argv[1:] != ["example"]
if has_longest_names:
    home = {**home, "appliances": [{**like, "name": name} for name, like in zip(LONGEST_NAMES, home["appliances"] * 2)]}
    priorities = [{**like, "appliance": name} for name, like in zip(LONGEST_NAMES, priorities * 2)]


def address_of(number):
    """One address may only sign up so many, so the players come from several."""
    return f"127.0.0.{2 + number % 200}", 0


def entry_of(number):
    """Players' priorities vary, so that their costs do."""
    turn = number % len(priorities)
    return {"priorities": [{**each, "min_charge": number % 31} for each in priorities[turn:] + priorities[:turn]]}


def build_copy_behind(folder):
    for part in ["src", "saved"]:
        shutil.copytree(PROJECT / part, folder / part, ignore=shutil.ignore_patterns("*.tests"))
    shutil.copy(PROJECT / "package.stet", folder)
    lagos = folder / "src/lagos.stet"
    calendar = lagos.read_text()
    assert "ahead_of_utc = 1h" in calendar
    lagos.write_text(calendar.replace("ahead_of_utc = 1h", f"ahead_of_utc = 1h - 24h * {DAYS + 1}"))
    subprocess.run(["stet", "build"], cwd=folder, check=True, capture_output=True)
    return folder / "tmp/main"


def resident_mb(server):
    resident_pages = int(Path(f"/proc/{server.pid}/statm").read_text().split()[1])
    return resident_pages * os.sysconf("SC_PAGE_SIZE") // 1_000_000


def timed(path, token):
    began = time.monotonic()
    return expect(200, "GET", path, token=token), time.monotonic() - began


def pages(path, token):
    """Returns all of a list's standings, and how long its slowest page took."""
    rows, slowest, cursor = [], 0, ""
    while cursor is not None:
        page, took = timed(f"{path}?limit=200&from={cursor}", token)
        rows, slowest, cursor = rows + page["standings"], max(slowest, took), page.get("next")
    return rows, slowest


with tempfile.TemporaryDirectory() as temporary, ThreadPoolExecutor(4) as pool:
    folder = Path(temporary)
    behind = build_copy_behind(folder)
    log = folder / "log"
    files = {"log": log, "DATA": str(folder / "data")}
    with running(behind, **files, STET_MEMORY="320M"):
        host, *players = pool.map(lambda number: join(f"p{number}", address_of(number)), range(PLAYERS + 1))

        # It begins a day later than it could, in case a real midnight passes while it's entered.
        path, season = host_season(host, home, days_ahead=1, days=DAYS, missed_day_cost=1_000_000)

    # Starting again frees the memory that hashing their passwords took.
    with running(behind, **files, STET_MEMORY="320M") as server:
        print(f"with no entries: {resident_mb(server)} MB")
        route = f"{season}/priorities"
        list(pool.map(lambda at: expect(200, "PUT", route, entry_of(at), players[at]), range(PLAYERS)))
        print(f"with every day entered: {resident_mb(server)} MB")

        # There's no room for another player.
        expect(409, "PUT", route, entry_of(0), host)
        expect(404, "GET", route, token=host)

    # The first limit leaves no room to close a day, and the second none to score it. The days wait.
    for limit in ["224M", "256M"] if has_longest_names else []:
        with running(**files, STET_MEMORY=limit):
            wait_for("full memory", 120, lambda: re.search("memory is full|task stopped: Memory", log.read_text()))
            assert not expect(200, "GET", season, token=host)["is_finished"]

    with running(**files, STET_MEMORY="320M") as server:
        began = time.monotonic()
        wait_for("the season to finish", 120, lambda: expect(200, "GET", season, token=host)["is_finished"])
        print(f"with every day played, which took {time.monotonic() - began:.0f} s: {resident_mb(server)} MB")

        rows, slowest = pages(season, host)
        own, took = timed(f"{season}/players/p1", host)
        print(f"the table's slowest page took {slowest:.3f} s, and a player's {took:.3f} s")
        assert max(slowest, took) < 1

        # Nothing was lost while the days waited.
        assert [row["days_played"] for row in rows] == [DAYS] * PLAYERS

        # The table is what a player would get by adding up the days' pages by hand.
        costs = {f"p{number + 1}": 0 for number in range(PLAYERS)}
        for day in own["days"]:
            for standing in pages(f"{path}/days/{day['date']}", host)[0]:
                costs[standing["name"]] += standing["score"]["cost"]
        in_order = sorted(costs.values())
        assert len(own["days"]) == DAYS and {row["name"]: row["cost"] for row in rows} == costs
        assert [(row["rank"], row["cost"]) for row in rows] == [(1 + in_order.index(cost), cost) for cost in in_order]

        delete_account(players[0])
        wait_for("the leaver's row to go", 120, lambda: len(pages(season, host)[0]) == PLAYERS - 1)
