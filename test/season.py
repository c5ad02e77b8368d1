#!/usr/bin/env python3
"""Plays the largest season, of 2,000 players over 31 days, and measures its memory and its table.

Its priorities are the largest allowed. Pass `example` to measure the example's instead.

A built server's clock can't be moved. So the season is entered through a copy whose calendar is 32
days behind, and the real program then finds every day overdue, as after a month of being down.
It's first given too little memory to play them.
"""
import datetime
import http.client
import json
import os
import re
import shutil
import subprocess
import sys
import tempfile
import time
from concurrent.futures import ThreadPoolExecutor
from contextlib import contextmanager
from pathlib import Path

PROJECT = Path(__file__).resolve().parent.parent
PORT = int(os.environ["PORT"])
PLAYERS, DAYS = 2_000, 31
PASSWORD = "a long password"

home = json.loads((PROJECT / "examples/household.json").read_text())
priorities = json.loads((PROJECT / "examples/priorities.json").read_text())["priorities"]
is_largest = sys.argv[1:] != ["example"]
if is_largest:
    # Each name has 60 characters of four bytes.
    names = [chr(0x1F600 + number) * 60 for number in range(8)]
    home["appliances"] = [{**like, "name": name} for name, like in zip(names, home["appliances"] * 2)]
    priorities = [{**like, "appliance": name} for name, like in zip(names, priorities * 2)]


def call(method, path, body=None, token=None, source=None):
    headers = {"content-type": "application/json"}
    if token:
        headers["authorization"] = f"Bearer {token}"
    connection = http.client.HTTPConnection("127.0.0.1", PORT, timeout=30, source_address=source)
    connection.request(method, path, None if body is None else json.dumps(body), headers)
    reply = connection.getresponse()
    content = json.loads(reply.read() or "{}")
    connection.close()
    return reply.status, content


def ok(*request, **options):
    status, content = call(*request, **options)
    assert status < 300, (status, content)
    return content


def join(number):
    """One address may only sign up so many, so the players come from several."""
    login = {"name": f"p{number}", "password": PASSWORD}
    return ok("POST", "/join", login, source=(f"127.0.0.{2 + number % 200}", 0))["token"]


def entry_of(number):
    """Players' priorities vary, so that their costs do."""
    turn = number % len(priorities)
    return {"priorities": [{**each, "min_charge": number % 31} for each in priorities[turn:] + priorities[:turn]]}


def build_copy_behind(folder):
    for part in ["src", "saved"]:
        shutil.copytree(PROJECT / part, folder / part, ignore=shutil.ignore_patterns("*.tests"))
    shutil.copy(PROJECT / "package.stet", folder)
    lagos = folder / "src/lagos.stet"
    calendar = lagos.read_text()
    assert "ahead_of_utc = 1h" in calendar
    lagos.write_text(calendar.replace("ahead_of_utc = 1h", f"ahead_of_utc = 1h - 24h * {DAYS + 1}"))
    subprocess.run(["stet", "build"], cwd=folder, check=True, capture_output=True)
    return folder / "tmp/main"


@contextmanager
def running(program, folder, limit="320M"):
    """Yields a function that returns the server's resident memory in MB."""
    settings = {"DATA": str(folder / "data"), "STET_MEMORY": limit}
    with open(folder / "log", "w") as log:
        server = subprocess.Popen([program], stdout=subprocess.PIPE, stderr=log, env=os.environ | settings)
    try:
        assert server.stdout.readline(), "the server didn't start"
        pages = Path(f"/proc/{server.pid}/statm")
        yield lambda: int(pages.read_text().split()[1]) * os.sysconf("SC_PAGE_SIZE") // 1_000_000
    finally:
        server.kill()
        server.wait()


def wait_for(is_done):
    deadline = time.monotonic() + 120
    while not is_done():
        assert time.monotonic() < deadline, "it took over two minutes"
        time.sleep(0.5)


def timed(path, token):
    began = time.monotonic()
    return ok("GET", path, token=token), time.monotonic() - began


def pages(path, token):
    """Returns all of a list's standings, and how long its slowest page took."""
    rows, slowest, cursor = [], 0, ""
    while cursor is not None:
        page, took = timed(f"{path}?limit=200&from={cursor}", token)
        rows, slowest, cursor = rows + page["standings"], max(slowest, took), page.get("next")
    return rows, slowest


with tempfile.TemporaryDirectory() as temporary, ThreadPoolExecutor(4) as pool:
    folder = Path(temporary)
    behind = build_copy_behind(folder)
    with running(behind, folder) as memory:
        host, *players = pool.map(join, range(PLAYERS + 1))
        listed = ok("POST", "/households", home, host)
        path = f"/households/{listed['id']}"

        # It begins a day later than it could, in case a real midnight passes while it's entered.
        first_day = datetime.date.fromisoformat(listed["coming_day"]) + datetime.timedelta(1)
        wanted = {"name": "The largest", "first_day": str(first_day), "days": DAYS, "missed_day_cost": 1_000_000}
        season = f"{path}/seasons/" + ok("POST", f"{path}/seasons", wanted, host)["id"]

    # Starting again frees the memory that hashing their passwords took.
    with running(behind, folder) as memory:
        print(f"with no entries: {memory()} MB")
        list(pool.map(lambda at: ok("PUT", f"{season}/priorities", entry_of(at), players[at]), range(PLAYERS)))
        print(f"with every day entered: {memory()} MB")

        # There's no room for another player.
        assert call("PUT", f"{season}/priorities", entry_of(0), host)[0] == 409
        assert call("GET", f"{season}/priorities", token=host)[0] == 404

    # The first limit leaves no room to close a day, and the second none to score it. The days wait.
    for limit in ["224M", "256M"] if is_largest else []:
        with running(os.environ["PROGRAM"], folder, limit):
            wait_for(lambda: re.search("memory is full|task stopped: Memory", (folder / "log").read_text()))
            assert not ok("GET", season, token=host)["is_finished"]

    with running(os.environ["PROGRAM"], folder) as memory:
        began = time.monotonic()
        wait_for(lambda: ok("GET", season, token=host)["is_finished"])
        print(f"with every day played, which took {time.monotonic() - began:.0f} s: {memory()} MB")

        rows, slowest = pages(season, host)
        own, took = timed(f"{season}/players/p1", host)
        print(f"the table's slowest page took {slowest:.3f} s, and a player's {took:.3f} s")
        assert max(slowest, took) < 1

        # Nothing was lost while the days waited.
        assert [row["days_played"] for row in rows] == [DAYS] * PLAYERS

        # The table is what a player would get by adding up the days' pages by hand.
        costs = {f"p{number + 1}": 0 for number in range(PLAYERS)}
        for day in own["days"]:
            for standing in pages(f"{path}/days/{day['date']}", host)[0]:
                costs[standing["name"]] += standing["score"]["cost"]
        in_order = sorted(costs.values())
        assert len(own["days"]) == DAYS and {row["name"]: row["cost"] for row in rows} == costs
        assert [(row["rank"], row["cost"]) for row in rows] == [(1 + in_order.index(cost), cost) for cost in in_order]

        ok("DELETE", "/me", {"password": PASSWORD}, players[0])
        wait_for(lambda: len(pages(season, host)[0]) == PLAYERS - 1)
