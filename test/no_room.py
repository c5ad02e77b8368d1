#!/usr/bin/env python3
"""Lets a few accounts fill the built server's memory, and checks what README.md says of that."""
import datetime
import http.client
import json
import os
import subprocess
import time
from contextlib import contextmanager

PASSWORD = "a long password"

# Each name has 60 characters of four bytes.
names = [chr(0x1F600 + number) * 60 for number in range(8)]
home = {
    "name": "A large household",
    "public_units_per_hour": 100,
    "battery": {"capacity": 100, "starting_charge": 0},
    "generator": {"units_per_hour": 100, "fuel_per_hour": 1_000_000},
    "appliances": [
        {"name": name, "units_per_hour": 1, "penalty": 1, "needs": [{"from": 0, "until": 24}]} for name in names
    ],
    "outage_patterns": [{"percent": 100, "earliest": 0, "latest": 0, "shortest": 24, "longest": 24}],
}
entry = {"priorities": [{"appliance": name} for name in names]}


def call(method, path, body=None, token=None):
    headers = {"content-type": "application/json"}
    if token:
        headers["authorization"] = f"Bearer {token}"
    connection = http.client.HTTPConnection("127.0.0.1", int(os.environ["PORT"]), timeout=30)
    connection.request(method, path, None if body is None else json.dumps(body), headers)
    reply = connection.getresponse()
    content = reply.read()
    connection.close()
    return reply.status, json.loads(content) if content.startswith(b"{") else content


def join(name):
    return call("POST", "/join", {"name": name, "password": PASSWORD})


def host_season(host, days_ahead, days):
    """Lists a household with a season, and returns their paths."""
    listed = call("POST", "/households", home, host)[1]
    path = f"/households/{listed['id']}"
    first_day = datetime.date.fromisoformat(listed["coming_day"]) + datetime.timedelta(days_ahead)
    wanted = {"name": "A long season", "first_day": str(first_day), "days": days}
    return path, f"{path}/seasons/" + call("POST", f"{path}/seasons", wanted, host)[1]["id"]


def wait_for_health(status):
    deadline = time.monotonic() + 10
    while call("GET", "/healthz")[0] != status:
        assert time.monotonic() < deadline, f"/healthz didn't answer {status} within 10 s"
        time.sleep(0.1)


@contextmanager
def server_with(memory):
    settings = {"DATA": "data", "STET_MEMORY": memory}
    server = subprocess.Popen([os.environ["PROGRAM"]], stdout=subprocess.PIPE, env=os.environ | settings)
    try:
        assert server.stdout.readline(), "the server didn't start"
        yield
    finally:
        server.kill()
        server.wait()


with server_with("112M"):
    leaver, host, *players = [join(f"member {number}")[1]["token"] for number in range(12)]

    # Each player leaves 50 entries on each of some 60 days, until memory is full.
    seasons = [host_season(host, days_ahead, days) for days_ahead, days in [(1, 28), (30, 31)] * 50]
    statuses = (call("PUT", f"{season}/priorities", entry, player)[0] for player in players for _, season in seasons)
    assert next((status for status in statuses if status != 200), None) == 507

    path, season = seasons[0]
    trial = {"seed": 0, **entry}
    assert join("latecomer")[0] == 503
    assert call("POST", f"{path}/practice", trial, host)[0] == 503

    # Players can still log in, read and leave, and none of those refusals makes the server unwell.
    assert call("POST", "/login", {"name": "member 0", "password": PASSWORD})[0] == 200
    assert call("GET", season, token=leaver)[0] == 200
    time.sleep(2)
    assert call("GET", "/healthz")[0] == 200

    # Full memory neither hides a missing folder, nor keeps its return from being noticed.
    os.rename("data", "away")
    time.sleep(2)
    assert call("DELETE", "/me", {"password": PASSWORD}, leaver)[0] == 503
    wait_for_health(503)
    os.rename("away", "data")
    wait_for_health(200)
    assert call("DELETE", "/me", {"password": PASSWORD}, leaver)[0] == 204

# More memory is the cure.
with server_with("160M"):
    latecomer = join("latecomer")[1]["token"]
    assert call("PUT", f"{season}/priorities", entry, latecomer)[0] == 200
    assert call("POST", f"{path}/practice", trial, latecomer)[0] == 200
