#!/usr/bin/env python3
"""Fills the built server with the largest households, on a small machine, and empties it again."""
import datetime
import http.client
import json
import os
import subprocess
import time
import urllib.request
from concurrent.futures import ThreadPoolExecutor
from contextlib import contextmanager

PASSWORD = "a long password"


def call(method, path, body=None, token=None):
    headers = {"content-type": "application/json"}
    if token:
        headers["authorization"] = f"Bearer {token}"
    connection = http.client.HTTPConnection("127.0.0.1", int(os.environ["PORT"]), timeout=30)
    connection.request(method, path, None if body is None else json.dumps(body), headers)
    reply = connection.getresponse()
    content = json.loads(reply.read() or "{}")
    connection.close()
    return reply.status, content


def join(name):
    status, reply = call("POST", "/join", {"name": name, "password": PASSWORD})
    assert status == 200, (status, reply)
    return reply["token"]


# Each name has 60 characters of four bytes.
names = [chr(0x1F600 + number) * 60 for number in range(8)]
needs = [{"from": hour, "until": hour + 1, "once_every": 1} for hour in range(24)]
largest = {
    "name": names[0],
    "public_units_per_hour": 100,
    "battery": {"capacity": 100, "starting_charge": 0},
    "generator": {"units_per_hour": 100, "fuel_per_hour": 1_000_000},
    "appliances": [{"name": name, "units_per_hour": 1, "penalty": 1, "needs": needs} for name in names],
    "outage_patterns": [{"percent": 50, "earliest": 0, "latest": 23, "shortest": 1, "longest": 24}] * 48,
}


def list_until(refusal, host):
    """Returns the households that it listed, which are at most a host's 200."""
    listed = []
    while len(listed) < 200:
        status, reply = call("POST", "/households", largest, host)
        if status != 201:
            assert (status, reply["error"]) == refusal, (status, reply)
            break
        listed.append(reply["id"])
    return listed


def fill_to_the_limit(hosts):
    with ThreadPoolExecutor(8) as pool:
        return list(pool.map(lambda host: list_until((409, "server_full"), host), hosts))


entry = {"priorities": [{"appliance": name} for name in names]}


def enter(player, id):
    path = f"/households/{id}"
    day = call("GET", path, token=player)[1]["coming_day"]
    assert call("PUT", f"{path}/days/{day}/priorities", entry, player)[0] == 200


def host_season(host, days_ahead, days):
    """Lists a household with a season, and returns their paths."""
    listed = call("POST", "/households", largest, host)[1]
    path = f"/households/{listed['id']}"
    first_day = datetime.date.fromisoformat(listed["coming_day"]) + datetime.timedelta(days_ahead)
    wanted = {"name": names[0], "first_day": str(first_day), "days": days}
    return path, f"{path}/seasons/" + call("POST", f"{path}/seasons", wanted, host)[1]["id"]


def delete_account(member):
    assert call("DELETE", "/me", {"password": PASSWORD}, member)[0] == 204


def wait_for(is_done):
    deadline = time.monotonic() + 30
    while not is_done():
        assert time.monotonic() < deadline, "a member has left, but their clean-up hasn't ended"
        time.sleep(0.1)


def expect_healthy():
    for _ in range(30):
        with urllib.request.urlopen(os.environ["URL"] + "/healthz", timeout=30) as reply:
            assert reply.status == 200
        time.sleep(0.1)


@contextmanager
def server_with(**settings):
    server = subprocess.Popen([os.environ["PROGRAM"]], stdout=subprocess.PIPE, env=os.environ | settings)
    try:
        assert server.stdout.readline(), "the server didn't start"
        yield
    finally:
        server.kill()
        server.wait()


# A scene takes an empty variable for one that isn't set, so this case is here.
empty_limit = {**os.environ, "MAX_HOUSEHOLDS": ""}
refused = subprocess.run([os.environ["PROGRAM"]], capture_output=True, env=empty_limit, timeout=30)
assert refused.returncode == 2 and b"MAX_HOUSEHOLDS" in refused.stderr

with server_with(STET_MEMORY="128M"):
    hosts = [join(f"host {number}") for number in range(26)]
    listed = [id for ids in fill_to_the_limit(hosts) for id in ids]
    assert len(listed) == 5_000, len(listed)

    newcomer = join("newcomer")
    enter(newcomer, listed[0])
    for host in hosts:
        delete_account(host)
    wait_for(lambda: not call("GET", "/households", token=newcomer)[1]["households"])

    # All of the room has come back, but for the household that the newcomer entered.
    again = fill_to_the_limit([newcomer] + [join(f"host {number}") for number in range(25)])
    assert len(again[0]) == 200 and sum(map(len, again)) == 4_999
    assert call("GET", f"/households/{listed[0]}", token=newcomer)[1]["is_retired"]

# A host's households are retired when they leave, even if memory is full and all have to be kept.
with server_with(STET_MEMORY="128M", MAX_HOUSEHOLDS="100000", DATA="out of memory"):
    host, regular, *others = [join(f"member {number}") for number in range(60)]
    [listed] = fill_to_the_limit([host])
    for number, id in enumerate(listed):
        enter(others[number % 4], id)

    # Seasons let one player have 50 entries waiting on each of some 60 days.
    seasons = [host_season(regular, days_ahead, days) for days_ahead, days in [(1, 28), (30, 31)] * 50]
    for path, season in seasons:
        assert call("PUT", f"{season}/priorities", entry, regular)[0] == 200
    assert any(len(list_until((507, "memory"), other)) < 200 for other in others)

    # Players can still read and leave, so a monitor mustn't take the server away from them.
    assert any(call("PUT", f"{season}/priorities", entry, others[0])[0] == 507 for _, season in seasons)
    expect_healthy()

    delete_account(host)
    wait_for(lambda: all(call("GET", f"/households/{id}", token=others[0])[1]["is_retired"] for id in listed))

    # Memory is still full, and all of those entries go, and so do the households that they kept.
    delete_account(regular)
    wait_for(lambda: all(call("GET", path, token=others[0])[0] == 404 for path, _ in seasons))
