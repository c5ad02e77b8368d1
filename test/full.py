#!/usr/bin/env python3
"""Fills the built server with the largest households, on a small machine, and empties it again."""
import http.client
import json
import os
import subprocess
import time
from concurrent.futures import ThreadPoolExecutor

PASSWORD = "a long password"


def call(method, path, body=None, token=None):
    headers = {"content-type": "application/json"}
    if token:
        headers["authorization"] = f"Bearer {token}"
    connection = http.client.HTTPConnection("127.0.0.1", int(os.environ["PORT"]), timeout=30)
    connection.request(method, path, None if body is None else json.dumps(body), headers)
    reply = connection.getresponse()
    content = json.loads(reply.read() or "{}")
    connection.close()
    return reply.status, content


def join(name):
    status, reply = call("POST", "/join", {"name": name, "password": PASSWORD})
    assert status == 200, (status, reply)
    return reply["token"]


# Each name has 60 characters of four bytes.
names = [chr(0x1F600 + number) * 60 for number in range(8)]
needs = [{"from": hour, "until": hour + 1, "once_every": 1} for hour in range(24)]
largest = {
    "name": names[0],
    "public_units_per_hour": 100,
    "battery": {"capacity": 100, "starting_charge": 0},
    "generator": {"units_per_hour": 100, "fuel_per_hour": 1_000_000},
    "appliances": [{"name": name, "units_per_hour": 1, "penalty": 1, "needs": needs} for name in names],
    "outage_patterns": [{"percent": 50, "earliest": 0, "latest": 23, "shortest": 1, "longest": 24}] * 48,
}


def list_until_refused(host):
    """Returns the households that it listed, which are at most a host's 200."""
    listed = []
    while len(listed) < 200:
        status, reply = call("POST", "/households", largest, host)
        if status != 201:
            assert (status, reply["error"]) == (409, "server_full"), (status, reply)
            break
        listed.append(reply["id"])
    return listed


# A scene takes an empty variable for one that isn't set, so this case is here.
empty_limit = {**os.environ, "MAX_HOUSEHOLDS": ""}
refused = subprocess.run([os.environ["PROGRAM"]], capture_output=True, env=empty_limit, timeout=30)
assert refused.returncode == 2 and b"MAX_HOUSEHOLDS" in refused.stderr

small_machine = {**os.environ, "STET_MEMORY": "128M"}
server = subprocess.Popen([os.environ["PROGRAM"]], stdout=subprocess.PIPE, env=small_machine)
try:
    assert server.stdout.readline(), "the server didn't start"
    hosts = [join(f"host {number}") for number in range(26)]
    with ThreadPoolExecutor(8) as pool:
        listed = [id for ids in pool.map(list_until_refused, hosts) for id in ids]
    assert len(listed) == 5_000, len(listed)

    newcomer = join("newcomer")
    path = f"/households/{listed[0]}"
    entry = {"priorities": [{"appliance": name} for name in names]}
    day = call("GET", path, token=newcomer)[1]["coming_day"]
    assert call("PUT", f"{path}/days/{day}/priorities", entry, newcomer)[0] == 200

    for host in hosts:
        assert call("DELETE", "/me", {"password": PASSWORD}, host)[0] == 204
    deadline = time.monotonic() + 30
    while call("GET", "/households", token=newcomer)[1]["households"]:
        assert time.monotonic() < deadline, "the hosts' households are still listed"
        time.sleep(0.1)

    # All of the room has come back, but for the household that the newcomer entered.
    hosts = [newcomer] + [join(f"host {number}") for number in range(25)]
    with ThreadPoolExecutor(8) as pool:
        listed = list(pool.map(list_until_refused, hosts))
    assert len(listed[0]) == 200 and sum(map(len, listed)) == 4_999
    assert call("GET", path, token=newcomer)[1]["is_retired"]
finally:
    server.kill()
