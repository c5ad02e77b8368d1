#!/usr/bin/env python3
"""Takes the data folder away from the built server, and watches /healthz."""
import http.client
import json
import os
import shutil
import subprocess
import time
from pathlib import Path

PROJECT = Path(__file__).resolve().parent.parent
home = json.loads((PROJECT / "examples/household.json").read_text())


def call(method, path, body=None, token=None):
    headers = {"content-type": "application/json"}
    if token:
        headers["authorization"] = f"Bearer {token}"
    connection = http.client.HTTPConnection("127.0.0.1", int(os.environ["PORT"]), timeout=30)
    connection.request(method, path, None if body is None else json.dumps(body), headers)
    reply = connection.getresponse()
    content = reply.read()
    connection.close()
    return reply.status, content


def expect_health(status):
    """It has 10 seconds to get there, and then has to stay."""
    settling = 0.5  # Each core reuses its last answer for 250 ms, so they differ for a moment.
    deadline = time.monotonic() + 10 - settling
    while call("GET", "/healthz")[0] != status:
        assert time.monotonic() < deadline, f"/healthz didn't answer {status} within 10 s"
        time.sleep(0.1)
    time.sleep(settling)
    for _ in range(30):
        assert call("GET", "/healthz")[0] == status
        time.sleep(0.1)


def start():
    server = subprocess.Popen([os.environ["PROGRAM"]], stdout=subprocess.PIPE, env=os.environ | {"DATA": "data"})
    assert server.stdout.readline(), "the server didn't start"
    return server


server = start()
try:
    token = json.loads(call("POST", "/join", {"name": "ann", "password": "a long password"})[1])["token"]
    assert call("GET", "/healthz") == (200, b"ok")

    # The server saves nothing into a copy either, though there's then a folder in the right place.
    for leaves_copy in [False, True]:
        os.rename("data", "away")
        if leaves_copy:
            shutil.copytree("away", "data")
        time.sleep(2)
        assert call("POST", "/households", home, token)[0] == 503
        expect_health(503)

        if leaves_copy:
            shutil.rmtree("data")
        os.rename("away", "data")
        expect_health(200)
        assert call("POST", "/households", home, token)[0] == 201

    # Just the two listings that were taken are on the disk.
    server.kill()
    server.wait()
    server = start()
    assert len(json.loads(call("GET", "/households", token=token)[1])["households"]) == 2
finally:
    server.kill()
    server.wait()
