"""Running the built server and calling it, for the scripts in test/ and slow/."""
import datetime
import http.client
import json
import os
import subprocess
import time
from collections import namedtuple
from contextlib import contextmanager, nullcontext

PROGRAM = os.environ["PROGRAM"]
PORT = int(os.environ["PORT"])
PASSWORD = "a long password"

# `body` is decoded if it's a JSON object, and is otherwise bytes.
Reply = namedtuple("Reply", "status body")


@contextmanager
def running(program=PROGRAM, log=None, **settings):
    """Starts the server with these variables, yields its process once it listens, and kills it afterward.

    `log` is the path of a file to write its log to, in place of standard error.
    """
    with open(log, "w") if log else nullcontext() as stderr:
        server = subprocess.Popen([program], stdout=subprocess.PIPE, stderr=stderr, env=os.environ | settings)
    try:
        assert server.stdout.readline(), "the server didn't start"
        yield server
    finally:
        server.kill()
        server.wait()


def call(method, path, body=None, token=None, source=None):
    headers = {"content-type": "application/json"}
    if token:
        headers["authorization"] = f"Bearer {token}"
    connection = http.client.HTTPConnection("127.0.0.1", PORT, timeout=30, source_address=source)
    connection.request(method, path, None if body is None else json.dumps(body), headers)
    reply = connection.getresponse()
    content = reply.read()
    connection.close()
    return Reply(reply.status, json.loads(content) if content.startswith(b"{") else content)


def expect(status, *request, **options):
    """Makes a call that has to get this status, and returns its body."""
    reply = call(*request, **options)
    assert reply.status == status, reply
    return reply.body


def credentials(name):
    return {"name": name, "password": PASSWORD}


def join(name, source=None):
    """Returns the new member's token."""
    return expect(200, "POST", "/join", credentials(name), source=source)["token"]


def delete_account(member, status=204):
    expect(status, "DELETE", "/me", {"password": PASSWORD}, member)


def host_household(host, home):
    """Lists a household, and returns its path."""
    return "/households/" + expect(201, "POST", "/households", home, host)["id"]


def coming_day(member, path):
    return datetime.date.fromisoformat(expect(200, "GET", path, token=member)["coming_day"])


def host_season(host, home, days_ahead, days, **fields):
    """Lists a household with a season of the same name, and returns their paths."""
    path = host_household(host, home)
    first_day = coming_day(host, path) + datetime.timedelta(days_ahead)
    wanted = {"name": home["name"], "first_day": str(first_day), "days": days, **fields}
    return path, f"{path}/seasons/" + expect(201, "POST", f"{path}/seasons", wanted, host)["id"]


def host_full_calendar(host, home):
    """Hosts 100 seasons, in which one player can have 50 entries waiting on each of 59 days."""
    return [host_season(host, home, days_ahead, days) for days_ahead, days in [(1, 28), (30, 31)] * 50]


def wait_for(what, seconds, is_done):
    deadline = time.monotonic() + seconds
    while not is_done():
        assert time.monotonic() < deadline, f"waited over {seconds} s for {what}"
        time.sleep(0.1)


def wait_for_health(status, seconds=10):
    wait_for(f"/healthz to answer {status}", seconds, lambda: call("GET", "/healthz").status == status)


def expect_health_to_stay(status):
    for _ in range(30):
        expect(status, "GET", "/healthz")
        time.sleep(0.1)


def wait_for_removal(seasons, reader):
    """Waits until the households of these seasons have gone."""
    wait_for("households to go", 30, lambda: all(call("GET", path, token=reader).status == 404 for path, _ in seasons))
