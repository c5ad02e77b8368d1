#!/usr/bin/env python3
"""Takes the data folder away from the built server, and watches /healthz."""
import os
import shutil
import time

from support.households import EXAMPLE
from support.server import expect, expect_health_to_stay, host_household, join, running, wait_for_health


def expect_health(status):
    """It has 10 seconds to get there, and then has to stay."""
    settling = 0.5  # Each core reuses its last answer for 250 ms, so they differ for a moment.
    wait_for_health(status, 10 - settling)
    time.sleep(settling)
    expect_health_to_stay(status)


with running(DATA="data"):
    token = join("ann")
    assert expect(200, "GET", "/healthz") == b"ok"

    # The server saves nothing into a copy either, though there's then a folder in the right place.
    for leaves_copy in [False, True]:
        os.rename("data", "away")
        if leaves_copy:
            shutil.copytree("away", "data")
        time.sleep(2)
        expect(503, "POST", "/households", EXAMPLE, token)
        expect_health(503)

        if leaves_copy:
            shutil.rmtree("data")
        os.rename("away", "data")
        expect_health(200)
        host_household(token, EXAMPLE)

# Just the two listings that were taken are on the disk.
with running(DATA="data"):
    assert len(expect(200, "GET", "/households", token=token)["households"]) == 2
