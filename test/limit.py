#!/usr/bin/env python3
"""Checks the built server's limit on households, when MAX_HOUSEHOLDS is empty and when it isn't set."""
import os
import subprocess
from concurrent.futures import ThreadPoolExecutor

from support.households import EXAMPLE
from support.server import PROGRAM, expect, host_household, join, running

# A scene takes an empty variable for one that isn't set, so this case is here.
refused = subprocess.run([PROGRAM], capture_output=True, env=os.environ | {"MAX_HOUSEHOLDS": ""}, timeout=30)
assert refused.returncode == 2 and b"MAX_HOUSEHOLDS" in refused.stderr

with running(), ThreadPoolExecutor(8) as pool:
    latecomer, *hosts = [join(f"member {number}") for number in range(26)]
    listed = set(pool.map(lambda host: host_household(host, EXAMPLE), hosts * 200))
    assert len(listed) == 5_000
    assert expect(409, "POST", "/households", EXAMPLE, latecomer)["error"] == "server_full"
