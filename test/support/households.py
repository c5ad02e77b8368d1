"""The households that the scripts list."""
import json
from pathlib import Path

PROJECT = Path(__file__).resolve().parents[2]

EXAMPLE = json.loads((PROJECT / "examples/household.json").read_text())
EXAMPLE_PRIORITIES = json.loads((PROJECT / "examples/priorities.json").read_text())["priorities"]

# Each has 60 characters of four bytes, so priorities that name all eight are the biggest to store.
LONGEST_NAMES = [chr(0x1F600 + number) * 60 for number in range(8)]

ALL_DAY_OUTAGE = {"percent": 100, "earliest": 0, "latest": 0, "shortest": 24, "longest": 24}
ONCE_A_DAY = [{"from": 0, "until": 24}]
HOUR_BY_HOUR = [{"from": hour, "until": hour + 1, "once_every": 1} for hour in range(24)]


def household(name, appliance_names, penalty, needs, outage_patterns):
    """Its supplies are all the largest allowed, and its appliances differ only in name."""
    return {
        "name": name,
        "public_units_per_hour": 100,
        "battery": {"capacity": 100, "starting_charge": 0},
        "generator": {"units_per_hour": 100, "fuel_per_hour": 1_000_000},
        "appliances": [
            {"name": each, "units_per_hour": 1, "penalty": penalty, "needs": needs} for each in appliance_names
        ],
        "outage_patterns": outage_patterns,
    }


# Every chore is open all day, there's never public power, and every move is affordable on a full
# battery, so the search has as much to try as it ever can.
SLOWEST_TO_SEARCH = household("The slowest", LONGEST_NAMES, 1_000_000, ONCE_A_DAY, [ALL_DAY_OUTAGE] * 48)

BIGGEST_TO_STORE = household(
    LONGEST_NAMES[0],
    LONGEST_NAMES,
    penalty=1,
    needs=HOUR_BY_HOUR,
    outage_patterns=[{"percent": 50, "earliest": 0, "latest": 23, "shortest": 1, "longest": 24}] * 48,
)


def entry_for(home):
    """Priorities that name its appliances in their own order."""
    return {"priorities": [{"appliance": each["name"]} for each in home["appliances"]]}
