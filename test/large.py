#!/usr/bin/env python3
# Runs a long lane with a century of weekly records through the built program, $PROGRAM.
import datetime
import json
import os
import subprocess

HOUSEHOLDS = 30
WEEKS = 5218
START = datetime.date(1926, 1, 1)


def date(days):
    return str(START + datetime.timedelta(days))


def route(house):
    return [f"s{n}" for n in range(house, 0, -1)]


houses = range(1, HOUSEHOLDS + 1)
dossier = {
    "as_of": date(7 * WEEKS - 1),
    "rules": {
        "years": {"walking": 20, "driving": 30},
        "joins_owners_by": ["sale"],
        "permission": "restarts",
        "gate": "restarts",
        "objection": "restarts",
        "secret_use": "restarts",
        "no_use": "restarts",
        "unknown": "pauses",
        "grace_days": 0,
    },
    "lane": {
        "name": "Long Lane",
        "road": ["p0"],
        "stretches": [{"name": f"s{n}", "between": [f"p{n - 1}", f"p{n}"]} for n in houses],
    },
    "properties": [
        {
            "name": f"h{n}",
            "owners": {
                "first": "Ada",
                "since": date(0),
                "transfers": [
                    {"on": date(3500), "by": "sale", "to": "Ben"},
                    {"on": date(30000), "by": "foreclosure", "to": "Cy"},
                ],
            },
            "routes": [{"from": f"p{n}", "along": route(n)}],
        }
        for n in houses
    ],
    # Each week has six days of use, and one that's unknown. The newest records come first.
    "history": [
        {
            "type": "use",
            "property": f"h{n}",
            "stretches": route(n),
            "modes": ["walking"],
            "from": date(7 * week),
            "to": date(7 * week + 5),
        }
        for week in reversed(range(WEEKS))
        for n in houses
    ],
}

with open("lane.json", "w") as file:
    json.dump(dossier, file)
with open("report.txt", "w") as file:
    subprocess.run([os.environ["PROGRAM"], "lane.json"], stdout=file, check=True)
with open("report.txt") as file:
    verdicts = [line.strip().split(": ")[1] for line in file if line.startswith("    Route")]
with open("report.txt") as file:
    gap_count = sum(line.startswith("      unknown: ") for line in file)

weeks, days = divmod(7305 - 1, 6)  # Twenty years from START have 7,305 days.
assert verdicts[0::2] == [f"qualified on {date(7 * weeks + days)}"] * HOUSEHOLDS, verdicts
assert verdicts[1::2] == ["not qualified, lacks " + ", ".join(route(n)) for n in houses], verdicts

# A stretch that a household walks has a gap each week. Every other claim is one long gap.
walked = sum(houses)
assert gap_count == walked * WEEKS + (2 * HOUSEHOLDS * HOUSEHOLDS - walked), gap_count
