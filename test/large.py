#!/usr/bin/env python3
# Runs a long lane with a century of weekly records through the built program, $PROGRAM.
import datetime
import json
import os
import subprocess

HOUSEHOLDS = 30
WEEKS = 5218
START = datetime.date(1926, 1, 1)


def date(days):
    return str(START + datetime.timedelta(days))


def route(house):
    return [f"s{n}" for n in range(house, 0, -1)]


def report_on(dossier):
    with open("lane.json", "w") as file:
        json.dump(dossier, file)
    command = [os.environ["PROGRAM"], "lane.json"]
    return subprocess.check_output(command, text=True).splitlines()


houses = range(1, HOUSEHOLDS + 1)
dossier = {
    "as_of": date(7 * WEEKS - 1),
    "rules": {
        "years": {"walking": 20, "driving": 30},
        "joins_owners_by": ["sale"],
        "permission": "restarts",
        "gate": "restarts",
        "objection": "restarts",
        "secret_use": "restarts",
        "no_use": "restarts",
        "unknown": "pauses",
        "grace_days": 0,
    },
    "lane": {
        "name": "Long Lane",
        "road": ["p0"],
        "stretches": [{"name": f"s{n}", "between": [f"p{n - 1}", f"p{n}"]} for n in houses],
    },
    "properties": [
        {
            "name": f"h{n}",
            "owners": {
                "first": "Ada",
                "since": date(0),
                "transfers": [
                    {"on": date(3500), "by": "sale", "to": "Ben"},
                    {"on": date(30000), "by": "foreclosure", "to": "Cy"},
                ],
            },
            "routes": [{"from": f"p{n}", "along": route(n)}],
        }
        for n in houses
    ],
    # Each week has six days of use, and one that's unknown. The newest records come first.
    "history": [
        {
            "type": "use",
            "property": f"h{n}",
            "stretches": route(n),
            "modes": ["walking"],
            "from": date(7 * week),
            "to": date(7 * week + 5),
        }
        for week in reversed(range(WEEKS))
        for n in houses
    ],
}

lines = report_on(dossier)
verdicts = [line.split(": ")[1] for line in lines if line.startswith("    Route")]
gap_count = sum(line.startswith("      unknown: ") for line in lines)

weeks, days = divmod(7305 - 1, 6)  # Twenty years from START have 7,305 days.
assert verdicts[0::2] == [f"qualified on {date(7 * weeks + days)}"] * HOUSEHOLDS, verdicts
assert verdicts[1::2] == ["not qualified, lacks " + ", ".join(route(n)) for n in houses], verdicts

# A stretch that a household walks has a gap each week. Every other claim is one long gap.
walked = sum(houses)
assert gap_count == walked * WEEKS + (2 * HOUSEHOLDS * HOUSEHOLDS - walked), gap_count

# With a year's period, each house gains its rights and signs them away every 100 weeks. Each
# unknown day is a run behind a gate, and far too short to lose anything.
releases = [700 * n + 6 for n in range(1, WEEKS // 100)]
dossier["rules"].update(
    years={"walking": 1, "driving": 1}, gate="ignored", years_to_lose={"gate": 9999, "no_use": 1}
)
for n in houses:
    dossier["properties"][n - 1]["owners"]["transfers"] = []
    claim = {"property": f"h{n}", "stretches": route(n), "modes": ["walking"]}
    dossier["history"] += [{"type": "release", "on": date(day), **claim} for day in releases]
    dossier["history"].append(
        {"type": "gate", "stretch": f"s{n}", "blocks": ["walking"], "from": date(0)}
    )

lines = report_on(dossier)
grounds = [line.split(": ")[1] for line in lines if line.startswith("      gained on ")]
assert grounds == ["a release"] * walked * len(releases), len(grounds)
assert not any("at risk" in line for line in lines)  # The deadline would be after 9999.

weeks, days = divmod(366 - 1, 6)  # The year that follows the last release has a leap day.
regained = date(releases[-1] + 1 + 7 * weeks + days)
verdicts = [line.split(": ")[1] for line in lines if line.startswith("    Route")]
assert verdicts[0::2] == [f"qualified on {regained}"] * HOUSEHOLDS, verdicts
