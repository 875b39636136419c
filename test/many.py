#!/usr/bin/env python3
"""Runs the built program on many real processes, which record when they start and end."""
import json
import os
import resource
import subprocess
from fractions import Fraction

# A recipe's name is its two fluxes and a serial number.
SIMULATOR = """#!/bin/sh
echo start >> events
IFS='"_' read -r _ _ _ cleaned clean _
sleep "$SOAK"
echo "result cleaned_flux=$cleaned clean_membrane_flux=$clean"
echo end >> events
"""


def recipe(number):
    step = {"chemical": "acid", "dose_mg_per_litre": number % 5, "soak_minutes": 1, "flush_litres": 1}
    return {"name": f"0.{number % 7}_0.{6 + number % 4}_{number}", "steps": [step]}


def rank_key(candidate):
    cleaned, clean, _ = candidate["name"].split("_")
    dose = candidate["steps"][0]["dose_mg_per_litre"]
    return (-Fraction(cleaned) / Fraction(clean), dose, candidate["name"])


def most_at_once(count, jobs, soak, max_files=None):
    """Checks that every recipe is ranked in its place, and returns how many ran at once."""
    recipes = [recipe(number) for number in range(count)]
    with open("plan.json", "w") as plan:
        json.dump({"bath_litres": 500, "prices_per_kg": {"acid": 2}, "recipes": recipes}, plan)
    open("events", "w").close()

    def limit_files():
        if max_files:
            resource.setrlimit(resource.RLIMIT_NOFILE, (max_files, max_files))

    options = ["--simulator", "./simulator", "--jobs", str(jobs), "--deadline", "60s"]
    run = subprocess.run(
        [os.environ["PROGRAM"], "plan.json", *options],
        env={**os.environ, "SOAK": str(soak)},
        preexec_fn=limit_files,
        capture_output=True,
        text=True,
    )
    assert run.returncode == 0, run.stdout[-1000:] + run.stderr[-1000:]
    ranked = [row.split()[1] for row in run.stdout.split("\n\n")[0].splitlines()[2:]]
    assert ranked == [candidate["name"] for candidate in sorted(recipes, key=rank_key)]

    with open("events") as lines:
        events = lines.read().split()
    assert events.count("start") == count
    running = most = 0
    for event in events:
        running += 1 if event == "start" else -1
        most = max(most, running)
    return most


with open("simulator", "w") as script:
    script.write(SIMULATOR)
os.chmod("simulator", 0o755)

assert most_at_once(count=9, jobs=3, soak=1) == 3
assert most_at_once(count=2000, jobs=16, soak=0.05) <= 16

# With too few files for the limit, trials wait their turn, and none is lost.
assert most_at_once(count=60, jobs=60, soak=0.5, max_files=100) < 60
