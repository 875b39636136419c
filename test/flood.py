#!/usr/bin/env python3
"""Runs the built program beside stuck simulators that print as fast as they can."""
import json
import os
import subprocess

# `healthy` prints many times what a pipe holds, so it only finishes if it's read often.
SIMULATOR = """#!/bin/sh
IFS='"' read -r _ _ _ name _
case $name in
  floods_errors*) exec yes '' >&2 ;;
  floods_output*) exec yes ;;
  healthy) sleep 0.5; seq -f '%0100.0f' 30000 ;;
  stalls) sleep 5; touch outlived_its_deadline; sleep 60 ;;
esac
echo 'result cleaned_flux=50 clean_membrane_flux=100'
"""
FLOODS = [f"floods_errors{n}" for n in range(16)] + [f"floods_output{n}" for n in range(4)]
NAMES = ["healthy", "stalls", *FLOODS]

with open("simulator", "w") as script:
    script.write(SIMULATOR)
os.chmod("simulator", 0o755)

with open("plan.json", "w") as plan:
    recipes = [{"name": name, "steps": []} for name in NAMES]
    json.dump({"bath_litres": 1, "prices_per_kg": {}, "recipes": recipes}, plan)

options = ["--simulator", "./simulator", "--jobs", str(len(NAMES)), "--deadline", "4s"]
run = subprocess.run(
    [os.environ["PROGRAM"], "plan.json", *options],
    stdout=subprocess.PIPE,
    stderr=subprocess.DEVNULL,
    text=True,
)
ranking, unfinished = (table.splitlines()[2:] for table in run.stdout.split("\n\n"))
assert [row.split()[1] for row in ranking] == ["healthy"], run.stdout
assert [row.split()[0] for row in unfinished] == ["stalls", *FLOODS], run.stdout
assert all("killed at its deadline" in row for row in unfinished), run.stdout
assert not os.path.exists("outlived_its_deadline")
assert run.returncode == 1
