#!/usr/bin/env python3
"""Suspends the built program, as Ctrl-Z does, until its simulators' deadlines have passed."""
import json
import os
import signal
import subprocess
import time

# `late` would be the best recipe, if it weren't for the deadline. `next` starts after the pause.
SIMULATOR = """#!/bin/sh
IFS='"' read -r _ _ _ name _
touch "$name.started"
case $name in
  late) sleep 4; flux=99 ;;
  stalls) exec sleep 60 ;;
  next) flux=40 ;;
esac
echo "result cleaned_flux=$flux clean_membrane_flux=100"
"""

REPORT = """\
Ranking
rank  recipe  recovery  chemical cost  cleaned flux  clean-membrane flux
   1  next    0.400000         0.0000            40                  100

Unfinished
recipe  why                                 last progress
late    wasn't seen to end by its deadline  -
stalls  killed at its deadline              -
"""

with open("simulator", "w") as script:
    script.write(SIMULATOR)
os.chmod("simulator", 0o755)

with open("plan.json", "w") as plan:
    recipes = [{"name": name, "steps": []} for name in ["late", "stalls", "next"]]
    json.dump({"bath_litres": 1, "prices_per_kg": {}, "recipes": recipes}, plan)

options = ["--simulator", "./simulator", "--jobs", "2", "--deadline", "3s"]
run = subprocess.Popen(
    [os.environ["PROGRAM"], "plan.json", *options],
    stdout=subprocess.PIPE,
    stderr=subprocess.DEVNULL,
    text=True,
)
give_up = time.monotonic() + 30
while not (os.path.exists("late.started") and os.path.exists("stalls.started")):
    assert time.monotonic() < give_up, "the simulators didn't start"
    time.sleep(0.02)

run.send_signal(signal.SIGSTOP)
time.sleep(6)
run.send_signal(signal.SIGCONT)
report = run.communicate()[0]
assert report == REPORT and run.returncode == 1, report
