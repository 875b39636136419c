#!/usr/bin/env python3
"""Runs the built program with a log that nobody reads until the trials are over."""
import json
import os
import pty
import socket
import subprocess
import time

# `late` would be the best recipe, if it weren't for the deadline. `last` has to wait for a place.
SIMULATOR = """#!/bin/sh
IFS='"' read -r _ _ _ name _
echo $$ > "$name.pid"
case $name in
  noisy) seq 3000 >&2; exec sleep 60 ;;
  late) sleep 6; flux=99 ;;
  healthy) sleep 0.4; seq 30000; flux=50 ;;
  last) flux=40 ;;
  floods) seq 1000000 >&2; flux=30 ;;
esac
echo "result cleaned_flux=$flux clean_membrane_flux=100"
"""
NAMES = ["noisy", "late", "healthy", "last"]

REPORT = """\
Ranking
rank  recipe   recovery  chemical cost  cleaned flux  clean-membrane flux
   1  healthy  0.500000         0.0000            50                  100
   2  last     0.400000         0.0000            40                  100

Unfinished
recipe  why                     last progress
noisy   killed at its deadline  -
late    killed at its deadline  -
"""


def start(names, deadline, stdout, stderr):
    recipes = [{"name": name, "steps": []} for name in names]
    with open("plan.json", "w") as plan:
        json.dump({"bath_litres": 1, "prices_per_kg": {}, "recipes": recipes}, plan)
    for name in names:
        open(f"{name}.pid", "w").close()
    options = ["--simulator", "./simulator", "--jobs", "3", "--deadline", deadline]
    command = [os.environ["PROGRAM"], "plan.json", *options]
    return subprocess.Popen(command, stdout=stdout, stderr=stderr, text=True)


def has_ended(name):
    with open(f"{name}.pid") as file:
        pid = file.read()
    try:
        if pid:
            os.kill(int(pid), 0)
        return False
    except ProcessLookupError:
        return True


def have_ended_within(seconds, names):
    give_up = time.monotonic() + seconds
    while not all(has_ended(name) for name in names):
        if time.monotonic() > give_up:
            return False
        time.sleep(0.05)
    return True


def read_all(descriptor):
    chunks = []
    with open(descriptor, "rb", buffering=0) as stream:
        try:
            while chunk := stream.read(1 << 16):
                chunks.append(chunk)
        except OSError:  # This is how a terminal ends.
            pass
    return b"".join(chunks).decode()


def entries_of(log):
    """Checks that every line is whole, and returns each recipe's entries."""
    by_recipe = {}
    for line in log.splitlines():
        entry = json.loads(line)
        by_recipe.setdefault(entry["recipe"], []).append(entry)
    return by_recipe


def check_log(log):
    said = {
        name: [entry.get("line", entry["msg"]) for entry in entries]
        for name, entries in entries_of(log).items()
    }
    killed = ["trial killed at deadline", "trial unfinished"]
    assert said == {
        "noisy": ["starting trial", *map(str, range(1, 3001)), *killed],
        "late": ["starting trial", *killed],
        "healthy": ["starting trial", "trial scored"],
        "last": ["starting trial", "trial scored"],
    }


def socket_pair():
    return [end.detach() for end in socket.socketpair()]


def check_paused_reader(connect):
    reader, writer = connect()
    run = start(NAMES, "3s", subprocess.PIPE, writer)
    os.close(writer)
    have_ended = have_ended_within(10, NAMES)
    log = read_all(reader)
    report = run.communicate()[0]
    assert report == REPORT, report
    assert have_ended, "the trials waited for the log"
    assert run.returncode == 1
    check_log(log)


with open("simulator", "w") as script:
    script.write(SIMULATOR)
os.chmod("simulator", 0o755)

check_paused_reader(os.pipe)
check_paused_reader(pty.openpty)
check_paused_reader(socket_pair)

# With `2>&1 | less`, the report comes whole, after the last line of the log.
reader, writer = os.pipe()
run = start(NAMES, "3s", writer, writer)
os.close(writer)
have_ended = have_ended_within(10, NAMES)
both = read_all(reader)
assert have_ended and run.wait() == 1 and both.endswith(REPORT), both[-1000:]
check_log(both[: -len(REPORT)])

# The same goes for `> file 2>&1`.
with open("both", "w+") as file:
    assert start(NAMES, "3s", file, file).wait() == 1
    file.seek(0)
    both = file.read()
assert both.endswith(REPORT), both[-1000:]
check_log(both[: -len(REPORT)])

# A reader that quits costs only the log.
reader, writer = os.pipe()
run = start(NAMES, "3s", subprocess.PIPE, writer)
os.close(writer)
have_ended = have_ended_within(10, ["healthy"])
os.close(reader)
assert run.communicate()[0] == REPORT and run.returncode == 1 and have_ended

# Only 16 MiB of a flood is kept for the reader. The rest is counted, and the outcome still logged.
reader, writer = os.pipe()
run = start(["floods"], "60s", subprocess.PIPE, writer)
os.close(writer)
assert have_ended_within(60, ["floods"])
log = read_all(reader)
assert "floods  0.300000" in run.communicate()[0] and run.returncode == 0
first, *kept, left_out, outcome = entries_of(log)["floods"]
assert (first["msg"], outcome["msg"]) == ("starting trial", "trial scored")
assert len(kept) + int(left_out["count"]) == 1000000
assert 16 << 20 <= len(log) < 20 << 20, len(log)
