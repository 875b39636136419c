#!/usr/bin/env python3
"""Interrupts the built program while real simulators are running."""
import fcntl
import json
import os
import pty
import resource
import signal
import subprocess
import termios
import time

# Each one that stays writes down its helper and itself, and only a kill can end either.
SIMULATOR = """#!/bin/sh
IFS='"' read -r _ _ _ name _
case $name in
  done) echo 'result cleaned_flux=60 clean_membrane_flux=80'; exit ;;
  printed) echo 'result cleaned_flux=80 clean_membrane_flux=80' ;;
  running) echo 'soak 40%'; seq 3000 >&2 ;;
esac
trap '' INT TERM HUP
sleep 60 &
echo $! $$ >> pids
wait
"""
NAMES = ["done", "running", "printed", "waiting"]
SIGNALS = [signal.SIGINT, signal.SIGTERM, signal.SIGHUP]

REPORT = """\
Ranking
rank  recipe  recovery  chemical cost  cleaned flux  clean-membrane flux
   1  done    0.750000         0.0000            60                   80

Unfinished
recipe   why                                  last progress
running  killed when the run was interrupted  soak 40%
printed  killed when the run was interrupted  -
waiting  the run ended before its turn        -
"""


def start(names, jobs, log, terminal=None, max_files=None):
    recipes = [{"name": name, "steps": []} for name in names]
    with open("plan.json", "w") as plan:
        json.dump({"bath_litres": 1, "prices_per_kg": {}, "recipes": recipes}, plan)
    open("pids", "w").close()

    def prepare():
        for kind in SIGNALS:  # Whatever runs this script may be ignoring them.
            signal.signal(kind, signal.SIG_DFL)
        if terminal:
            fcntl.ioctl(terminal, termios.TIOCSCTTY, 0)
        if max_files:
            resource.setrlimit(resource.RLIMIT_NOFILE, (max_files, max_files))

    options = ["--simulator", "./simulator", "--jobs", str(jobs), "--deadline", "60s"]
    return subprocess.Popen(
        [os.environ["PROGRAM"], "plan.json", *options],
        stdin=terminal,
        stdout=subprocess.PIPE,
        stderr=log,
        start_new_session=True,
        preexec_fn=prepare,
        text=True,
    )


def lines_of(path):
    with open(path) as file:
        return file.read().splitlines()


def wait_until(is_ready):
    give_up = time.monotonic() + 30
    while not is_ready():
        assert time.monotonic() < give_up, "the simulators didn't start"
        time.sleep(0.02)


def report_after(run, kind):
    """Checks that no simulator is left once the report begins, and that the run ends by `kind`."""
    first_line = run.stdout.readline()
    for pid in " ".join(lines_of("pids")).split():
        try:
            os.kill(int(pid), 0)
        except ProcessLookupError:
            continue
        raise AssertionError(f"process {pid} is still running")
    report = first_line + run.stdout.read()
    assert run.wait(20) == -kind, run.returncode
    return report


def interrupt(kind, log):
    run = start(NAMES, 2, log)
    wait_until(lambda: len(lines_of("pids")) == 2)
    run.send_signal(kind)
    return report_after(run, kind)


with open("simulator", "w") as script:
    script.write(SIMULATOR)
os.chmod("simulator", 0o755)

for kind in SIGNALS:
    with open("log", "w") as log:
        assert interrupt(kind, log) == REPORT
    outcomes = [entry for entry in map(json.loads, lines_of("log")) if "why" in entry]
    assert sorted(entry["recipe"] for entry in outcomes) == ["printed", "running"]

# The report comes even if the log is full, and is never read.
assert interrupt(signal.SIGINT, subprocess.PIPE) == REPORT

# A terminal sends its Ctrl-C to every process in the foreground, and not just to the program.
keyboard, terminal = pty.openpty()
run = start(NAMES, 2, subprocess.DEVNULL, terminal)
wait_until(lambda: len(lines_of("pids")) == 2)
os.write(keyboard, b"\x03")
assert report_after(run, signal.SIGINT) == REPORT

# A trial that's waiting for open files hasn't started, and isn't blamed for it.
names = [f"r{number}" for number in range(60)]
with open("log", "w") as log:
    run = start(names, 60, log, max_files=100)
wait_until(lambda: any("too many files" in line for line in lines_of("log")))
started = sum("starting trial" in line for line in lines_of("log"))
wait_until(lambda: len(lines_of("pids")) == started)
run.send_signal(signal.SIGINT)
rows = [row.split(None, 1) for row in report_after(run, signal.SIGINT).splitlines()[5:]]
assert [name for name, _ in rows] == names
whys = [rest.removesuffix("-").strip() for _, rest in rows]
assert whys[:started] == ["killed when the run was interrupted"] * started
assert whys[started:] == ["the run ended before its turn"] * (60 - started), whys[started]
