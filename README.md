# recipe-trials

Helps you choose a cleaning routine for fouled membranes. It runs your simulator once for each
candidate recipe, several at a time, and ranks the recipes by recovered permeability: the cleaned
flux divided by the clean-membrane flux. Equal recoveries go by lower chemical cost, then by name.
A trial that's killed, crashes or gives a bad result is listed as unfinished, and never scored.

## Running it

Build it with `stet build -o tmp/recipe-trials`. The example's toy simulator needs Python 3.

    tmp/recipe-trials example/plan.json --simulator example/toy-simulator.py --jobs 3 --deadline 2s 2> trials.log

```
Ranking
rank  recipe            recovery  chemical cost  cleaned flux  clean-membrane flux
   1  bleach then acid  0.970100        24.5000         97.01               100.00
   2  quick bleach      0.578400         1.4000         57.84               100.00
   3  strong and short  0.578400         2.8000         57.84               100.00

Unfinished
recipe          why                                                          last progress
overnight soak  killed at its deadline                                       soaking in hypochlorite
shock dose      rejected result: recovery 110.20 / 100.00 is outside 0 to 1  soaking in hypochlorite
```

- `--jobs` is the most trials that may run at once.
- `--deadline` counts from each trial's own start, and progress doesn't put it off. The trial is
  then killed, with every process that it started. Don't leave the run suspended by Ctrl-Z: the
  deadlines keep running, and a trial that isn't seen to end in time isn't scored.
- The report goes to standard output. Standard error gets a JSON line for each start, deadline kill
  and outcome, and for each line of a simulator's own errors. `--verbose` adds its progress. The
  trials carry on while nobody reads that log, but the report waits for it.
- Ctrl-C kills the running trials, and still writes the report.
- The exit code is 0 if every trial was scored, 1 if some are unfinished, 2 if nothing was run
  because of a mistake in the command or the plan, and 3 if the report couldn't be written.

## The plan

[example/plan.json](example/plan.json) shows every field, and all are required. Each recipe has its
own name and a list of steps. A step makes up one bath of `bath_litres` with one chemical, soaks,
and then flushes. Its cost is the dose × `bath_litres` × that chemical's price per kilogram, with
milligrams converted to kilograms, and a recipe's chemical cost is the sum over its steps.

## The simulator

It's started with no arguments, so wrap it in a script if it needs some. Start it there with `exec`,
or the script may hide a crash. Its input is one line of JSON, with the recipe's `name` and `steps`
and the plan's `bath_litres`. It has to print exactly one line like this, with both fluxes in the
same unit, and exit with 0:

    result cleaned_flux=82.5 clean_membrane_flux=1.0e2

Any line whose first word isn't `result` is progress.

## What's proved, and what's only tested

Proved, for every input:
- A trial is scored exactly when its process was seen to exit with 0 by its deadline, all its output
  came, and the fluxes that were found in it give a recovery from zero to one, over a clean-membrane
  flux above zero. Timing the exit is only tested.
- Fluxes are only taken from a result line, each under its own name. A second result line, or a line
  that's too long, spoils them, and progress never does. Only tested: splitting the output into
  lines, reading every one of them, noticing that one is too long, reading digits, and that a good
  result line is accepted.
- At most 300 bytes of a trial's progress are kept for the report.
- A recovery is exactly the one flux divided by the other, never clipped or rounded.
- A recipe's chemical cost is exactly the sum that's given above, and never negative. Once a plan's
  JSON has been read, it's accepted exactly when its names differ and its chemicals have prices.
  Reading the JSON and its numbers is only tested.
- The ranking has each scored trial and no other, in order of higher recovery, then lower cost, then
  name. The other trials are listed in the plan's order, each with its own reason.
- Each recipe becomes one trial, with its own name and cost, even in an interrupted run. Each trial
  has exactly one row in the report's two tables, in those orders. Only tested: the rows' other
  cells, laying out and printing the tables, and main's passing each stage's answer to the next.
- At most one simulator is started for a recipe, and only when the schedule has a place, of which
  there are never more than the limit. A place is given back only when the process library reports
  that trial's process gone. A simulator is sent only the input that was made for its recipe, and is
  given the deadline that you set. Writing a recipe as JSON is only tested.

The proofs stop at Stet's process library, and don't say that a run ends or gives every recipe its
turn. These are only tested, on simulated and real processes:
- Every recipe gets its turn, and no more processes run at once than the limit.
- A stalled trial is killed at its deadline, and before its entry is written.
- Simulators that print without end don't keep the others from being read or killed on time.
- A trial that overran while the run was suspended isn't scored.
- Ctrl-C, SIGTERM and SIGHUP kill the running trials, and the report is still written.

That an unread log holds up no trial and changes no outcome is tested on real processes, with a
pipe, a terminal and a socket.

Checked as it runs: every trial that started has ended before the report is made. If one hadn't, the
program would stop with an error, and not leave it out.
