# recipe-trials

Helps you choose a cleaning routine for fouled membranes. It runs your simulator once for each
candidate recipe, several at a time, and ranks the recipes by recovered permeability: the cleaned
flux divided by the clean-membrane flux. Equal recoveries go by lower chemical cost, then by name.
A trial that's killed, crashes or gives a bad result is listed as unfinished, and never scored.

## Running it

Build it with `stet build -o tmp/recipe-trials`. The example's toy simulator needs Python 3.

    tmp/recipe-trials example/plan.json --simulator example/toy-simulator.py --jobs 3 --deadline 2s 2> trials.log

```
Ranking
rank  recipe            recovery  chemical cost  cleaned flux  clean-membrane flux
   1  bleach then acid  0.970100        24.5000         97.01               100.00
   2  quick bleach      0.578400         1.4000         57.84               100.00
   3  strong and short  0.578400         2.8000         57.84               100.00

Unfinished
recipe          why                                                          last progress
overnight soak  killed at its deadline                                       soaking in hypochlorite
shock dose      rejected result: recovery 110.20 / 100.00 is outside 0 to 1  soaking in hypochlorite
```

- `--jobs` is the most trials that may run at once.
- `--deadline` counts from each trial's own start, and progress doesn't put it off. The trial is
  then killed, with every process that it started.
- The report goes to standard output. Standard error gets a JSON line for each start, deadline kill
  and outcome, and for each line of a simulator's own errors. `--verbose` adds its progress.
- Ctrl-C kills the running trials, and still writes the report.
- The exit code is 0 if every trial was scored, 1 if some are unfinished, 2 if nothing was run
  because of a mistake in the command or the plan, and 3 if the report couldn't be written.

## The plan

[example/plan.json](example/plan.json) shows every field, and all are required. Each recipe has its
own name and a list of steps. A step makes up one bath of `bath_litres` with one chemical, soaks,
and then flushes. Its cost is the dose × `bath_litres` × that chemical's price per kilogram, with
milligrams converted to kilograms, and a recipe's chemical cost is the sum over its steps.

## The simulator

It's started with no arguments, so wrap it in a script if it needs some. Its input is one line of
JSON, with the recipe's `name` and `steps` and the plan's `bath_litres`. It has to print exactly
one line like this, with both fluxes in the same unit, and exit with 0:

    result cleaned_flux=82.5 clean_membrane_flux=1.0e2

Any line whose first word isn't `result` is progress.

## What's proved, and what's only tested

Proved, for every input:
- A trial is scored exactly when its process exited by itself with 0, all its output was read, and
  the fluxes that were found in it give a recovery from zero to one, over a clean-membrane flux
  above zero. Finding the fluxes and reading their digits is only tested.
- A recovery is exactly the one flux divided by the other, never clipped or rounded.
- The ranking has each scored trial once and no other, in order of higher recovery, then lower
  cost, then name. Working out the cost and printing the tables are only tested.
- The schedule starts each trial at most once, and never counts more as running than the limit.
  That the real processes follow the schedule is only tested.

Only tested, on simulated and real processes: that each simulator gets its own recipe, that a
stalled trial is killed at its deadline and before its entry is written, and that every recipe is
in the report. Ctrl-C is tested on simulated processes.
