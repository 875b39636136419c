import cli
import exec
import io
import logging
import sockets
import system
import tasks
import ./log_writer { Backlog }
import ./plan { Candidate }
import ./ranking
import ./report
import ./runner
import ./schedule { Limit }

const all_scored: u8 = 0
const some_unfinished: u8 = 1
const nothing_run: u8 = 2
const report_lost: u8 = 3

// After Ctrl-C, how long there is to kill the trials and write the report.
const shutdown_grace = 30s

type Deadline = Duration where it > 0s, "has to be longer than zero"

// Runs a simulator for each cleaning recipe, and ranks the recipes by recovered permeability.
data Options {
  plan_file: cli.File,     // the recipes and the chemical prices, as JSON
  simulator: cli.Setting,  // the program that plays out one recipe
  jobs: Limit,             // how many trials may run at once
  deadline: Deadline,      // how long a trial may run before it's killed, such as 90s or 10m
  verbose: Bool,           // also log every line that a simulator prints
}

Options is cli.Cli {
  plan_file as "PLAN"
  simulator as "--simulator PROGRAM"
  jobs as "-j --jobs N"
  deadline as "--deadline TIME"
  verbose as "-v --verbose"
}

fn run_and_report(simulator: Command, candidates: [Candidate], options: Options) -> u8 {
  logger = logging.JsonLogger.new(min_level: if options.verbose { :debug } else { :info })
  var trials = List<ranking.Trial>()
  with Backlog = log_writer.Unsent.for_standard_error(),
      Log = log_writer.ToBacklog {},
      Log = logger {
    trials = log_writer.send_during(() => {
      runner.run(simulator, candidates, options.jobs, options.deadline)
    })
  }

  // An interrupted run still reports the trials that it finished.
  tasks.uncanceled(forever, () => io.write_stdout(report.text(trials))) catch e {
    return io.report(report_lost, "recipe-trials: the report couldn't be written: {e}")
  }

  if trials.all(trial => trial.outcome is :scored(_)) { all_scored } else { some_unfinished }
}

fn main() -> u8 {
  options = cli.read<Options>("recipe-trials") catch e { return cli.report(e) }
  source = io.read(options.plan_file.path()) catch e {
    return io.report(nothing_run, "recipe-trials: {e}")
  }

  candidates = plan.read(source) catch e {
    return io.report(nothing_run, "recipe-trials: {options.plan_file.text()}: {e}")
  }

  simulator: Command = "{options.simulator.setting()}"
  exec.check_exists(simulator) catch e {
    return io.report(nothing_run, "recipe-trials: can't run {options.simulator.text()}: {e}")
  }

  (exit_code, received) = sockets.until_signal([:int, :term, :hup], shutdown_grace, () => {
    run_and_report(simulator, candidates, options)
  })

  if received is some(signal) { Signals.exit_with_signal(signal) }
  exit_code
}
