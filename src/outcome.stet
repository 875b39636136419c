// Decides whether a trial gets a score. No other module can make one.
import exec
import system
import ./fraction { Fraction }
import ./transcript { Flaw, Fluxes, Reported }

pub type Score { pub readonly fluxes: Fluxes, pub readonly recovery: Fraction }
  // A recovery is from zero to one.
  claim 0 <= @recovery.top() <= @recovery.bottom()
  // It's exactly the cleaned flux over the clean-membrane flux, so it can't have been clipped.
  claim @recovery.top() == @fluxes.cleaned.value.top() * @fluxes.clean_membrane.value.bottom()
  claim @recovery.bottom() == @fluxes.cleaned.value.bottom() * @fluxes.clean_membrane.value.top()

// How a trial's process ended, and how long after its start that was seen. If the run was held up
// meanwhile, as by Ctrl-Z, nothing says how much sooner it really ended.
pub data Ending { run: exec.RunResult, seen_after: Duration }

pub type Outcome = scored(Score) | unfinished(Reason)

pub type Reason =
  | past_deadline
  | seen_late
  | interrupted
  | never_started
  | not_runnable
  | start_failed(system.FsError)
  | needs_terminal
  | exit_code(Int)
  | signal(Int)
  | left_processes
  | malformed(Flaw)
  | no_baseline(Fluxes)  // The clean-membrane flux is zero or less.
  | out_of_range(Fluxes)

spec fn is_in_range(fluxes: Fluxes) -> Bool {
  fluxes.clean_membrane.value.top() > 0
    and fluxes.cleaned.value.top() >= 0
    and not fluxes.clean_membrane.value.is_below(fluxes.cleaned.value)
}

pub fn score(fluxes: Fluxes) -> Outcome {
  claim (result is :scored(_)) == is_in_range(fluxes)
  claim if result is :scored(given) { identical(given.fluxes, fluxes) }

  cleaned = fluxes.cleaned.value
  baseline = fluxes.clean_membrane.value
  if not baseline.is_positive() { return :unfinished(:no_baseline(fluxes)) }
  if cleaned.is_negative() or cleaned.compare(baseline) > 0 {
    return :unfinished(:out_of_range(fluxes))
  }

  :scored(Score { fluxes, recovery: cleaned.divided_by(baseline) })
}

// How the process ended comes first, since a simulator may print a result and then hang or crash.
pub fn judge(ending: Ending, deadline: Duration, reported: Reported) -> Outcome {
  claim (result is :scored(_))
    == (ending.run.status is :exited(0)
      and ending.run.complete
      and ending.seen_after <= deadline
      and reported is :fluxes(fluxes)
      and is_in_range(fluxes))
  claim if result is :scored(given) {
    reported is :fluxes(fluxes) and identical(given.fluxes, fluxes)
  }

  match ending.run.status {
    :exited(0) if not ending.run.complete => :unfinished(:left_processes)
    :exited(0) if ending.seen_after > deadline => :unfinished(:seen_late)
    :exited(0) => match reported {
      :fluxes(fluxes) => score(fluxes)
      :flawed(flaw) => :unfinished(:malformed(flaw))
    }
    :exited(code) => :unfinished(:exit_code(code))
    :killed(signal) => :unfinished(:signal(signal))
    :timed_out => :unfinished(:past_deadline)
    :canceled => :unfinished(:interrupted)
    :not_runnable => :unfinished(:not_runnable)
    :failed(cause) => :unfinished(:start_failed(cause))
    :needs_terminal => :unfinished(:needs_terminal)
    :too_large => panic("a trial has no limit on its output")
  }
}

pub fn Reason.explain(self) -> Text {
  match self {
    :past_deadline => "killed at its deadline"
    :seen_late => "wasn't seen to end by its deadline"
    :interrupted => "killed when the run was interrupted"
    :never_started => "the run ended before its turn"
    :not_runnable => "couldn't start: the simulator isn't a program"
    :start_failed(cause) => "couldn't start: {cause}"
    :needs_terminal => "killed when it tried to use the terminal"
    :exit_code(code) => "crashed with exit code {code}"
    :signal(signal) => "crashed with signal {signal}"
    :left_processes => "exited while processes that it started were still running"
    :malformed(flaw) => "malformed result: {flaw.message}"
    :no_baseline(fluxes) =>
      "rejected result: clean-membrane flux {fluxes.clean_membrane.text} isn't above 0"
    :out_of_range(fluxes) => "rejected result: recovery {fluxes.cleaned.text} / {fluxes.clean_membrane.text} is outside 0 to 1"
  }
}
