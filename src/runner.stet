// Runs one simulator for each recipe, from a single loop that owns all the processes.
import children { Children }
import exec
import logging
import streams { LineReader }
import system
import tasks
import ./log_writer { Backlog }
import ./outcome
import ./plan { Candidate }
import ./ranking { Trial }
import ./schedule { Limit, Schedule }
import ./transcript { Transcript }

// One simulator that never ends its line mustn't use up the memory that every trial depends on.
const max_line_bytes = 1 << 20

// How long a simulator's own helper processes get to exit after it has.
const helper_grace = 1s

// How long a killed simulator gets to disappear. It takes longer only if it's stuck in the system,
// as on a dead disk.
const kill_wait = 5s

type RunningTrial {
  candidate: Candidate,
  transcript: Transcript = Transcript.new(),
  output: LineReader = LineReader.new(max_line_bytes),
  errors: LineReader = LineReader.new(max_line_bytes),
  unlogged_lines: Int = 0,
}

type Runner {
  candidates: [Candidate],
  schedule: Schedule,
  processes: Children<Size> = Children.new(max_queued_bytes: system.no_limit),
  running: Map<Size, RunningTrial> = Map(),
  ended: Map<Size, Trial> = Map(),
}
  claim @schedule.total == @candidates.size
  // Nothing is ever filed under another recipe's number.
  claim every index, trial in @running {
    index < @candidates.size and identical(trial.candidate, @candidates[index])
  }
  claim every index, trial in @ended {
    index < @candidates.size and is_trial_of(trial, @candidates[index])
  }

spec fn is_trial_of(trial: Trial, candidate: Candidate) -> Bool {
  trial.name == candidate.name and identical(trial.chemical_cost, candidate.chemical_cost)
}

// Returns a trial for each candidate, in the same order, even if the task is canceled. `deadline`
// counts from a trial's own start.
pub fn run(
  simulator: Command,
  candidates: [Candidate],
  limit: Limit,
  deadline: Duration,
) -> List<Trial> {
  claim result.size == candidates.size
  claim every index, trial in result { is_trial_of(trial, candidates[index]) }

  // Recipes are started in order, each at most once, and only when the schedule has a place.
  claim before Runner.start(_, index, _, _) {
    index == Runner.start.calls.size
      and last Schedule.start_next returned some(next)
      and next == index
  }

  claim before Schedule.start_next(schedule) { schedule.limit == limit }
  claim never uses exec.start except [Runner.start]

  // A place is given back only when its own process is known to be gone.
  claim before Schedule.release(_, index) {
    last Children<Size>.next returned some(:exited(key, ending))
      and key == index
      and ending.stop_result is not some(:timed_out)
  }

  // A simulator is sent its own recipe and no other, and gets the deadline that was asked for.
  claim before Children<Size>.send(_, index, bytes) {
    index < candidates.size and bytes == candidates[index].input.bytes
  }

  claim before Children<Size>.add(_, _, _, timeout, _) { timeout == deadline }

  var runner = Runner { candidates, schedule: Schedule.new(limit, candidates.size) }
  while not tasks.is_canceled() {
    if runner.schedule.start_next() is some(index) {
      runner.start(index, simulator, deadline)

      // Recipes are written and deadlines are enforced only in a wait. Without this one, the first
      // trials of a large batch would spend their time waiting for the rest to start.
      tasks.limit_waits(0s, () => runner.processes.wait())
    } else if runner.processes.is_empty() {
      break
    } else {
      runner.processes.wait()
    }

    runner.handle_events()
  }

  runner.kill_running()
  List.filled_by(candidates.size, index => {
    if index >= runner.schedule.started { return never_started(candidates[index]) }
    runner.ended.get(index) else panic("every trial that started has ended")
  })
}

fn never_started(candidate: Candidate) -> Trial {
  Trial {
    name: candidate.name,
    chemical_cost: candidate.chemical_cost,
    outcome: :unfinished(:never_started),
  }
}

fn Runner.kill_running(edit self) {
  tasks.uncanceled(forever, () => {
    for index in @running.keys() { @processes.stop(index) }
    while not @processes.is_empty() {
      @processes.wait()
      @handle_events()
    }
  })
}

fn Runner.start(edit self, index: Size, simulator: Command, deadline: Duration) {
  proved require index < @candidates.size
  claim before exec.start(_, _) { not (exec.start returned :started(_)) }
  claim Children.add.calls.size <= 1 and Children.send.calls.size <= 1
  claim before Children<Size>.add(_, key, _, _, _) { key == index }
  claim before Children<Size>.send(_, key, _) { key == index }
  claim after exec.start(_, _) returned :started(_) { Children.add called and Children.send called }

  candidate = @candidates[index]
  started = @start_process(simulator) else {
    @ended[index] = never_started(candidate)
    return
  }

  logging.info("starting trial", [("recipe", "{candidate.name}"), ("deadline", "{deadline}")])
  stop = exec.StopOptions { grace: 0s, after_kill: kill_wait }
  is_new = @processes.add(index, started, deadline, stop)
  if not is_new { panic("each trial starts once") }
  @running[index] = RunningTrial { candidate }

  match @processes.send(index, candidate.input) {
    :queued => @processes.close(index)
    :closed => {}  // It didn't start, and its exit event will say why.
    :full => panic("the queue has no limit")
  }
}

// The system may run out of open files before the limit is reached. That's no fault of the
// recipe's, so this tries again each time another trial ends. It doesn't after :busy, when the
// simulator may have started. Returns none if the run is interrupted while it waits.
fn Runner.start_process(edit self, simulator: Command) -> exec.StartResult? {
  options = exec.Start {
    input: :pipe,
    output: :pipe,
    error: :pipe,
    // The simulator may be a script, and a kill has to reach all of it.
    group: :tree(helper_grace),
    input_permit: exec.any_input(),
  }

  loop {
    started = exec.start(simulator, options)
    if started is not :failed(:too_many) or @running.is_empty() { return started }

    logging.warn("too many files are open, so the next trial waits for one to end")
    were_running = @running.size
    while @running.size == were_running {
      if tasks.is_canceled() { return none }
      @processes.wait()
      @handle_events()
    }
  }
}

fn Runner.handle_events(edit self) {
  // Only the exit of a trial's own process can end it.
  claim before RunningTrial.finish(trial, ending) {
    last Children<Size>.next returned some(:exited(index, exit))
      and identical(ending, exit)
      and index < (old @candidates).size
      and identical(trial.candidate, (old @candidates)[index])
  }

  while @processes.next() is some(event) {
    match take event {
      :output(index, bytes) => {
        edit trial = @running.get(index) else panic("only a running trial has events")
        trial.read_output(bytes, is_last: false)
      }
      :error(index, bytes) => {
        edit trial = @running.get(index) else panic("only a running trial has events")
        trial.read_errors(bytes, is_last: false)
      }
      :writable(_) => {}
      :exited(index, ending) => {
        trial = @running.swap_remove(index) else panic("only a running trial has events")
        if ending.stop_result is some(:timed_out) {
          // Starting another in its place could break the limit.
          logging.error("simulator outlived its kill, and keeps its place", [
            ("recipe", "{trial.candidate.name}"),
          ])
        } else {
          @schedule.release(index)
        }

        @ended[index] = trial.finish(ending)
      }
    }
  }
}

fn RunningTrial.read_output(edit self, take bytes: List<u8>, is_last: Bool) {
  loop {
    has_line = @output.next_from_buffer(edit bytes, is_last) catch _ {
      @transcript.add_long_line()
      continue
    }

    if not has_line { return }
    line = @output.line().utf8_lossy()
    @log_line(:debug, "simulator output", line)
    @transcript.add_line(line)
  }
}

fn RunningTrial.read_errors(edit self, take bytes: List<u8>, is_last: Bool) {
  loop {
    has_line = @errors.next_from_buffer(edit bytes, is_last) catch too_long {
      logging.warn("simulator error output skipped", [
        ("recipe", "{@candidate.name}"),
        ("why", "{too_long}"),
      ])
      continue
    }

    if not has_line { return }
    line = @errors.line().utf8_lossy()
    @log_line(:warn, "simulator error output", line)
  }
}

fn RunningTrial.log_line(edit self, level: logging.Level, message: LogLine, line: Str) {
  if not Log.is_enabled(level) { return }
  if Backlog.has_room() {
    logging.log(level, message, [("recipe", "{@candidate.name}"), ("line", "{line}")])
  } else {
    @unlogged_lines += 1
  }
}

fn RunningTrial.finish(take self, ending: exec.RunResult) -> Trial {
  claim is_trial_of(result, old @candidate)
  claim if result.outcome is :scored(_) { ending.status is :exited(0) and ending.complete }

  @read_output([], is_last: true)
  @read_errors([], is_last: true)

  name = @candidate.name
  if @unlogged_lines > 0 {
    logging.warn("simulator lines left out, since the log wasn't being read", [
      ("recipe", "{name}"),
      ("count", "{@unlogged_lines}"),
    ])
  }

  if ending.status is :timed_out {
    logging.warn("trial killed at deadline", [("recipe", "{name}")])
  }

  verdict = outcome.judge(ending, @transcript.reported)
  match verdict {
    :scored(_) => logging.info("trial scored", [("recipe", "{name}")])
    :unfinished(reason) =>
      logging.warn("trial unfinished", [("recipe", "{name}"), ("why", "{reason.explain()}")])
  }

  Trial {
    name,
    chemical_cost: @candidate.chemical_cost,
    outcome: verdict,
    last_progress: @transcript.last_progress,
  }
}
