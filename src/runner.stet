// Runs one simulator for each recipe, from a single loop that owns all the processes.
import children { Children }
import exec
import logging
import streams { LineReader }
import system
import tasks
import ./log_writer { Backlog }
import ./outcome { Ending }
import ./plan { Candidate }
import ./ranking { Trial }
import ./schedule { Limit, Schedule }
import ./transcript { Transcript }

// One simulator that never ends its line mustn't use up the memory that every trial depends on.
const max_line_bytes = 1 << 20

// How long a simulator's own helper processes get to exit after it has.
const helper_grace = 1s

// How long a killed simulator gets to disappear. It takes longer only if it's stuck in the system,
// as on a dead disk.
const kill_wait = 5s

// How long one trial's lines are read for, before the other trials and the deadlines get a turn.
const reading_turn = 200us

// What has come from one of a simulator's streams, and hasn't been read as lines yet.
type Inbox { bytes: List<u8> = [], lines: LineReader = LineReader.new(max_line_bytes) }

// A trial runs until its process has exited and all its lines have been read.
type RunningTrial {
  candidate: Candidate,
  began: MonotonicTime,
  transcript: Transcript = Transcript.new(),
  output: Inbox = Inbox {},
  errors: Inbox = Inbox {},
  has_unread: Bool = false,
  unlogged_lines: Int = 0,
  ending: Ending? = none,
}

type Runner {
  candidates: [Candidate],
  deadline: Duration,
  schedule: Schedule,
  processes: Children<Size> = Children.new(max_queued_bytes: system.no_limit),
  running: Map<Size, RunningTrial> = Map(),
  ended: Map<Size, Trial> = Map(),
}
  claim @schedule.total == @candidates.size
  // Nothing is ever filed under another recipe's number.
  claim every index, trial in @running {
    index < @candidates.size and identical(trial.candidate, @candidates[index])
  }
  claim every index, trial in @ended {
    index < @candidates.size and is_trial_of(trial, @candidates[index])
  }

spec fn is_trial_of(trial: Trial, candidate: Candidate) -> Bool {
  trial.name == candidate.name and identical(trial.chemical_cost, candidate.chemical_cost)
}

// Returns a trial for each candidate, in the same order, even if the task is canceled. `deadline`
// counts from a trial's own start.
pub fn run(
  simulator: Command,
  candidates: [Candidate],
  limit: Limit,
  deadline: Duration,
) -> List<Trial> {
  claim result.size == candidates.size
  claim every index, trial in result { is_trial_of(trial, candidates[index]) }

  // Recipes are started in order, each at most once, and only when the schedule has a place.
  claim before Runner.start(_, index, _) {
    index == Runner.start.calls.size
      and last Schedule.start_next returned some(next)
      and next == index
  }

  claim before Schedule.start_next(schedule) { schedule.limit == limit }
  claim never uses exec.start except [Runner.start]

  // A place is given back only when its own process is known to be gone.
  claim before Schedule.release(_, index) {
    last Children<Size>.next returned some(:exited(key, ending))
      and key == index
      and ending.stop_result is not some(:timed_out)
  }

  // A simulator is sent its own recipe and no other, and gets the deadline that was asked for.
  claim before Children<Size>.send(_, index, bytes) {
    index < candidates.size and bytes == candidates[index].input.bytes
  }

  claim before Children<Size>.add(_, _, _, timeout, _) { timeout == deadline }
  claim before outcome.judge(_, allowed, _) { allowed == deadline }

  var runner = Runner { candidates, deadline, schedule: Schedule.new(limit, candidates.size) }
  while not tasks.is_canceled() {
    if not runner.is_far_behind() and runner.schedule.start_next() is some(index) {
      runner.start(index, simulator)

      // Recipes are written and deadlines are enforced only in a turn. Without this one, the first
      // trials of a large batch would spend their time waiting for the rest to start.
      runner.take_turn(may_wait: false)
    } else if runner.running.is_empty() {
      break
    } else {
      runner.take_turn(may_wait: true)
    }
  }

  runner.kill_running()
  List.filled_by(candidates.size, index => {
    if index >= runner.schedule.started { return never_started(candidates[index]) }
    runner.ended.get(index) else panic("every trial that started has ended")
  })
}

fn never_started(candidate: Candidate) -> Trial {
  Trial {
    name: candidate.name,
    chemical_cost: candidate.chemical_cost,
    outcome: :unfinished(:never_started),
  }
}

// No trial starts while this is so, or the output of those that have exited could pile up.
fn Runner.is_far_behind(self) -> Bool {
  @running.count((_, trial) => trial.ending is not none) >= @schedule.limit
}

fn Runner.kill_running(edit self) {
  tasks.uncanceled(forever, () => {
    for index in @running.keys() { @processes.stop(index) }
    while not @running.is_empty() { @take_turn(may_wait: true) }
  })
}

fn Runner.start(edit self, index: Size, simulator: Command) {
  proved require index < @candidates.size
  claim before exec.start(_, _) { not (exec.start returned :started(_)) }
  claim Children.add.calls.size <= 1 and Children.send.calls.size <= 1
  claim before Children<Size>.add(_, key, _, _, _) { key == index }
  claim before Children<Size>.send(_, key, _) { key == index }
  claim after exec.start(_, _) returned :started(_) { Children.add called and Children.send called }

  candidate = @candidates[index]
  started = @start_process(simulator) else {
    @ended[index] = never_started(candidate)
    return
  }

  logging.info("starting trial", [("recipe", "{candidate.name}"), ("deadline", "{@deadline}")])
  stop = exec.StopOptions { grace: 0s, after_kill: kill_wait }
  @running[index] = RunningTrial { candidate, began: Clock.monotonic() }
  is_new = @processes.add(index, started, @deadline, stop)
  if not is_new { panic("each trial starts once") }

  match @processes.send(index, candidate.input) {
    :queued => @processes.close(index)
    :closed => {}  // It didn't start, and its exit event will say why.
    :full => panic("the queue has no limit")
  }
}

// The system may run out of open files before the limit is reached. That's no fault of the
// recipe's, so this tries again each time another trial ends. It doesn't after :busy, when the
// simulator may have started. Returns none if the run is interrupted while it waits.
fn Runner.start_process(edit self, simulator: Command) -> exec.StartResult? {
  options = exec.Start {
    input: :pipe,
    output: :pipe,
    error: :pipe,
    // The simulator may be a script, and a kill has to reach all of it.
    group: :tree(helper_grace),
    input_permit: exec.any_input(),
  }

  loop {
    started = exec.start(simulator, options)
    if started is not :failed(:too_many) or @running.is_empty() { return started }

    logging.warn("too many files are open, so the next trial waits for one to end")
    were_running = @running.size
    while @running.size == were_running {
      if tasks.is_canceled() { return none }
      @take_turn(may_wait: true)
    }
  }
}

// Serves every simulator once. It takes little time, however much they print.
fn Runner.take_turn(edit self, may_wait: Bool) {
  if may_wait and not @running.any((_, trial) => trial.has_unread) {
    @processes.wait()
  } else {
    _ = tasks.yield_now()  // The log and Ctrl-C need their turns too.
    tasks.limit_waits(0s, () => @processes.wait())
  }

  @handle_events()
  for index in @running.keys() { @read_lines(index) }
}

fn Runner.handle_events(edit self) {
  // Only the exit of a trial's own process can end it.
  claim before RunningTrial.note_exit(trial, ending) {
    last Children<Size>.next returned some(:exited(index, exit))
      and identical(ending, exit)
      and index < (old @candidates).size
      and identical(trial.candidate, (old @candidates)[index])
  }

  while @processes.next() is some(event) {
    match take event {
      :output(index, bytes) => {
        edit trial = @running.get(index) else panic("only a running trial has events")
        trial.output.bytes.append(bytes)
        trial.has_unread = true
      }
      :error(index, bytes) => {
        edit trial = @running.get(index) else panic("only a running trial has events")
        trial.errors.bytes.append(bytes)
        trial.has_unread = true
      }
      :writable(_) => {}
      :exited(index, ending) => {
        edit trial = @running.get(index) else panic("only a running trial has events")
        if ending.stop_result is some(:timed_out) {
          // Starting another in its place could break the limit.
          logging.error("simulator outlived its kill, and keeps its place", [
            ("recipe", "{trial.candidate.name}"),
          ])
        } else {
          @schedule.release(index)
        }

        trial.note_exit(ending)
      }
    }
  }
}

// Reads some of a trial's lines, and ends the trial if they were its last.
fn Runner.read_lines(edit self, index: Size) {
  // It's judged by the exit that was noted for it.
  claim before RunningTrial.finish(_, ending, _) {
    (old @running).get(index) is some(trial) and identical(trial.ending, some(ending))
  }

  edit trial = @running.get(index) else panic("only a running trial is read")
  if not trial.has_unread { return }
  turn_ends = Clock.monotonic() + reading_turn
  while trial.has_unread and Clock.monotonic() < turn_ends { trial.read_line() }

  // A simulator that prints faster than it's read has to wait, and nobody else does.
  @processes.pause(index, :output, on: trial.has_unread)
  @processes.pause(index, :error, on: trial.has_unread)

  if not trial.has_unread and trial.ending is some(ending) {
    @ended[index] = trial.finish(ending, @deadline)
    _ = @running.swap_remove(index)
  }
}

fn Inbox.next_line(edit self, is_last: Bool) -> Bool {
  @lines.next_from_buffer(edit @bytes, is_last)
}

fn RunningTrial.note_exit(edit self, take run: exec.RunResult) {
  claim @ending is some(ending) and identical(ending.run, old run)

  @ending = Ending { run, seen_after: Clock.monotonic() - @began }
  @has_unread = true  // Its last line may have no line ending.
}

fn RunningTrial.read_line(edit self) { @has_unread = @read_output_line() or @read_error_line() }

// Returns false if there's no whole line to read.
fn RunningTrial.read_output_line(edit self) -> Bool {
  has_line = @output.next_line(is_last: @ending is not none) catch _ {
    @transcript.add_long_line()
    return true
  }

  if not has_line { return false }
  line = @output.lines.line().utf8_lossy()
  @log_line(:debug, "simulator output", line)
  @transcript.add_line(line)
  true
}

// Returns false if there's no whole line to read.
fn RunningTrial.read_error_line(edit self) -> Bool {
  has_line = @errors.next_line(is_last: @ending is not none) catch too_long {
    logging.warn("simulator error output skipped", [
      ("recipe", "{@candidate.name}"),
      ("why", "{too_long}"),
    ])
    return true
  }

  if not has_line { return false }
  line = @errors.lines.line().utf8_lossy()
  @log_line(:warn, "simulator error output", line)
  true
}

fn RunningTrial.log_line(edit self, level: logging.Level, message: LogLine, line: Str) {
  if not Log.is_enabled(level) { return }
  if Backlog.has_room() {
    logging.log(level, message, [("recipe", "{@candidate.name}"), ("line", "{line}")])
  } else {
    @unlogged_lines += 1
  }
}

fn RunningTrial.finish(self, ending: Ending, deadline: Duration) -> Trial {
  // A second result may be among the lines that haven't been read.
  proved require not @has_unread
  claim is_trial_of(result, @candidate)
  claim identical(result.outcome, outcome.judge(ending, deadline, @transcript.reported))
  claim if result.outcome is :scored(_) {
    ending.run.status is :exited(0) and ending.run.complete and ending.seen_after <= deadline
  }

  name = @candidate.name
  if @unlogged_lines > 0 {
    logging.warn("simulator lines left out, since the log wasn't being read", [
      ("recipe", "{name}"),
      ("count", "{@unlogged_lines}"),
    ])
  }

  if ending.run.status is :timed_out {
    logging.warn("trial killed at deadline", [("recipe", "{name}")])
  }

  verdict = outcome.judge(ending, deadline, @transcript.reported)
  match verdict {
    :scored(_) => logging.info("trial scored", [("recipe", "{name}")])
    :unfinished(reason) =>
      logging.warn("trial unfinished", [("recipe", "{name}"), ("why", "{reason.explain()}")])
  }

  Trial {
    name,
    chemical_cost: @candidate.chemical_cost,
    outcome: verdict,
    last_progress: @transcript.last_progress,
  }
}
