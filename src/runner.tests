import exec { FakeExec, FakeStreams, Script, ScriptStep, Scripts }
import sim
import system { FakeLog }
import ./fraction { Fraction }

with Exec, Scripts = FakeExec.new(), Net = FakeStreams.new(), Log = FakeLog.new()
with Backlog = log_writer.Unsent.for_standard_error()

const good_result = "result cleaned_flux=60 clean_membrane_flux=80\n"

// A simulator that reads its recipe, and then takes these steps.
fn simulator(take steps: List<ScriptStep>, code: Int = 0) -> Script {
  steps.insert(0, :read_to_end)
  Script { steps, code }
}

// Runs a recipe for each script. They're named r0, r1 and so on.
fn run_scripts(scripts: [Script], limit: Limit = 2, deadline: Duration = 10s) -> List<Trial> {
  for script in scripts { Exec.register_once("sim", script) }
  candidates = List.filled_by(scripts.size, index => {
    Candidate { name: "r{index}", chemical_cost: Fraction.whole(index), input: "recipe {index}\n" }
  })

  run("sim", candidates, limit, deadline)
}

fn verdicts(trials: [Trial]) -> List<Text> {
  trials.map(trial => match trial.outcome {
    :scored(score) => score.recovery.to_fixed(2)
    :unfinished(reason) => reason.explain()
  })
}

test "no recipes need no simulator" {
  expect run_scripts([]).is_empty()
  expect Exec.spawn never called
}

test "each simulator gets its own recipe, and each recipe its own result" {
  trials = run_scripts([
    simulator([
      :stdout("soak 1\nresult cleaned_"),
      :sleep(3s),
      :stdout("flux=1 clean_membrane_flux=4\r\n"),
    ]),
    simulator([
      :sleep(1s),
      :stdout("soak 2\n"),
      :stdout("result cleaned_flux=2 clean_membrane_flux=4"),
    ]),
    simulator([:stdout(good_result)]),
  ])

  expect verdicts(trials) == ["0.25", "0.50", "0.75"]
  expect trials.map(trial => (trial.name, trial.last_progress))
    == [("r0", "soak 1"), ("r1", "soak 2"), ("r2", none)]
  expect List.filled_by(3, n => Exec.stdin_of(n)) == ["recipe 0\n", "recipe 1\n", "recipe 2\n"]
}

test "a stalled trial is killed at its deadline, even if it has printed a result" {
  began = Clock.monotonic()
  stalled = Script {
    ..simulator([:stdout(each("", good_result)), :sleep(1h)]),
    ignores_signals: true,
  }

  expect verdicts(run_scripts([stalled])) == ["killed at its deadline"]
  expect 10s <= Clock.monotonic() - began < 10100ms
}

test "progress doesn't put off the deadline" {
  busy = simulator([:sleep(6s), :stdout("half\n"), :sleep(6s), :stdout(good_result)])
  expect verdicts(run_scripts([busy])) == ["killed at its deadline"]
}

test "time spent waiting for a turn doesn't count toward the deadline" {
  slow = simulator([:sleep(9s), :stdout(good_result)])
  expect verdicts(run_scripts([slow, slow, slow], limit: 1)) == ["0.75", "0.75", "0.75"]
}

test "a trial that goes wrong makes room for the next" {
  trials = run_scripts(
    scripts: [
      Script { runnable: false },
      simulator([:stdout(good_result)], code: 3),
      simulator([:stderr(good_result)]),
      simulator([:stdout("x".repeat(max_line_bytes) + "\n" + good_result)]),
      simulator([:stderr("x".repeat(max_line_bytes) + "\n"), :stdout(good_result)]),
    ],
    limit: 1,
  )

  expect verdicts(trials) == [
    "couldn't start: the simulator isn't a program",
    "crashed with exit code 3",
    "malformed result: it printed no result line",
    "malformed result: it printed a line that's too long to read",
    "0.75",
  ]
}

test "a second result or a long line spoils a good result, even with no line ending" {
  ending = each("\n", "")
  trials = run_scripts([
    simulator([:stdout(good_result), :sleep(1s), :stdout(good_result.trim() + ending)]),
    simulator([:stdout(good_result), :stdout("x".repeat(max_line_bytes + 1) + ending)]),
    simulator([:stdout(good_result), :stdout("x".repeat(max_line_bytes - 1) + ending)]),
  ])

  expect verdicts(trials) == [
    "malformed result: it printed more than one result line",
    "malformed result: it printed a line that's too long to read",
    "0.75",
  ]
}

test "a finished trial doesn't hold on to a huge progress line" {
  dump = "state {"0.123456,".repeat(100_000)} saved\n"
  [trial] = run_scripts([simulator([:stdout(dump + good_result)], code: each(0, 1))]) else {
    panic("there's one recipe")
  }

  kept = trial.last_progress else panic("it printed progress")
  expect kept.size < 1000
  expect kept.starts_with("state 0.123456,") and kept.ends_with("0.123456, saved")
}

test "a simulator that outlives its kill still counts toward the limit" {
  Exec.signal.answer_next(:done)  // The fake never gets the kill.
  trials = run_scripts([simulator([:sleep(1h)]), simulator([:stdout(good_result)])], limit: 1)
  expect verdicts(trials) == ["killed at its deadline", "the run ended before its turn"]
  expect Log.lines.has(`error: simulator outlived its kill, and keeps its place recipe="r0"`)
}

test "with no room for even one simulator, the trial is unfinished" {
  Exec.spawn.answer_next(:failed(:too_many))
  expect verdicts(run_scripts([simulator([])])) == ["couldn't start: too many files are open"]
}

test "the log has each start, deadline kill and outcome" {
  _ = run_scripts([
    simulator([:sleep(1h)]),
    simulator([:sleep(1s), :stderr("low pH"), :stdout(good_result)]),
  ])
  expect Log.lines.filter(line => not line.starts_with("debug")) == [
    `info: starting trial recipe="r0" deadline=10s`,
    `info: starting trial recipe="r1" deadline=10s`,
    `warn: simulator error output recipe="r1" line="low pH"`,
    `info: trial scored recipe="r1"`,
    `warn: trial killed at deadline recipe="r0"`,
    `warn: trial unfinished recipe="r0" why="killed at its deadline"`,
  ]
}

test "a full log leaves out only a simulator's own lines, and they're still read" {
  for _ in 0..3 { Backlog.has_room.answer_next(false) }
  trials = run_scripts([simulator([:stderr("low pH\n"), :stdout("soak 1\n" + good_result)])])
  expect verdicts(trials) == ["0.75"] and trials[0].last_progress == "soak 1"
  expect Log.lines == [
    `info: starting trial recipe="r0" deadline=10s`,
    `warn: simulator lines left out, since the log wasn't being read recipe="r0" count=3`,
    `info: trial scored recipe="r0"`,
  ]
}

// A log that holds up the whole program for each line, as the work of writing one does.
shared type SlowLog { written: List<(Text, MonotonicTime)> = [] }

SlowLog is Log {
  fn is_enabled(self, _level: system.LogLevel) -> Bool { true }

  fn line(edit self, line: LogLine) {
    Sim.block_core(10)
    @written.push((copy line, Clock.monotonic()))
  }

  fn record(edit self, record: system.LogRecord) { @line(record.text()) }
}

fn SlowLog.time_of(self, part: Str) -> MonotonicTime {
  entry = @written.first_where(((line, _)) => line.contains(part)) else panic("it was logged")
  entry.1
}

// A simulator that prints many lines at once, and then exits or stalls.
data Noise { start_second: StartSecond, lines: LineCount, is_error: Bool, stalls: Bool }
type StartSecond = Int where 0 <= it <= 9
type LineCount = Int where 0 <= it <= 600
type Noises = List<Noise> where it.size <= 3

fn Noise.script(self) -> Script {
  text = List.filled_by(@lines, number => "n{number}\n").join("")
  simulator([
    :sleep(@start_second * 1s),
    if @is_error { :stderr(text) } else { :stdout(text) },
    :sleep(if @stalls { 1h } else { 0s }),
  ])
}

test "whatever the others print, a trial is read and killed on time, and no line is lost" (
  noises: Noises,
) with Log = SlowLog {} {
  // A fake that took time to answer would never answer a poll that has none.
  sim.set_max_delay(0ms)
  began = Clock.monotonic()
  steady = List.filled_by(18, step => {
    if step % 2 == 0 { ScriptStep.stdout("soaking\n") } else { ScriptStep.sleep(1s) }
  })

  scripts = noises.map(noise => noise.script())
    + [simulator(steady + [:stdout(good_result)]), simulator([:sleep(1h)])]
  trials = run_scripts(scripts, limit: scripts.size)

  expect verdicts(trials)[noises.size..] == ["0.75", "killed at its deadline"]
  expect Log.time_of("trial scored") - began < 9500ms
  expect Log.time_of("killed at deadline recipe=\"r{noises.size + 1}\"") - began < 10500ms
  for index, noise in noises {
    own = Log.written.map(((line, _)) => copy line).filter(line => line.contains("\"r{index}\""))
    printed = own.filter_map(line => line.cut_text(" line=").1.map(text => copy text))
    expect printed == List.filled_by(noise.lines, number => "\"n{number}\"")
    expect own.last() is some(line) and line.contains("trial unfinished")
  }
}

test "an exited simulator's unread lines keep the next waiting only if they'd pile up"
    with Log = SlowLog {} {
  sim.set_max_delay(0ms)
  limit = each(1, 3)
  noise = Noise { start_second: 0, lines: 100, is_error: false, stalls: false }
  _ = run_scripts([noise.script(), simulator([]), simulator([])], limit)
  has_waited = Log.time_of(`starting trial recipe="r2"`) > Log.time_of(`unfinished recipe="r0"`)
  expect has_waited == (limit == 1)
}

type Seconds = Int where 0 <= it <= 20
type RunTimes = List<Seconds> where 1 <= it.size <= 3

test "whenever the run is held up, a late trial isn't scored and one seen in time is" (
  run_times: RunTimes,
  held_from: Seconds,
  held_for: Seconds,
) {
  scripts = run_times.map(seconds => simulator([:stdout(good_result), :sleep(seconds * 1s)]))
  trials = tasks.cancel_when(
    () => run_scripts(scripts, limit: 3, deadline: 10500ms),
    () => {
      if tasks.sleep(held_from * 1s + 250ms) is :woke { sim.block_core(held_for * 1s) }
      _ = tasks.sleep(forever)
    },
  )

  for index, seconds in run_times {
    seen_at = if seconds > held_from { max(seconds, held_from + held_for) } else { seconds }
    if seconds > 10 { expect trials[index].outcome is :unfinished(_) }
    if seen_at <= 10 { expect trials[index].outcome is :scored(_) }
  }
}

table Behavior | seconds: Int | verdict: Str {
  quick        | 1            | "0.75"
  slow         | 7            | "0.75"
  crashes      | 2            | "crashed with exit code 1"
  stalls       | 3600         | "killed at its deadline"
}

fn Behavior.script(self) -> Script {
  simulator(
    [:stdout(good_result), :sleep(@seconds * 1s)],
    code: if self is :crashes { 1 } else { 0 },
  )
}

type SmallLimit = Int where 1 <= it <= 4
type Batch = List<Behavior> where it.size <= 10

fn most_running_at_once() -> Int {
  var running = 0, most = 0
  for line in Log.lines {
    if line.contains("starting trial") { running += 1 }
    if line.contains("trial scored") or line.contains("trial unfinished") { running -= 1 }
    most = max(most, running)
  }

  most
}

test "trials run side by side, up to the limit and never beyond it" (
  batch: Batch,
  limit: SmallLimit,
) {
  began = Clock.monotonic()
  trials = run_scripts(batch.map(behavior => behavior.script()), limit)
  elapsed = Clock.monotonic() - began

  expect verdicts(trials) == batch.map(behavior => copy behavior.verdict)
  expect Exec.spawn.calls.size == batch.size
  expect most_running_at_once() == min(limit, batch.size)

  // Each trial should take the place that's free first, and hold it for 10 seconds at most.
  var free_at = List.filled(limit, 0)
  for behavior in batch {
    free_at.sort()
    free_at[0] += min(behavior.seconds, 10)
  }

  expect elapsed / 1s == (free_at.max() else panic("the limit is at least 1"))
}

test "whatever fails, only a trial that finished is scored" {
  batch: List<Behavior> = [:stalls, :quick, :crashes, :slow]
  simulate(() => {
    trials = run_scripts(batch.map(behavior => behavior.script()))
    expect trials.map(trial => trial.name) == ["r0", "r1", "r2", "r3"]

    // A start that fails leaves its script to the next, so find each script's recipe by its input.
    finishers = List.filled_by(Exec.calls.size, n => n).filter(n => batch[n] is :quick | :slow)
    for index, trial in trials {
      if trial.outcome is :scored(_) {
        expect finishers.any(n => Exec.stdin_of(n) == "recipe {index}\n")
      }
    }
  })
}
