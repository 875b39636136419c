import ./transcript { Transcript }

const clean_exit = exec.RunResult { status: :exited(0), complete: true }

fn verdict(
  cleaned: Str,
  clean_membrane: Str,
  run: exec.RunResult = clean_exit,
  seen_after: Duration = 1s,
) -> Text {
  var printed = Transcript.new()
  printed.add_line("result cleaned_flux={cleaned} clean_membrane_flux={clean_membrane}")
  match judge(Ending { run, seen_after }, deadline: 10s, reported: printed.reported) {
    :scored(given) => given.recovery.to_fixed(4)
    :unfinished(reason) => reason.explain()
  }
}

expect verdict("60", "80") == "0.7500"
expect verdict("1.5e-5", "2E-05") == "0.7500"
expect verdict("0", "80") == "0.0000"
expect verdict("80.0", "80") == "1.0000"
expect verdict("nan", "80") == "malformed result: a flux in its result line isn't a number"

expect verdict("60", "80", seen_after: 10s) == "0.7500"
expect verdict("60", "80", seen_after: 10s + 1us) == "wasn't seen to end by its deadline"

test "a recovery outside zero to one is rejected, however slightly" {
  cleaned = each("81", "80.00000000000000000001", "-1", "-1e-400")
  expect verdict(cleaned, "80") == "rejected result: recovery {cleaned} / 80 is outside 0 to 1"
}

test "a clean membrane has to have some flux" {
  baseline = each("0", "-0.0", "-80")
  expect verdict(each("0", "60", "-60"), baseline)
    == "rejected result: clean-membrane flux {baseline} isn't above 0"
}

table BadExit | status: exec.ExitStatus | reason: Str {
  late        | :timed_out              | "killed at its deadline"
  stopped     | :canceled               | "killed when the run was interrupted"
  error       | :exited(3)              | "crashed with exit code 3"
  segfault    | :killed(11)             | "crashed with signal 11"
  no_program  | :not_runnable           | "couldn't start: the simulator isn't a program"
  missing     | :failed(:missing)       | "couldn't start: no such file or folder"
  prompted    | :needs_terminal         | "killed when it tried to use the terminal"
}

test "a good result doesn't count unless the simulator then exits cleanly" {
  ending = each(BadExit.all)
  run = exec.RunResult { status: ending.status, complete: each(true, false) }
  expect verdict("60", "80", run) == ending.reason
}

expect verdict("60", "80", exec.RunResult { status: :exited(0), complete: false })
  == "exited while processes that it started were still running"
