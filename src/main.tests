// These tests run the real main on a simulated machine.
import exec { Script }
import server/scenarios { CommandResult, run_command, start_command, wait, write_file }

with scenarios

const arguments = "plan.json --simulator sim --jobs 2 --deadline 10s"

fn recipe(name: Str, dose: Int) -> Text {
  step = `"chemical": "acid", "soak_minutes": 30, "flush_litres": 500`
  "\{\"name\": \"{name}\", \"steps\": [\{{step}, \"dose_mg_per_litre\": {dose}}]}"
}

fn write_plan(recipes: [Text]) {
  settings = `"bath_litres": 1000, "prices_per_kg": {"acid": 2}`
  write_file("plan.json", "\{{settings}, \"recipes\": [{recipes.join(", ")}]}")
}

// Scripts the next simulator that starts.
fn next_simulator(prints: Str, runs_for: Duration = 1s, code: Int = 0) {
  script = Script { steps: [:read_to_end, :stdout("{prints}\n"), :sleep(runs_for)], code }
  Exec.register_once("sim", script)
}

fn result(cleaned: Int) -> Text { "result cleaned_flux={cleaned} clean_membrane_flux=80" }

fn with_tool(scene: fn()) { scenarios.run(main, autostart: false, scene) }

test "it ranks the trials that finished, and lists the rest with why" {
  with_tool(() => {
    write_plan([
      recipe("stalls", 1),
      recipe("dear", 900),
      recipe("crashes", 1),
      recipe("cheap b", 500),
      recipe("too good", 1),
      recipe("cheap a", 500),
      recipe("garbled", 1),
      recipe("best", 2000),
    ])
    next_simulator("soak 40%", runs_for: 1h)
    next_simulator(result(60))
    next_simulator(result(80), code: 3)
    next_simulator(result(60))
    next_simulator(result(81))
    next_simulator(result(60))
    next_simulator("result 80")
    next_simulator(result(72))

    run = run_command(arguments)
    expect run.exit_code == 1
    expect run.stdout == """
      Ranking
      rank  recipe   recovery  chemical cost  cleaned flux  clean-membrane flux
         1  best     0.900000         4.0000            72                   80
         2  cheap a  0.750000         1.0000            60                   80
         3  cheap b  0.750000         1.0000            60                   80
         4  dear     0.750000         1.8000            60                   80

      Unfinished
      recipe    why                                                                                          last progress
      stalls    killed at its deadline                                                                       soak 40%
      crashes   crashed with exit code 3                                                                     -
      too good  rejected result: recovery 81 / 80 is outside 0 to 1                                          -
      garbled   malformed result: its result line should have just cleaned_flux=N and clean_membrane_flux=N  -

      """
  })
}

test "a stalled trial is killed before its unfinished entry is written" {
  with_tool(() => {
    write_plan([recipe("stalls", 1)])
    next_simulator("soak 40%", runs_for: 1h)
    expect run_command(arguments).stdout.contains("stalls  killed at its deadline")
    expect Stdout.write_unbuffered called
    expect before Stdout.write_unbuffered(_, _) {
      Exec.signal(kind: :kill, group: true) returned :done and Exec.wait returned :killed(9)
    }
  })
}

test "it exits with 0 if every trial is scored, and logs progress if asked" {
  with_tool(() => {
    is_verbose = each(false, true)
    write_plan([recipe("only", 1)])
    next_simulator("soak 40%\n{result(60)}")
    run = run_command(if is_verbose { "{arguments} -v" } else { arguments })
    expect run.exit_code == 0
    expect run.stderr.contains(`"msg":"trial scored","recipe":"only"`)
    expect run.stderr.contains("soak 40%") == is_verbose
  })
}

fn expect_refusal(command_line: Str, message: Str) {
  run = run_command(command_line)
  expect (run.exit_code, run.stdout) == (2, "")
  expect run.stderr.lines().first() == message
}

test "nothing is run if the command line or the plan is wrong" {
  with_tool(() => {
    Exec.only_scripts = true
    expect_refusal(arguments, `recipe-trials: "plan.json": no such file or folder`)
    write_plan([recipe("a", 1), recipe("b", -1)])
    expect_refusal(
      arguments,
      `recipe-trials: plan.json: "recipes[1].steps[0].dose_mg_per_litre": must be a number, zero or more`,
    )
    write_plan([recipe("a", 1), recipe("a", 2)])
    expect_refusal(arguments, `recipe-trials: plan.json: two recipes are named a`)
    write_plan([recipe("a", 1)])
    expect_refusal(arguments, `recipe-trials: can't run sim: no such file or folder`)
    expect_refusal(
      arguments.replace("--jobs 2", "--jobs 0"),
      "recipe-trials: --jobs: has to be at least 1 (see --help)",
    )
    expect_refusal(
      arguments.replace("10s", "0s"),
      "recipe-trials: --deadline: has to be longer than zero (see --help)",
    )
    expect Exec.spawn never called
  })
}

test "a report that nobody receives is an error" {
  with_tool(() => {
    write_plan([recipe("only", 1)])
    next_simulator(result(60))
    process = start_command(arguments)
    process.close_output()
    expect process.wait_for_exit(1m) == 3
  })
}

test "an interrupted run kills its trials, and reports those that had finished" {
  with_tool(() => {
    write_plan([
      recipe("done", 500),
      recipe("running", 1),
      recipe("printed", 1),
      recipe("waiting", 1),
    ])
    next_simulator(result(60))
    next_simulator("soak 40%", runs_for: 1h)
    next_simulator(result(80), runs_for: 1h)
    process = start_command(arguments)
    wait(5s)
    process.signal(each(:int, :term, :hup))
    expect process.wait_for_exit(1s) is some(code) and code > 128
    expect Exec.spawn.calls.size == 3
    expect before Stdout.write_unbuffered(_, _) { Exec.signal(kind: :kill).calls.size >= 2 }
    expect process.stdout() == """
      Ranking
      rank  recipe  recovery  chemical cost  cleaned flux  clean-membrane flux
         1  done    0.750000         1.0000            60                   80

      Unfinished
      recipe   why                                  last progress
      running  killed when the run was interrupted  soak 40%
      printed  killed when the run was interrupted  -
      waiting  the run ended before its turn        -

      """
  })
}
