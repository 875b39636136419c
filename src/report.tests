import ./fraction { Fraction }
import ./outcome
import ./transcript { Flux, Fluxes }

fn flux(value: Int) -> Flux { Flux { text: "{value}", value: Fraction.whole(value) } }

fn trial(name: Str, cleaned: Int, cost: Int) -> Trial {
  fluxes = Fluxes { cleaned: flux(cleaned), clean_membrane: flux(90) }
  Trial { name, chemical_cost: Fraction.whole(cost), outcome: outcome.score(fluxes) }
}

fn stalled(name: Str, last_progress: Str) -> Trial {
  Trial { ..trial(name, 0, 0), outcome: :unfinished(:past_deadline), last_progress }
}

expect text([]) == "Ranking\n(none)\n\nUnfinished\n(none)\n"

test "the ranking comes first, and then the unfinished trials in the plan's order" {
  trials = [
    trial("mild", 60, 2),
    stalled("slow", "soak 40%"),
    trial("odd", 91, 1),
    trial("strong", 81, 12),
  ]
  expect text(trials) == """
    Ranking
    rank  recipe  recovery  chemical cost  cleaned flux  clean-membrane flux
       1  strong  0.900000        12.0000            81                   90
       2  mild    0.666667         2.0000            60                   90

    Unfinished
    recipe  why                                                  last progress
    slow    killed at its deadline                               soak 40%
    odd     rejected result: recovery 91 / 90 is outside 0 to 1  -

    """
}

test "a name or a progress line can't add a row or control the terminal" {
  report = text([stalled("a\nb", "\u{1b}[2J\r1  winner")])
  expect report.lines().size == 6
  expect not report.contains("\u{1b}") and not report.contains("\r")
}
