import ./transcript { Flux, Fluxes }

fn number(text: Str) -> Fraction { Fraction.read(text) else panic("that's a number") }

fn trial(name: Str, cleaned: Str, clean_membrane: Str, cost: Str) -> Trial {
  fluxes = Fluxes {
    cleaned: Flux { text: cleaned, value: number(cleaned) },
    clean_membrane: Flux { text: clean_membrane, value: number(clean_membrane) },
  }

  Trial { name, chemical_cost: number(cost), outcome: outcome.score(fluxes) }
}

fn order_of(trials: [Trial]) -> Text { ranked(trials).map(row => row.name).join(" ") }

expect order_of([]) == ""

test "a higher recovery comes first, whatever it costs and however little higher it is" {
  expect order_of([trial("a", "0.9", "1", "0"), trial("b", "0.90000000000000000001", "1", "1e9")])
    == "b a"
}

test "recovery decides, and not the cleaned flux" {
  expect order_of([trial("a", "90", "200", "1"), trial("b", "50", "100", "1")]) == "b a"
}

test "equal recoveries go by cost, and then by name" {
  // As floats, 0.1 / 0.3 would be the highest.
  expect order_of([
    trial("a", "0.1", "0.3", "10"),
    trial("c", "1", "3", "9"),
    trial("b", "0.7", "2.1", "9.0"),
  ]) == "b c a"
}

// With so few values, ties are common. A cleaned flux above the clean one is unfinished.
type Small = Int where 0 <= it <= 4
data Draw { cleaned: Small, clean_membrane: Small, cost: Small, letter: Small }

test "it matches a plain sort on whole numbers" (draws: List<Draw>) {
  var trials = List<Trial>(), keys = List<(Int, Int, Text)>(), left_out = List<Text>()
  for index, draw in draws {
    name = "{draw.letter}-{index}"
    trials.push(trial(name, "{draw.cleaned}", "{draw.clean_membrane}", "{draw.cost}"))
    if draw.clean_membrane > 0 and draw.cleaned <= draw.clean_membrane {
      twelfths = 12 * draw.cleaned / draw.clean_membrane
      keys.push((-twelfths, draw.cost, name))
    } else {
      left_out.push(name)
    }
  }

  expect ranked(trials).map(row => row.name) == keys.sorted().map(key => key.2)
  expect unfinished(trials).map(row => row.name) == left_out
}
