const two_recipes = `
  {
    "bath_litres": 500,
    "prices_per_kg": {"bleach": 0.90, "acid": 2.5},
    "recipes": [
      {"name": "both", "steps": [
        {"chemical": "bleach", "dose_mg_per_litre": 200, "soak_minutes": 30, "flush_litres": 8e2},
        {"chemical": "acid", "dose_mg_per_litre": 1000.50, "soak_minutes": 45, "flush_litres": 0}
      ]},
      {"name": "control", "steps": []}
    ]
  }
  `

fn read_changed(from: Str, to: Str) -> List<Candidate> { read(two_recipes.replace(from, to)) }

test "chemical cost is dose times bath volume times price, over all the steps" {
  // 0.1 kg of bleach at 0.90, and 0.50025 kg of acid at 2.5.
  expect read(two_recipes).map(recipe => recipe.chemical_cost.to_fixed(8))
    == ["1.34062500", "0.00000000"]
}

test "a simulator's input is its own recipe on one line, with the numbers as written" {
  candidates = read(two_recipes)
  expect candidates[0].input
    == `{"name":"both","bath_litres":500,"steps":[`
      + `{"chemical":"bleach","dose_mg_per_litre":200,"soak_minutes":30,"flush_litres":8e2},`
      + `{"chemical":"acid","dose_mg_per_litre":1000.50,"soak_minutes":45,"flush_litres":0}]}`
      + "\n"
  expect candidates[1].input == `{"name":"control","bath_litres":500,"steps":[]}` + "\n"
}

expect read_changed("control", "both") fails Mistake.repeated_name("both")
expect read_changed(`"acid": 2.5`, `"Acid": 2.5`) fails Mistake.no_price("both", "acid")

table Damage | from: Str     | to: Str       | path: Str {
  bath       | "500"         | "-500"        | "bath_litres"
  price      | "0.90"        | "-0.90"       | "prices_per_kg.bleach"
  dose       | "200"         | "1e9999"      | "recipes[0].steps[0].dose_mg_per_litre"
  soak       | "45"          | `"long"`      | "recipes[0].steps[1].soak_minutes"
  flush      | "8e2"         | "-1"          | "recipes[0].steps[0].flush_litres"
  blank_name | "control"     | " "           | "recipes[1].name"
  misspelled | `"steps": []` | `"stepz": []` | "recipes[1].stepz"
}

test "a mistake in the plan is refused, with its place" {
  damage = each(Damage.all)
  expect read_changed(damage.from, damage.to) fails json.Error { path: damage.path, .. }
}

test "a damaged plan is read or refused without a panic" (position: u16, new_byte: u8?) {
  var source = copy two_recipes.bytes
  index = Int(position) % source.size
  if new_byte is some(byte) { source[index] = byte } else { source.truncate(index) }
  _ = read(source) catch _ { [] }
}
