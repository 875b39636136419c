// The engineer's plan: the candidate recipes, and what their chemicals cost.
import json { Json }
import ./fraction { Fraction, Ratio }

const kilograms_per_milligram = Fraction.whole(1).divided_by(Fraction.whole(1_000_000))

// It's kept as written, so that the simulator gets the engineer's own digits.
type Amount = json.Number where is_amount(it.source), "must be a number, zero or more"

type Name = Text where not it.is_blank(), "can't be blank"

data Plan { bath_litres: Amount, prices_per_kg: Map<Text, Amount>, recipes: List<Recipe> }
data Recipe { name: Name, steps: List<Step> }
data Step { chemical: Text, dose_mg_per_litre: Amount, soak_minutes: Amount, flush_litres: Amount }
Plan is Json

data SimulatorInput { name: Text, bath_litres: Amount, steps: List<Step> }
SimulatorInput is Json

// A recipe that's ready for its trial. `input` is what its simulator is sent.
pub data Candidate { name: Text, chemical_cost: Fraction, input: Text }

pub type Mistake = repeated_name(Text) | no_price(recipe: Text, chemical: Text)

pub Mistake is Shown {
  fn text(self) -> LogLine {
    match self {
      :repeated_name(name) => "two recipes are named {name}"
      :no_price(recipe, chemical) => "recipe {recipe} uses {chemical}, which isn't in prices_per_kg"
    }
  }
}

fn is_amount(text: Str) -> Bool {
  Fraction.read(text) is some(value) and not value.is_negative()
}

spec fn ratio_of(amount: Amount) -> Ratio {
  value = Fraction.read(amount.source) else return Ratio { top: 0, bottom: 1 }
  value.ratio()
}

fn value_of(amount: Amount) -> Fraction {
  claim result.ratio() == ratio_of(amount) and result.top() >= 0

  Fraction.read(amount.source) else panic("an Amount is a number")
}

// Milligrams per litre, times litres, times the price of a million milligrams.
spec fn Plan.cost_of_step(self, step: Step) -> Ratio {
  written_price = @prices_per_kg.get(step.chemical) else return Ratio { top: 0, bottom: 1 }
  dose = ratio_of(step.dose_mg_per_litre)
  bath = ratio_of(@bath_litres)
  price = ratio_of(written_price)
  Ratio {
    top: dose.top * bath.top * price.top,
    bottom: dose.bottom * bath.bottom * 1_000_000 * price.bottom,
  }
}

spec fn Plan.cost_of_steps(self, steps: [Step]) -> Ratio {
  claim result.bottom > 0

  step = steps.last() else return Ratio { top: 0, bottom: 1 }
  @cost_of_steps(steps[..steps.size - 1]).plus(@cost_of_step(step))
}

fn bath_cost(dose: Fraction, litres: Fraction, price: Fraction) -> Fraction {
  claim result.top() == dose.top() * litres.top() * price.top()
  claim result.bottom() == dose.bottom() * litres.bottom() * 1_000_000 * price.bottom()

  dose.times(litres).times(kilograms_per_milligram).times(price)
}

// Each step makes up one fresh bath of its chemical.
fn Plan.chemical_cost(self, recipe: Recipe) -> Fraction {
  claim succeeds == recipe.steps.all(step => @prices_per_kg.has(step.chemical))
  claim if succeeds { @cost_of_steps(recipe.steps).is_value_of(result) }
  claim if succeeds { result.top() >= 0 }

  var total = Fraction.whole(0)
  for index, step in recipe.steps {
    invariant @cost_of_steps(recipe.steps[..index]).is_value_of(total)
    invariant total.top() >= 0

    price = @prices_per_kg.get(step.chemical) else fail Mistake.no_price(recipe.name, step.chemical)
    cost = bath_cost(value_of(step.dose_mg_per_litre), value_of(@bath_litres), value_of(price))
    spec before = total
    total = total.plus(cost)
    proof fraction.sums_agree(before, cost, @cost_of_steps(recipe.steps[..index]), total)
  }

  total
}

fn Plan.candidate(self, recipe: Recipe) -> Candidate {
  input = SimulatorInput { name: recipe.name, bath_litres: @bath_litres, steps: recipe.steps }
  Candidate {
    name: recipe.name,
    chemical_cost: @chemical_cost(recipe),
    input: "{json.encode(input)}\n",
  }
}

spec fn Plan.has_distinct_names(self) -> Bool {
  every i in 0..@recipes.size {
    every j in 0..i { @recipes[j].name != @recipes[i].name }
  }
}

fn Plan.candidates(self) -> List<Candidate> {
  claim succeeds
    == (@has_distinct_names() and every recipe in @recipes {
      every step in recipe.steps { @prices_per_kg.has(step.chemical) }
    })

  // Each recipe becomes one candidate, with its own name and its own cost.
  claim if succeeds {
    result.size == @recipes.size and every index, recipe in @recipes {
      result[index].name == recipe.name
        and @cost_of_steps(recipe.steps).is_value_of(result[index].chemical_cost)
    }
  }

  var names = Set<Text>()
  for recipe in @recipes {
    if not names.add(recipe.name) { fail Mistake.repeated_name(recipe.name) }
  }

  @recipes.map(recipe => @candidate(recipe))
}

// Returns the recipes in the plan's order, or fails if any part of the plan is wrong.
pub fn read(source: [u8]) -> List<Candidate> { json.decode_strict<Plan>(source).candidates() }
