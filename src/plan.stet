// The engineer's plan: the candidate recipes, and what their chemicals cost.
import json { Json }
import ./fraction { Fraction }

const kilograms_per_milligram = Fraction.whole(1).divided_by(Fraction.whole(1_000_000))

// It's kept as written, so that the simulator gets the engineer's own digits.
type Amount = json.Number where is_amount(it.source), "must be a number, zero or more"

type Name = Text where not it.is_blank(), "can't be blank"

data Plan { bath_litres: Amount, prices_per_kg: Map<Text, Amount>, recipes: List<Recipe> }
data Recipe { name: Name, steps: List<Step> }
data Step { chemical: Text, dose_mg_per_litre: Amount, soak_minutes: Amount, flush_litres: Amount }
Plan is Json

data SimulatorInput { name: Text, bath_litres: Amount, steps: List<Step> }
SimulatorInput is Json

// A recipe that's ready for its trial. `input` is what its simulator is sent.
pub data Candidate { name: Text, chemical_cost: Fraction, input: Text }

pub type Mistake = repeated_name(Text) | no_price(recipe: Text, chemical: Text)

pub Mistake is Shown {
  fn text(self) -> LogLine {
    match self {
      :repeated_name(name) => "two recipes are named {name}"
      :no_price(recipe, chemical) => "recipe {recipe} uses {chemical}, which isn't in prices_per_kg"
    }
  }
}

fn is_amount(text: Str) -> Bool {
  Fraction.read(text) is some(value) and not value.is_negative()
}

fn value_of(amount: Amount) -> Fraction {
  Fraction.read(amount.source) else panic("an Amount is a number")
}

// Each step makes up one fresh bath of its chemical.
fn Plan.chemical_cost(self, recipe: Recipe) -> Fraction {
  var total = Fraction.whole(0)
  for step in recipe.steps {
    price = @prices_per_kg.get(step.chemical) else fail Mistake.no_price(recipe.name, step.chemical)
    milligrams = value_of(step.dose_mg_per_litre).times(value_of(@bath_litres))
    total = total.plus(milligrams.times(kilograms_per_milligram).times(value_of(price)))
  }

  total
}

fn Plan.candidate(self, recipe: Recipe) -> Candidate {
  input = SimulatorInput { name: recipe.name, bath_litres: @bath_litres, steps: recipe.steps }
  Candidate {
    name: recipe.name,
    chemical_cost: @chemical_cost(recipe),
    input: "{json.encode(input)}\n",
  }
}

// Returns the recipes in the plan's order, or fails if any part of the plan is wrong.
pub fn read(source: [u8]) -> List<Candidate> {
  plan = json.decode_strict<Plan>(source)
  var names = Set<Text>()
  for recipe in plan.recipes {
    if not names.add(recipe.name) { fail Mistake.repeated_name(recipe.name) }
  }

  plan.recipes.map(recipe => plan.candidate(recipe))
}
