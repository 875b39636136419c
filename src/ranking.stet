// Puts the scored trials in order, and sets the others apart.
import ./fraction { Fraction }
import ./outcome { Outcome, Reason, Score }

pub data Trial {
  name: Text,
  chemical_cost: Fraction,
  outcome: Outcome,
  last_progress: Text? = none,
}

pub data Scored { name: Text, chemical_cost: Fraction, score: Score }
pub data Unfinished { name: Text, reason: Reason, last_progress: Text? }

fn Trial.scored(self) -> Scored? {
  :scored(score) = @outcome else return none
  Scored { name: @name, chemical_cost: @chemical_cost, score }
}

fn Trial.unfinished(self) -> Unfinished? {
  :unfinished(reason) = @outcome else return none
  Unfinished { name: @name, reason, last_progress: @last_progress }
}

spec fn is_better(a: Scored, b: Scored) -> Bool {
  opaque
  b.score.recovery.is_below(a.score.recovery)
    or (a.score.recovery.equals(b.score.recovery)
      and (a.chemical_cost.is_below(b.chemical_cost)
        or (a.chemical_cost.equals(b.chemical_cost) and a.name < b.name)))
}

fn comes_before(a: Scored, b: Scored) -> Bool {
  claim result == is_better(a, b)

  by_recovery = a.score.recovery.compare(b.score.recovery)
  if by_recovery != 0 { return by_recovery > 0 }
  by_cost = a.chemical_cost.compare(b.chemical_cost)
  if by_cost != 0 { return by_cost < 0 }
  a.name < b.name
}

// The rule puts any three rows in a consistent order, which is what a sort needs.
proof fn ranking_is_consistent(a: Scored, b: Scored, c: Scored) {
  claim if is_better(a, c) { is_better(a, b) or is_better(b, c) }
  claim not (is_better(b, c) and is_better(c, b))
}

fn merge(left: [Scored], right: [Scored]) -> List<Scored> {
  proved require left.sorted(is_better), right.sorted(is_better)
  claim is_permutation(result, left + right)
  claim result.sorted(is_better)

  var rows = List<Scored>(), i = 0, j = 0
  while i < left.size or j < right.size {
    invariant 0 <= i <= left.size and 0 <= j <= right.size
    invariant is_permutation(rows, left[..i] + right[..j])
    invariant rows.sorted(is_better)
    invariant every row in rows {
      every k in i..left.size { not is_better(left[k], row) }
    }

    invariant every row in rows {
      every k in j..right.size { not is_better(right[k], row) }
    }

    if i == left.size or (j < right.size and comes_before(right[j], left[i])) {
      prove every k in i..left.size { not is_better(left[k], right[j]) } by {
        ranking_is_consistent(left[k], left[i], right[j])
      }

      rows.push(right[j])
      j += 1
    } else {
      prove every k in j..right.size { not is_better(right[k], left[i]) } by {
        ranking_is_consistent(right[k], right[j], left[i])
      }

      rows.push(left[i])
      i += 1
    }
  }

  rows
}

// The library's sort_with would give the same order, but its proof fails for a comparison that
// multiplies big integers.
fn best_first(rows: [Scored]) -> List<Scored> {
  claim is_permutation(result, rows)
  claim result.sorted(is_better)

  if rows.size <= 1 { return copy rows }
  half = rows.size / 2
  merge(best_first(rows[..half]), best_first(rows[half..]))
}

// Returns the scored trials, best first.
pub fn ranked(trials: [Trial]) -> List<Scored> {
  claim is_permutation(result, trials.filter_map(trial => trial.scored()))
  claim result.sorted(is_better)

  // Nobody who picks from the top passes over a recipe that cleans better.
  claim every i in 0..result.size {
    every j in 0..i {
      not result[j].score.recovery.is_below(result[i].score.recovery)
    }
  }

  // Each row is a trial that was scored, under that trial's own name and cost.
  claim every row in result {
    any trial in trials {
      trial.outcome is :scored(score)
        and identical(score, row.score)
        and trial.name == row.name
        and identical(trial.chemical_cost, row.chemical_cost)
    }
  }

  claim result.size == trials.count(trial => trial.outcome is :scored(_))

  claim every name: Text {
    result.count(row => row.name == name)
      == trials.count(trial => trial.name == name and trial.outcome is :scored(_))
  }

  best_first(trials.filter_map(trial => trial.scored()))
}

// Returns the other trials, in the order that they were given.
pub fn unfinished(trials: [Trial]) -> List<Unfinished> {
  claim result.size == trials.count(trial => trial.outcome is not :scored(_))

  claim every name: Text {
    result.count(row => row.name == name)
      == trials.count(trial => trial.name == name and trial.outcome is not :scored(_))
  }

  // Row for row, they're the trials with no score, each with its own reason.
  spec unscored = trials.filter(trial => trial.outcome is not :scored(_))
  claim every index, row in result {
    row.name == unscored[index].name
      and unscored[index].outcome is :unfinished(reason)
      and identical(row.reason, reason)
      and row.last_progress == unscored[index].last_progress
  }

  trials.filter_map(trial => trial.unfinished())
}
