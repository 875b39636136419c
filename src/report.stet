// Lays out the ranking and the unfinished trials. Figures are rounded only here, after the ranking.
import unicode
import ./ranking { Scored, Trial, Unfinished }

const recovery_places = 6
const cost_places = 4

const ranking_header: List<Text> = [
  "rank",
  "recipe",
  "recovery",
  "chemical cost",
  "cleaned flux",
  "clean-membrane flux",
]

const unfinished_header: List<Text> = ["recipe", "why", "last progress"]

// The cells of each table, without its header.
data Tables { ranking: List<List<Text>>, unfinished: List<List<Text>> }

pub fn text(trials: [Trial]) -> Text {
  tables = tables_of(trials)
  ranked = lay_out(ranking_header, tables.ranking, [:right, :left, :right, :right, :right, :right])
  unfinished = lay_out(unfinished_header, tables.unfinished, [])
  "Ranking\n{ranked}\nUnfinished\n{unfinished}"
}

spec fn times_named(rows: [List<Text>], column: Int, name: Text) -> Int {
  rows.count(row => row.get(column) == name)
}

fn tables_of(trials: [Trial]) -> Tables {
  // Each trial has exactly one row, in one table or the other.
  claim every name: Text {
    times_named(result.ranking, 1, name) + times_named(result.unfinished, 0, name)
      == trials.count(trial => trial.name == name)
  }

  // The rows are in the orders that are proved in ranking.stet.
  claim result.ranking.map(row => row.get(1)) == ranking.ranked(trials).map(row => some(row.name))
  claim result.unfinished.map(row => row.get(0))
    == ranking.unfinished(trials).map(row => some(row.name))

  Tables {
    ranking: ranking_rows(ranking.ranked(trials)),
    unfinished: unfinished_rows(ranking.unfinished(trials)),
  }
}

fn ranking_rows(ranked: [Scored]) -> List<List<Text>> {
  claim result.size == ranked.size
    and every index, row in ranked { result[index].get(1) == row.name }
  claim every name: Text {
    times_named(result, 1, name) == ranked.count(row => row.name == name)
  }

  var rows = List<List<Text>>()
  for index, row in ranked {
    rows.push([
      "{index + 1}",
      row.name,
      row.score.recovery.to_fixed(recovery_places),
      row.chemical_cost.to_fixed(cost_places),
      row.score.fluxes.cleaned.text,
      row.score.fluxes.clean_membrane.text,
    ])
  }

  rows
}

fn unfinished_rows(unfinished: [Unfinished]) -> List<List<Text>> {
  claim result.size == unfinished.size
    and every index, row in unfinished { result[index].get(0) == row.name }
  claim every name: Text {
    times_named(result, 0, name) == unfinished.count(row => row.name == name)
  }

  var rows = List<List<Text>>()
  for row in unfinished {
    rows.push([row.name, row.reason.explain(), row.last_progress else "-"])
  }

  rows
}

fn lay_out(header: List<Text>, rows: [List<Text>], alignments: [unicode.Align]) -> Text {
  if rows.is_empty() { return "(none)\n" }

  var lines: List<List<Text>> = [header]
  lines.extend(rows)
  unicode.format_table(lines, alignments)
}
