// Lays out the ranking and the unfinished trials. Figures are rounded only here, after the ranking.
import unicode
import ./ranking { Scored, Trial, Unfinished }

const recovery_places = 6
const cost_places = 4

pub fn text(trials: [Trial]) -> Text {
  ranked = ranking_table(ranking.ranked(trials))
  unfinished = unfinished_table(ranking.unfinished(trials))
  "Ranking\n{ranked}\nUnfinished\n{unfinished}"
}

fn ranking_table(ranked: [Scored]) -> Text {
  if ranked.is_empty() { return "(none)\n" }

  var rows: List<List<Text>> = [
    ["rank", "recipe", "recovery", "chemical cost", "cleaned flux", "clean-membrane flux"],
  ]
  for index, row in ranked {
    rows.push([
      "{index + 1}",
      row.name,
      row.score.recovery.to_fixed(recovery_places),
      row.chemical_cost.to_fixed(cost_places),
      row.score.fluxes.cleaned.text,
      row.score.fluxes.clean_membrane.text,
    ])
  }

  unicode.format_table(rows, [:right, :left, :right, :right, :right, :right])
}

fn unfinished_table(unfinished: [Unfinished]) -> Text {
  if unfinished.is_empty() { return "(none)\n" }

  var rows: List<List<Text>> = [["recipe", "why", "last progress"]]
  for row in unfinished {
    rows.push([row.name, row.reason.explain(), row.last_progress else "-"])
  }

  unicode.format_table(rows, [])
}
