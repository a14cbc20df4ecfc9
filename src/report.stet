// Writes what a search found, as text.
import csv
import ./crosstab { Crosstab }
import ./round { Trial }
import ./search { Search }
import ./surprise
import ./wording

pub fn as_text(crosstab: Crosstab, search: Search) -> Text {
  var out = ""
  for trial in search.found {
    out.add("Found: {summary(crosstab, trial)}\n  {example(crosstab, trial)}\n")
  }

  for trial in search.last_round {
    outcome = if trial.evidence is none { "Too few to judge" } else { "Not found" }
    out.add("{outcome}: {summary(crosstab, trial)}\n")
  }

  if out.is_empty() { "Nothing to test.\n" } else { out }
}

// Names a candidate as --accept takes it, with its numbers if it was judged.
fn summary(crosstab: Crosstab, trial: Trial) -> Text {
  var row = ""
  columns = trial.questions.map(at => crosstab.questions[at].column)
  csv.add_exact_row(edit row, columns.map(column => column.name), ',', :lf)
  names = row.trim_suffix("\n")
  evidence = trial.evidence else return names
  "{names} (gain {evidence.gain.to_fixed(2)}, df {evidence.df}, {p_text(evidence.p)})"
}

fn p_text(p: F64) -> Text {
  if p < 0.0001 { "p < 0.0001" } else { "p = {p.to_fixed(4)}" }
}

expect p_text(0.000099) == "p < 0.0001" and p_text(0.0001) == "p = 0.0001"

// Describes the combination that's furthest from what was expected.
fn example(crosstab: Crosstab, trial: Trial) -> Text {
  combination = surprise.largest_residual(trial.combinations)
    else panic("some of a finding's combinations are judged")
  cell = crosstab.grid.first_cell_with(trial.questions, combination)
  place = wording.plain_combination(crosstab, trial.questions, cell)
  "{without_controls(place)} — {wording.counts(trial.combinations[combination])}"
}

// Answers come from strangers, and a terminal would obey their control characters. The picture
// shows the same mark in place of an escape.
fn without_controls(text: Str) -> Text {
  var shown = ""
  for char in text.chars {
    shown.push_char(if char < ' ' or char is '\u{7f}'..='\u{9f}' { '\u{fffd}' } else { char })
  }

  shown
}
