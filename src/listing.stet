// Writes the tiles' numbers as CSV.
import csv
import ./analysis { Analysis }
import ./answer { rare_name }
import ./surprise { residual_text }

// Has a row for each combination. A skip is a blank cell, as it is in the input. Answers come
// from strangers, so cells are guarded against being run as a spreadsheet's formulas.
pub fn as_csv(analysis: Analysis) -> Text {
  crosstab = analysis.crosstab
  var out = csv.Writer.for_people(',', line_ending: :lf)
  names = crosstab.questions.map(question => question.column.name)
  out.write_row(names + ["count", "expected", "residual", "verdict"])
  for cell, tile in analysis.tiles {
    for question in 0..crosstab.questions.size {
      out.write_cell(match crosstab.answer(cell, question) {
        :given(text) => text
        :rare(_) => rare_name
        :skipped => ""
      })
    }

    out.write_cell("{tile.count}")
    out.write_cell(tile.expected.to_fixed(2))
    out.write_cell(if tile.residual() is some(residual) { residual_text(residual) } else { "" })
    out.write_cell(tile.verdict.name)
    out.end_row()
  }

  out.take_text()
}
