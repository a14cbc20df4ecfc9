// Writes the tiles' numbers as CSV.
import csv
import ./crosstab { Crosstab }

// Has a row for each combination. A skip is a blank cell, as it is in the input.
pub fn as_csv(crosstab: Crosstab, expected: [F64]) -> Text {
  var out = csv.Writer.for_people(',', line_ending: :lf)
  out.write_row(crosstab.questions.map(question => question.name) + ["count", "expected"])
  for cell, count in crosstab.counts {
    for question in 0..crosstab.questions.size {
      out.write_cell(if crosstab.answer(cell, question) is :given(text) { text } else { "" })
    }

    out.write_cell("{count}")
    out.write_cell(expected[cell].to_fixed(3))
    out.end_row()
  }

  out.take_text()
}
