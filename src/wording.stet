// The sentences in the picture.
import ./analysis { Analysis }
import ./answer { Answer }

pub fn answer_name(answer: Answer) -> Text {
  if answer is :given(text) { text } else { "(skipped)" }
}

// Names a combination, as in "form: paper, income: (skipped)".
pub fn combination(analysis: Analysis, order: [Int], cell: Int) -> Text {
  order
    .map(question => {
      name = analysis.crosstab.questions[question].name
      "{name}: {answer_name(analysis.crosstab.answer(cell, question))}"
    })
    .join(", ")
}

// Gives a tile's numbers, as in "12 responses, 4.50 expected".
pub fn numbers(analysis: Analysis, cell: Int) -> Text {
  tile = analysis.tiles[cell]
  counts = "{tile.count.with_noun("response", "responses")}, {tile.expected.to_fixed(2)} expected"
  residual = tile.residual() else return counts
  "{counts}, residual {residual.to_fixed(2)}"
}
