// The sentences in the picture, some of which the report shares.
import ./analysis { Analysis }
import ./answer { Answer, rare_name }
import ./crosstab { Crosstab }
import ./direction { isolated }
import ./surprise { MinExpected, Tile, Verdict, mild_residual, residual_text, strong_residual }

pub const footnote = """
  A tile's area is its count. A residual is (count − expected) ÷ √expected. Chance alone can lightly shade about one tile in twenty.
  """

const skipped_name = "(skipped)"

// An answer that reads like a skip is put in quotes.
pub fn answer_name(answer: Answer) -> Text {
  match answer {
    :given(text) => if text == skipped_name { "“{text}”" } else { text }
    :rare(_) => rare_name
    :skipped => skipped_name
  }
}

expect answer_name(:given("(skipped)")) != answer_name(:skipped)

// Names a combination, as in "form: paper, income: (skipped)".
pub fn combination(crosstab: Crosstab, order: [Int], cell: Int) -> Text {
  combination_with(crosstab, order, cell, text => isolated(text))
}

// The same with no direction marks, for the report.
pub fn plain_combination(crosstab: Crosstab, order: [Int], cell: Int) -> Text {
  combination_with(crosstab, order, cell, text => text)
}

fn combination_with(crosstab: Crosstab, order: [Int], cell: Int, show: fn(Str) -> Text) -> Text {
  order
    .map(question => {
      name = crosstab.questions[question].column.name
      "{show(name)}: {show(answer_name(crosstab.answer(cell, question)))}"
    })
    .join(", ")
}

// Gives a tile's counts, as in "12 responses, 4.50 expected".
pub fn counts(tile: Tile) -> Text {
  "{tile.count.with_noun("response", "responses")}, {tile.expected.to_fixed(2)} expected"
}

// Gives a tile's counts, and its residual if it's judged.
pub fn numbers(analysis: Analysis, cell: Int) -> Text {
  tile = analysis.tiles[cell]
  residual = tile.residual() else return counts(tile)
  "{counts(tile)}, residual {residual_text(residual)}"
}

pub fn title(analysis: Analysis, order: [Int]) -> Text {
  responses = analysis.crosstab.responses.with_noun("response", "responses")
  "{responses} by {question_list(analysis, order)}"
}

pub fn assumptions(analysis: Analysis) -> Text {
  groups =
    analysis.accepted.filter(group => group.size > 1).map(group => question_list(analysis, group))
  if groups.is_empty() {
    return "Expected counts assume that the questions are unrelated."
  }

  "Expected counts allow for how these are related, and for nothing else: {groups.join("; ")}."
}

// Has a line for each question with a merge, as in "language: (rare) holds 10 answers".
pub fn merges(crosstab: Crosstab) -> List<Text> {
  var lines = List<Text>()
  for question in crosstab.questions {
    for answer in question.answers {
      :rare(held) = answer else continue
      lines.push("{isolated(question.column.name)}: {rare_name} holds {held.with_commas()} answers")
    }
  }

  lines
}

// Describes the strongest surprise, or says why there's none.
pub fn strongest_surprise(analysis: Analysis, order: [Int]) -> Text {
  if surprise.strongest(analysis.tiles) is some(cell) {
    place = combination(analysis.crosstab, order, cell)
    return "Strongest surprise, outlined — {place}\n{numbers(analysis, cell)}"
  }

  if analysis.tiles.all(tile => tile.verdict is :not_judged) {
    "Every expected count is too small to judge."
  } else {
    "No surprises among the tiles that could be judged."
  }
}

pub fn worth_a_look(analysis: Analysis, order: [Int]) -> Text? {
  cell = try surprise.most_worth_a_look(analysis.tiles)
  place = combination(analysis.crosstab, order, cell)
  "Too few expected to judge, but worth a look — {place}\n{numbers(analysis, cell)}"
}

pub fn meaning(verdict: Verdict, min_expected: MinExpected) -> Text {
  match verdict {
    :far_more => "{verdict.label} (residual ≥ {strong_residual})"
    :more => "{verdict.label} (residual ≥ {mild_residual})"
    :as_expected => verdict.label
    :fewer => "{verdict.label} (residual ≤ −{mild_residual})"
    :far_fewer => "{verdict.label} (residual ≤ −{strong_residual})"
    :not_judged => "{verdict.label} (under {min_expected})"
  }
}

// Names questions, as in "language, age and form".
fn question_list(analysis: Analysis, questions: [Int]) -> Text {
  require questions.size >= 2

  var names = questions.map(question => isolated(analysis.crosstab.questions[question].column.name))
  last = names.remove(names.size - 1)
  "{names.join(", ")} and {last}"
}
