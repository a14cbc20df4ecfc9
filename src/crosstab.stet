// Counts the responses for every combination of answers.
import ./answer { Answer, in_reading_order }
import ./grid { AnswerCount, Grid }

// Collects responses, before it's known which answers there are.
pub type Tally {
  pub readonly names: List<Text>,
  pub readonly counts: Map<List<Answer>, Size> = Map(),
  pub readonly responses: Size = 0,
}
  claim @counts.values().sum() == @responses

pub fn Tally.new(names: [Text]) -> Tally {
  claim result.responses == 0

  Tally { names }
}

// Counts a response, which has an answer for each question.
pub fn Tally.add(edit self, take response: List<Answer>) {
  require response.size == @names.size

  // It's counted once, under exactly the answers that it has, skips included.
  claim @responses == old @responses + 1
  claim @counts.get(old response) == ((old @counts).get(old response) else 0) + 1
  claim every other: List<Answer> {
    other == old response or @counts.get(other) == (old @counts).get(other)
  }

  @counts.get_or_insert(response, 0) += 1
  @responses += 1
}

pub data Question { name: Text, answers: List<Answer> }

pub type Crosstab {
  pub readonly questions: List<Question>,
  pub readonly grid: Grid,
  pub readonly counts: List<Size>,  // One for each of the grid's cells.
  pub readonly responses: Size,
}
  // The counts add up exactly to the number of responses.
  claim @counts.sum() == @responses

pub type CrosstabError = no_responses | too_many_combinations

pub CrosstabError is Shown {
  fn text(self) -> LogLine {
    match self {
      :no_responses => "there are no responses"
      :too_many_combinations => "these questions have more combinations than memory could hold"
    }
  }
}

pub fn Crosstab.of(tally: Tally) -> Crosstab {
  claim if succeeds { result.responses == tally.responses }

  if tally.responses == 0 { fail CrosstabError.no_responses }
  questions = List.filled_by(tally.names.size, at => question_at(tally, at))
  grid = Grid.of(questions.map(question => AnswerCount(question.answers.size)))
    else fail CrosstabError.too_many_combinations

  positions = questions.map(question => positions_of(question.answers))
  var counts = List.filled(grid.cell_count, Size(0))
  for response, count in tally.counts {
    invariant counts.sum() + _rest.entry_list().sum(entry => entry.value) == tally.responses

    cell = grid.cell(List.filled_by(response.size, at => positions[at][response[at]]))
    counts[cell] += count
  }

  Crosstab { questions, grid, counts, responses: tally.responses }
}

// Returns the answer that a question has in a cell.
pub fn Crosstab.answer(self, cell: Int, question: Int) -> read Answer {
  @questions[question].answers[@grid.position(cell, question)]
}

fn question_at(tally: Tally, at: Int) -> Question {
  var seen = Set<Answer>()
  for response, _ in tally.counts { seen.add(response[at]) }
  Question { name: tally.names[at], answers: in_reading_order(seen.keys()) }
}

fn positions_of(answers: [Answer]) -> Map<Answer, Int> {
  var positions = Map<Answer, Int>()
  for position, answer in answers { positions[answer] = position }
  positions
}
