// Counts the responses for every combination of answers.
part proofs/crosstab

import system
import ./answer { Answer, in_reading_order }
import ./column { Column }
import ./grid { AnswerCount, Grid, cells_differ }

// Collects responses, before it's known which answers there are.
pub type Tally {
  pub readonly columns: List<Column>,
  pub readonly counts: Map<List<Answer>, Size> = Map(),
  pub readonly responses: Size = 0,
}
  claim @counts.values().sum() == @responses
  claim every response, _ in @counts { response.size == @columns.size }

pub fn Tally.new(columns: [Column]) -> Tally {
  claim result.columns == columns and result.responses == 0 and result.counts.is_empty()

  Tally { columns }
}

// Counts a response, which has an answer for each question, or several that are alike.
pub fn Tally.add(edit self, take response: List<Answer>, count: Size = 1) {
  require response.size == @columns.size

  // Each is counted once, under exactly the answers that it has, skips included.
  claim @responses == old @responses + count
  claim @counts.get(old response) == ((old @counts).get(old response) else 0) + count
  claim every other: List<Answer> {
    other == old response or @counts.get(other) == (old @counts).get(other)
  }

  @counts.get_or_insert(response, 0) += count
  @responses += count
}

pub data Question { column: Column, answers: List<Answer> }

pub type Crosstab {
  pub readonly questions: List<Question>,
  pub readonly grid: Grid,
  pub readonly counts: List<Size>,  // One for each of the grid's cells.
  pub readonly responses: Size,
}
  // The counts add up exactly to the number of responses.
  claim @counts.sum() == @responses

  // There's a cell for each combination, and no question lists an answer twice.
  claim @counts.size == @grid.cell_count and is_grid_for(@grid, @questions)

  // No output has more than a million tiles, empty ones included.
  claim @counts.size <= 1_000_000

spec fn is_grid_for(grid: Grid, questions: [Question]) -> Bool {
  grid.sizes.size == questions.size and every at, question in questions {
    grid.sizes[at] == question.answers.size and question.answers.all_distinct(answer => answer)
  }
}

// Whether `cell` is the one for this response, with the same answer or skip for every question.
pub spec fn Crosstab.is_cell_of(self, cell: Int, response: [Answer]) -> Bool {
  has_answers(@questions, @grid, cell, response)
}

spec fn has_answers(questions: [Question], grid: Grid, cell: Int, response: [Answer]) -> Bool {
  0 <= cell < grid.cell_count
    and response.size == questions.size
    and grid.sizes.size == questions.size
    and every at, answer in response {
      questions[at].answers.get(grid.position(cell, at)) == answer
    }
}

pub const max_tiles = 1_000_000

pub type TileLimit = Int where 1 <= it <= max_tiles

pub type CrosstabError =
  | no_responses
  | too_many_tiles(limit: Int, largest_question: Text, categories: Int)

pub CrosstabError is Shown {
  fn text(self) -> LogLine {
    match self {
      :no_responses => "there are no responses"
      :too_many_tiles(tile_limit, question, categories) => {
        limit = system.unquoted_line(tile_limit.with_commas())
        most = system.unquoted_line(categories.with_commas())
        "too many tiles. The limit is {limit}, and {question} has the most categories: {most}"
      }
    }
  }
}

pub fn Crosstab.of(tally: Tally, tile_limit: TileLimit = max_tiles) -> Crosstab {
  claim if succeeds { result.counts.size <= tile_limit }
  claim if succeeds { result.responses == tally.responses }
  claim if succeeds {
    result.questions.map(question => question.column) == tally.columns
  }

  // A question's categories are answers that someone gave, or a skip if someone skipped it.
  claim if succeeds {
    every at, question in result.questions {
      every answer in question.answers {
        any response, _ in tally.counts { response[at] == answer }
      }
    }
  }

  // Every response has a cell, and each cell counts just the responses that have its answers.
  claim if succeeds {
    every response, _ in tally.counts {
      any cell in 0..result.counts.size { result.is_cell_of(cell, response) }
    }
  }

  claim if succeeds {
    every cell, count in result.counts {
      every response: List<Answer> {
        if result.is_cell_of(cell, response) { count == (tally.counts.get(response) else 0) }
      }
    }
  }

  if tally.responses == 0 { fail CrosstabError.no_responses }
  questions = List.filled_by(tally.columns.size, at => question_at(tally, at))
  grid = grid_for(questions, tile_limit)
  positions = questions.map(question => positions_of(question.answers))
  prove is_grid_for(grid, questions)
  var counts = List.filled(grid.cell_count, Size(0))
  for response, count in tally.counts {
    invariant counts.sum() + _rest.entry_list().sum(entry => entry.value) == tally.responses
    invariant counts.size == grid.cell_count

    // Each response so far has a cell, which holds its count. The other cells are still empty.
    invariant every done, _ in tally.counts {
      _rest.has(done) or any each in 0..counts.size { has_answers(questions, grid, each, done) }
    }

    invariant every each, total in counts {
      every other: List<Answer> {
        if has_answers(questions, grid, each, other) {
          total == if _rest.has(other) { 0 } else { tally.counts.get(other) else 0 }
        }
      }
    }

    places = List.filled_by(response.size, at => positions[at][response[at]])
    prove every at, place in places { questions[at].answers.get(place) == response[at] }
    prove grid.are_answers(places)
    cell = grid.cell(places)

    // This response has no other cell, and this cell has no other response.
    prove has_answers(questions, grid, cell, response)
    prove every each in 0..counts.size {
      if has_answers(questions, grid, each, response) { each == cell }
    } by {
      one_cell(questions, grid, each, cell, response)
    }

    prove every other: List<Answer> {
      if has_answers(questions, grid, cell, other) { other == response }
    }

    counts[cell] += count
  }

  Crosstab { questions, grid, counts, responses: tally.responses }
}

// Returns the answer that a question has in a cell.
pub fn Crosstab.answer(self, cell: Int, question: Int) -> read Answer {
  claim every response: List<Answer> {
    if @is_cell_of(cell, response) { response.get(question) == result }
  }

  @questions[question].answers[@grid.position(cell, question)]
}

fn question_at(tally: Tally, at: Int) -> Question {
  proved require 0 <= at < tally.columns.size

  // It lists only answers that occur, and none twice.
  claim result.column == tally.columns[at] and result.answers.all_distinct(answer => answer)
  claim every answer in result.answers {
    any response, _ in tally.counts { response[at] == answer }
  }

  var seen = Set<Answer>()
  for response, _ in tally.counts { seen.add(response[at]) }
  Question { column: tally.columns[at], answers: in_reading_order(seen.keys()) }
}

fn grid_for(questions: [Question], tile_limit: TileLimit) -> Grid {
  sizes = questions.map(question => AnswerCount(question.answers.size))
  if Grid.of(sizes) is some(grid) and grid.cell_count <= tile_limit { return grid }
  largest = questions.max_by(question => question.answers.size)
    else panic("with no questions there's just one cell")
  fail CrosstabError.too_many_tiles(tile_limit, largest.column.name, largest.answers.size)
}

fn positions_of(answers: [Answer]) -> Map<Answer, Int> {
  claim every answer, position in result { answers.get(position) == answer }

  var positions = Map<Answer, Int>()
  for position, answer in answers { positions[answer] = position }
  positions
}

// No response has two cells.
pub proof fn cell_is_unique(crosstab: Crosstab, a: Int, b: Int, response: [Answer]) {
  require crosstab.is_cell_of(a, response), crosstab.is_cell_of(b, response)
  claim a == b

  one_cell(crosstab.questions, crosstab.grid, a, b, response)
}
