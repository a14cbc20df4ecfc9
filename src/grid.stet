// Numbers the combinations of several questions' answers, so that a flat list can hold a value for
// each. A combination's number is its cell, and the last question's answer changes fastest.
part proofs/grid

pub type AnswerCount = Size where it >= 1

pub type Grid {
  pub readonly sizes: List<AnswerCount>,  // How many answers each question has.
  pub readonly cell_count: Size,
  strides: List<Size>,  // How far apart two cells are if they differ by one step in a question.
}
  claim @strides.size == @sizes.size
  claim @cell_count == combinations(@sizes)
  claim every question, stride in @strides { stride == combinations(@sizes[question + 1..]) }

spec fn combinations(sizes: [AnswerCount]) -> Int {
  claim result >= 1

  if sizes.is_empty() { 1 } else { sizes[0] * combinations(sizes[1..]) }
}

// Returns none if there are more combinations than a list could hold.
pub fn Grid.of(sizes: [AnswerCount]) -> Grid? {
  claim if result is some(grid) { grid.sizes == sizes }

  var strides = List<Size>(), cell_count: Size = 1
  for size in reverse sizes {
    invariant every at, stride in strides { stride == combinations(sizes[sizes.size - at..]) }

    strides.push(cell_count)
    cell_count = try Size.of(try cell_count.checked_mul(size))
  }

  Grid { sizes, cell_count, strides: strides.reversed() }
}

// Returns the cell in which each question has the answer at the given position.
pub fn Grid.cell(self, positions: [Int]) -> Int {
  require positions.size == @sizes.size

  // The cell exists, and has just those answers.
  claim if @are_answers(positions) {
    0 <= result < @cell_count
      and every question, position in positions { @position(result, question) == position }
  }

  var cell = 0
  for question, position in positions {
    // So far it's the first cell that has the earlier questions' answers.
    invariant if @are_answers(positions) { @starts_block(cell, positions[..question]) }

    proof if @are_answers(positions) { narrow_block(self, cell, positions, question) }
    cell += position * @strides[question]
  }

  cell
}

// Whether there's a position for each question, and each is that of one of its answers.
pub spec fn Grid.are_answers(self, positions: [Int]) -> Bool {
  positions.size == @sizes.size
    and every question, position in positions { 0 <= position < @sizes[question] }
}

// Returns the position of the answer that a question has in a cell.
pub fn Grid.position(self, cell: Int, question: Int) -> Int {
  cell / @strides[question] % @sizes[question]
}

// Returns the grid of just these questions, none of which may be repeated.
pub fn Grid.only(self, questions: [Int]) -> Grid {
  Grid.of(questions.map(question => @sizes[question]))
    else panic("some of the questions have no more combinations than all of them")
}

// Returns the first cell that has the answers of `combination`, a cell of just these questions.
pub fn Grid.first_cell_with(self, questions: [Int], combination: Int) -> Int {
  smaller = @only(questions)
  var cell = 0
  for at, question in questions {
    cell += smaller.position(combination, at) * @strides[question]
  }

  cell
}

// No two cells have the same answers.
pub proof fn cells_differ(grid: Grid, a: Int, b: Int) {
  require 0 <= a < grid.cell_count, 0 <= b < grid.cell_count
  require every question in 0..grid.sizes.size {
    grid.position(a, question) == grid.position(b, question)
  }

  claim a == b

  same_block(grid, a, b, grid.sizes.size)
}
