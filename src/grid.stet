// Numbers the combinations of several questions' answers, so that a flat list can hold a value for
// each. A combination's number is its cell, and the last question's answer changes fastest.

pub type AnswerCount = Size where it >= 1

pub type Grid {
  pub readonly sizes: List<AnswerCount>,  // How many answers each question has.
  pub readonly cell_count: Size,
  strides: List<Size>,  // How far apart two cells are if they differ by one step in a question.
}

// Returns none if there are more combinations than a list could hold.
pub fn Grid.of(sizes: [AnswerCount]) -> Grid? {
  var strides = List<Size>(), cell_count: Size = 1
  for size in reverse sizes {
    strides.push(cell_count)
    cell_count = try Size.of(try cell_count.checked_mul(size))
  }

  Grid { sizes, cell_count, strides: strides.reversed() }
}

// Returns the cell in which each question has the answer at the given position.
pub fn Grid.cell(self, positions: [Int]) -> Int {
  require positions.size == @sizes.size

  var cell = 0
  for question, position in positions { cell += position * @strides[question] }
  cell
}

// Returns the position of the answer that a question has in a cell.
pub fn Grid.position(self, cell: Int, question: Int) -> Int {
  cell / @strides[question] % @sizes[question]
}

test "every cell is a different combination, in order" {
  grid = Grid.of([2, 3, 1, 4]) else panic("it's small")
  combinations = List.filled_by(24, cell => List.filled_by(4, at => grid.position(cell, at)))
  expect grid.cell_count == 24
  expect combinations.is_sorted() and combinations[23] == [1, 2, 0, 3]
  for cell, positions in combinations { expect grid.cell(positions) == cell }
}

expect Grid.of([1 << 30, 1 << 30]) is none
expect Grid.of([1 << 40, 1 << 40]) is none
