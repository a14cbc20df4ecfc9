import ./helpers { grid_of }

test "every cell is a different combination, in order" {
  grid = grid_of([2, 3, 1, 4])
  listed = List.filled_by(24, cell => List.filled_by(4, at => grid.position(cell, at)))
  expect grid.cell_count == 24
  expect listed.is_sorted() and listed[23] == [1, 2, 0, 3]
  for cell, positions in listed { expect grid.cell(positions) == cell }
}

expect Grid.of([1 << 30, 1 << 30]) is none
expect Grid.of([1 << 40, 1 << 40]) is none
