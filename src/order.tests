import ./fit { Relationship, expected_counts }
import ./helpers { grid_of }
import ./surprise { judge, strongest }

type SmallCount = Size where it <= 99

fn tiles_of(grid: Grid, counts: [Size], accepted: [Relationship]) -> List<Tile> {
  judge(counts, expected_counts(grid, counts, accepted), 5.0)
}

// Scores an order of four questions with two answers each, one block at a time.
fn slow_score(order: [Int], tiles: [Tile], target: Int) -> F64 {
  var cells = List.filled_by(16, cell => cell), score = 0.0
  for question in order {
    cells.retain(cell => ((cell ^ target) & (8 >> question)) == 0)
    var expected = 0.0
    for cell in cells { expected += tiles[cell].expected }
    score += (F64(cells.sum(cell => tiles[cell].count)) - expected) / expected.sqrt()
  }

  if F64(tiles[target].count) > tiles[target].expected { score } else { -score }
}

test "no other order has a better score" (drawn: [SmallCount; 16], accepts_three: Bool) {
  grid = grid_of([2, 2, 2, 2])
  accepted: List<Relationship> = if accepts_three { [[0, 1, 2]] } else { [] }
  tiles = tiles_of(grid, drawn.map(count => Size(count)), accepted)
  target = strongest(tiles) else return
  chosen = bringing_forward(grid, tiles, target)
  expect chosen.sorted() == [0, 1, 2, 3]
  for code in 0..256 {
    order: List<Int> = [code % 4, code / 4 % 4, code / 16 % 4, code / 64]
    if order.sorted() != [0, 1, 2, 3] { continue }

    // Each of the four blocks' scores is rounded to a thousandth.
    expect slow_score(order, tiles, target) <= slow_score(chosen, tiles, target) + 0.004
  }
}

test "the questions that make a surprise go first, and otherwise keep their order" {
  // Questions 2 and 4 go together, 1 and 3 are unrelated to anything, and 0 has one answer.
  grid = grid_of([1, 3, 2, 3, 2])
  counts = List.filled_by(36, cell => {
    Size(if grid.position(cell, 2) == grid.position(cell, 4) { 90 } else { 10 })
  })

  tiles = tiles_of(grid, counts, [])
  surplus_or_shortfall = each(0, 1)
  expect bringing_forward(grid, tiles, surplus_or_shortfall) == [2, 4, 1, 3, 0]
}
