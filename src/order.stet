// Chooses the order of the splits.
//
// Each split leaves the strongest tile inside a smaller block. If the questions that make the
// surprise come first, a large block is already out of proportion, and the tiles that share the
// surprise lie together in it. So an order's score is the sum of those blocks' residuals.
import ./grid { Grid }
import ./surprise { Tile, residual }

// Returns the order that has the best score for the surprise in `cell`. Of equals, it's the one
// that keeps the earlier questions first.
pub fn bringing_forward(grid: Grid, tiles: [Tile], cell: Int) -> List<Int> {
  require tiles.size == grid.cell_count, tiles[cell].verdict.is_surprise

  // A question with one answer divides nothing, so it goes last. Each of the others at least
  // doubles the cells, so there are no more sets of them than there are cells.
  all = List.filled_by(grid.sizes.size, question => question)
  dividing = all.filter(question => grid.sizes[question] > 1)
  steps = best_steps(block_scores(grid, tiles, cell, dividing), dividing.size)
  steps.map(step => dividing[step]) + all.filter(question => grid.sizes[question] == 1)
}

// For each set of the questions, as bits, scores the block that answers them as `target` does. A
// score is in whole thousandths, so that rounding in the fit doesn't decide a tie.
fn block_scores(grid: Grid, tiles: [Tile], target: Int, questions: [Int]) -> List<Int> {
  set_count = 1 << questions.size
  var counts = List.filled(set_count, 0), expected = List.filled(set_count, 0.0)
  for cell, tile in tiles {
    var agreeing = 0
    for bit, question in questions {
      if grid.position(cell, question) == grid.position(target, question) { agreeing |= 1 << bit }
    }

    counts[agreeing] += tile.count
    expected[agreeing] += tile.expected
  }

  // So far a set has the cells that agree on exactly its questions. Add those that agree on more.
  for bit in 0..questions.size {
    for set in 0..set_count {
      larger = set | (1 << bit)
      if larger == set { continue }
      counts[set] += counts[larger]
      expected[set] += expected[larger]
    }
  }

  direction = residual(tiles[target].count, tiles[target].expected).sign()
  List.filled_by(set_count, set => {
    (direction * residual(counts[set], expected[set]) * 1000.0).round().to_int()
      else panic("the block holds a judged tile, so at least one response is expected in it")
  })
}

// Returns the order of adding bits whose sets have the largest sum of scores. A block doesn't
// depend on the order that led to it, so this visits each set once, and not each order.
fn best_steps(scores: [Int], bit_count: Int) -> List<Int> {
  var best_from = copy scores  // The most that a set and those after it can score.
  for set in reverse 0..scores.size {
    if best_next(best_from, set, bit_count) is some(bit) {
      best_from[set] += best_from[set | (1 << bit)]
    }
  }

  var steps = List<Int>(), done = 0
  while best_next(best_from, done, bit_count) is some(bit) {
    steps.push(bit)
    done |= 1 << bit
  }

  steps
}

fn best_next(best_from: [Int], set: Int, bit_count: Int) -> Int? {
  var best: Int? = none
  for bit in 0..bit_count {
    if (set & (1 << bit)) != 0 { continue }
    if best is some(other) and best_from[set | (1 << other)] >= best_from[set | (1 << bit)] {
      continue
    }

    best = bit
  }

  best
}
