import random
import ./grid { AnswerCount }
import ./helpers { berkeley_admissions, grid_of }

const every_pair: List<Relationship> = [[0, 1], [0, 2], [1, 2]]

type SmallCount = Size where it <= 40
type PositiveCount = Size where 1 <= it <= 40

fn fit(sizes: [AnswerCount], counts: [Size], accepted: [Relationship]) -> List<F64> {
  expected_counts(grid_of(sizes), counts, accepted)
}

fn are_close(a: F64, b: F64) -> Bool { (a - b).abs() <= 1e-6 }

// In a 2 by 3 by 2 table, adds up the cells that answer `questions` as `cell` does.
fn total_like(cell: Int, questions: [Int], values: [F64]) -> F64 {
  var total = 0.0
  for other, value in values {
    agrees = [other / 6 == cell / 6, other / 2 % 3 == cell / 2 % 3, other % 2 == cell % 2]
    if questions.all(question => agrees[question]) { total += value }
  }

  total
}

// Whether the first and last questions have one odds ratio, whatever the answer to the middle one.
fn has_one_odds_ratio(expected: [F64]) -> Bool {
  ratios = [0, 2, 4].map(at => {
    expected[at] * expected[at + 7] / (expected[at + 1] * expected[at + 6])
  })

  ratios.all(ratio => are_close(ratio / ratios[0], 1.0))
}

test "models that have a formula agree with it" (drawn: [SmallCount; 12]) {
  counts = drawn.map(count => Size(count))
  observed = counts.map(count => F64(count))
  independent = fit([2, 3, 2], counts, [])
  one_pair = fit([2, 3, 2], counts, [[2, 0]])
  chain = fit([2, 3, 2], counts, [[0, 1], [1, 2]])
  everything = fit([2, 3, 2], counts, [[0, 1, 2], [1]])
  for cell in 0..12 {
    groups: List<List<Int>> = [[], [0], [1], [2], [0, 1], [0, 2], [1, 2]]
    [n, a, b, c, ab, ac, bc] =
      groups.map(questions => total_like(cell, questions, observed)) else panic("there are seven")
    expect are_close(independent[cell], if n == 0.0 { 0.0 } else { a * b * c / (n * n) })
    expect are_close(one_pair[cell], if n == 0.0 { 0.0 } else { ac * b / n })
    expect are_close(chain[cell], if b == 0.0 { 0.0 } else { ab * bc / b })
    expect are_close(everything[cell], observed[cell])
  }
}

test "accepting every pair keeps each pair's totals, and adds nothing" (
  drawn: [PositiveCount; 12],
) {
  counts = drawn.map(count => Size(count))
  expected = fit([2, 3, 2], counts, every_pair)
  for pair in every_pair {
    for cell in 0..12 {
      observed_total = total_like(cell, pair, counts.map(count => F64(count)))
      expect are_close(total_like(cell, pair, expected), observed_total)
    }
  }

  expect has_one_odds_ratio(expected)
}

test "Berkeley's admissions have the deviance that textbooks give" {
  berkeley = berkeley_admissions()
  counts = berkeley.counts
  var deviance = 0.0
  for cell, expected in expected_counts(berkeley.grid, counts, every_pair) {
    deviance += 2.0 * F64(counts[cell]) * (F64(counts[cell]) / expected).ln()
  }

  expect deviance.to_fixed(3) == "20.204"
}

test "a fit ends even when it can only creep toward zero" {
  // With opposite corners empty, only the observed table has these totals for every pair.
  scale = each(1, 100, 1_000_000)
  counts = [0, 3, 5, 7, 2, 9, 4, 0].map(count => Size(count * scale))
  for cell, expected in fit([2, 2, 2], counts, every_pair) {
    expect (expected - F64(counts[cell])).abs() < 0.005
  }
}

test "a sparse table keeps each pair's totals" (drawn: [SmallCount; 12], is_empty: [Bool; 12]) {
  counts = List.filled_by(12, cell => Size(if is_empty[cell] { 0 } else { drawn[cell] }))
  expected = fit([2, 3, 2], counts, every_pair)
  for pair in every_pair {
    for cell in 0..12 {
      observed_total = total_like(cell, pair, counts.map(count => F64(count)))
      expect (total_like(cell, pair, expected) - observed_total).abs() < 5e-7
      expect expected[cell] > 0.0 or (expected[cell] == 0.0 and counts[cell] == 0)
    }
  }
}

test "a creeping fit doesn't relate a question that's in no relationship" {
  // The first three questions have opposite corners empty, and the last goes with the first.
  pairs: List<(Size, Size)> = [
    (0, 0),
    (900, 10),
    (70, 3),
    (5000, 1),
    (2, 800),
    (0, 6000),
    (40, 300),
    (0, 0),
  ]
  counts = pairs.flat_map(((first, second)) => [first, second])
  first_share = F64(pairs.sum(pair => pair.0)) / F64(counts.sum())
  expected = fit([2, 2, 2, 2], counts, every_pair)
  for at, (first, second) in pairs {
    expect (expected[2 * at] - F64(first + second) * first_share).abs() < 0.005
    expect (expected[2 * at + 1] - F64(first + second) * (1.0 - first_share)).abs() < 0.005
  }
}

test "a creeping fit is right to the six places that are judged" (
  drawn: [PositiveCount; 16],
  corner: u8,
) {
  // With any two opposite corners empty, the first three questions keep their observed totals.
  empty = Int(corner) % 4
  counts = List.filled_by(16, cell => {
    Size(if cell / 2 == empty or cell / 2 == 7 - empty { 0 } else { drawn[cell] })
  })

  for cell, expected in fit([2, 2, 2, 2], counts, every_pair) {
    alike = counts[cell] + counts[cell ^ 1]
    last_alike = counts.chunks(2).list().sum(pair => pair[cell % 2])
    expect (expected - F64(alike * last_alike) / F64(counts.sum())).abs() < 5e-7
  }
}

test "a lopsided table keeps each pair's totals, and adds nothing" (drawn: [PositiveCount; 12]) {
  // Opposite corners are nearly empty, which slows a fit almost as much as empty ones do.
  counts = List.filled_by(12, cell => {
    Size(drawn[cell] * if cell is 0 | 9 | 11 { 1 } else { 10_000 })
  })

  expected = fit([2, 3, 2], counts, every_pair)
  for pair in every_pair {
    for cell in 0..12 {
      observed_total = total_like(cell, pair, counts.map(count => F64(count)))
      expect (total_like(cell, pair, expected) - observed_total).abs() <= 0.001
    }
  }

  expect has_one_odds_ratio(expected)
}

test "a fit that can't reach the tight tolerance isn't refused" {
  counts: List<Size> = [
    0, 0, 1, 0, 30_000, 70_000, 80_000, 0, 0, 1, 0, 70_000, 1, 60_000, 60_000, 0,
  ]
  expect fit([2, 2, 2, 2], counts, every_pair + [[0, 3], [1, 3], [2, 3]]) succeeds
}

test "a fit that runs out of rounds is refused" {
  grid = grid_of([2, 2, 2])
  margins = margins_for(grid, [0, 300, 500, 700, 200, 900, 400, 0], every_pair)
  expect settle(margins, grid.cell_count, patience: 1000, round_limit: 1010) fails Unsettled {}
}

test "sparse and lopsided tables settle far inside the limit" (seed: u64) {
  var rng = random.new(seed)
  grid = grid_of([2, 3, 2, 2])
  counts = List.filled_by(24, _ => Size(rng.below([1, 1, 3, 10_000][rng.below(4)])))
  margins = margins_for(grid, counts, every_pair + [[0, 3], [1, 3], [2, 3]])
  expect settle(margins, grid.cell_count, patience: 1000, round_limit: max_rounds / 50) succeeds
}

test "a fit that gathers speed doesn't spiral" {
  // This takes about 1,400 rounds, or over 30,000 if the margins are only taken in one order.
  var counts = List.filled(36, Size(0))
  for cell in [4, 8, 8, 9, 9, 26, 33] { counts[cell] += 1 }
  for (cell, count) in [(22, 21_041_492), (27, 21_244_472), (28, 41_194_201), (31, 33_251_217)] {
    counts[cell] = count
  }

  grid = grid_of([3, 2, 2, 3])
  margins = margins_for(grid, counts, every_pair + [[0, 3], [1, 3], [2, 3]])
  expect settle(margins, grid.cell_count, patience: 1000, round_limit: 5000) succeeds
}

test "a large table of unrelated questions settles at once" {
  grid = grid_of([2, 200, 200])
  counts = List.filled_by(grid.cell_count, cell => Size(100 + cell % 7))
  margins = margins_for(grid, counts, [])
  expect settle(margins, grid.cell_count, patience: 2, round_limit: 2) succeeds
}

test "a model that has a formula takes one round, however many cells and responses there are" {
  answers = each(3, 40, 150)
  most = each(2, 100, 100_000)
  models: List<List<Relationship>> = [[], [[0, 1]], [[1, 2]], [[0, 1], [0, 2]]]
  grid = grid_of([2, answers, answers])
  var rng = random.new(1)
  counts = List.filled_by(grid.cell_count, _ => Size(rng.below(most)))
  margins = margins_for(grid, counts, models[each(0..4)])

  // The second round only sees that the totals are met.
  expect settle(margins, grid.cell_count, patience: 2, round_limit: 2) succeeds
}

test "the largest sets are the same however the relationships are given" {
  accepted: List<Relationship> = [[3, 1], [1, 0], [2], [2, 0, 1], [1, 3], [4]]
  expect largest_sets(accepted) == [[0, 1, 2], [1, 3], [4]]
  expect largest_sets(accepted.reversed()) == [[0, 1, 2], [1, 3], [4]]
}
