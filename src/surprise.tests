type SmallCount = Size where it <= 60

test "the shades begin at two and four standard deviations" {
  verdicts =
    [60, 61, 80, 81, 119, 120, 139, 140].map(count => Tile(Size(count), 100.0, 5.0).verdict)
  expect verdicts
    == [:far_fewer, :fewer, :fewer, :as_expected, :as_expected, :more, :more, :far_more]
}

test "a small expected count is never a surprise, however far off the count is" {
  tile = Tile(each(0, 1, 1_000_000), each(0.0, 1e-9, 1.0, 4.999, F64.nan()), 5.0)
  expect tile.verdict == :not_judged and tile.residual() is none
}

test "an expected count that's on the limit is judged, despite the fit's rounding" {
  tiles = judge([0, 0, 0], [5.0, 4.999999999999, 4.9999], 5.0)
  expect tiles.map(tile => tile.verdict) == [:fewer, :fewer, :not_judged]
}

test "a surprise is on the side that its shade says, and not close" (
  count: SmallCount,
  expected: SmallCount,
) {
  verdict = Tile(count, F64(expected), 1.0).verdict
  if verdict is :more | :far_more { expect count >= expected + 2 }
  if verdict is :fewer | :far_fewer { expect count <= expected - 2 }
}

test "the strongest surprise may be a shortfall, but not a tile that isn't judged" {
  expect strongest(judge([50, 130, 60, 140], [1.0, 100.0, 100.0, 100.0], 5.0)) == 2
  expect strongest(judge([50, 110], [1.0, 100.0], 5.0)) is none
}

test "no surprise is stronger than the strongest" (pairs: List<(SmallCount, SmallCount)>) {
  tiles = pairs.map(((count, expected)) => Tile(count, F64(expected), 5.0))
  cell = strongest(tiles) else return
  (top_count, top_expected) = pairs[cell]
  for (count, expected) in pairs {
    // This compares the squares of the residuals, in whole numbers.
    expect expected < 5
      or (count - expected).pow(2) * top_expected <= (top_count - top_expected).pow(2) * expected
  }
}

test "of equally strong surprises the first is the strongest, whatever is expected of each" {
  // The first tile expects `total ÷ parts`. The second is `parts * scale` times as far off, and
  // expects the square of that times as many, so its residual is exactly as large.
  parts = each(1, 2, 3, 7)
  scale = each(1, 3, 100)
  side = each(1, -1)
  for total in parts..=30 * parts {
    for count in 0..=60 {
      expected = total * parts * scale * scale
      other = Size.of(expected + side * scale * (count * parts - total)) else continue
      tiles = judge([Size(count), other], [F64(total) / F64(parts), F64(expected)], 1.0)
      if not tiles.all(tile => tile.verdict.is_surprise) { continue }
      expect strongest(tiles) == 0 and strongest(tiles.reversed()) == 0
    }
  }
}

test "a tile is worth a look from an excess of 1.5, once its expected count is rounded" {
  tiles = judge([4, 4, 4, 4, 3, 2, 0], [0.25, 0.2500004, 0.250001, 0.26, 0.0, 0.0, 4.9], 5.0)
  expect tiles.map(tile => tile.is_worth_a_look()) == [true, true, false, false, true, false, false]
}

test "the largest excess is most worth a look, and not the largest count or residual" {
  expect most_worth_a_look(judge([20, 3, 12, 900], [4.9, 0.001, 0.25, 5.0], 5.0)) == 2
  expect most_worth_a_look(judge([3, 900], [1.0, 5.0], 5.0)) is none
}

test "of equal excesses the first is most worth a look, whatever is expected of each" {
  // Every one of these has an excess of exactly √3 × 5 ÷ 3, until it's rounded.
  tiles = judge([12, 27, 48], [1.0 / 3.0, 16.0 / 3.0, 49.0 / 3.0], 100.0)
  expect most_worth_a_look([tiles[each(0..3)], tiles[each(0..3)]]) == 0
}
