// Everything that's known about the tiles, which is all that the picture or the table may show.
import ./crosstab { Crosstab }
import ./fit { Relationship }
import ./order
import ./surprise { MinExpected, Tile }

pub type Analysis {
  pub readonly crosstab: Crosstab,
  pub readonly accepted: List<Relationship>,
  pub readonly min_expected: MinExpected,
  pub readonly tiles: List<Tile>,  // One for each of the crosstab's cells.
}
  // The tiles' counts add up exactly to the number of responses.
  claim @tiles.sum(tile => tile.count) == @crosstab.responses

  // Each tile has the count of its own cell.
  claim @tiles.map(tile => tile.count) == @crosstab.counts

  // A tile with too small an expected count is never a surprise.
  claim every tile in @tiles {
    if tile.verdict.is_surprise { tile.expected >= @min_expected }
  }

  // Every other tile is judged, so no surprise is left white.
  claim every tile in @tiles {
    if tile.expected >= @min_expected { tile.verdict is not :not_judged }
  }

pub fn Analysis.new(
  take crosstab: Crosstab,
  accepted: [Relationship],
  min_expected: MinExpected,
) -> Analysis {
  claim terminates
  claim if succeeds { identical(result.crosstab, old crosstab) }
  claim if succeeds { result.min_expected == min_expected }

  expected = fit.expected_counts(crosstab.grid, crosstab.counts, accepted)
  tiles = surprise.judge(crosstab.counts, expected, min_expected)
  Analysis { crosstab, accepted, min_expected, tiles }
}

pub fn Analysis.given_order(self) -> List<Int> {
  List.filled_by(@crosstab.questions.size, question => question)
}

pub fn Analysis.best_order(self) -> List<Int> {
  cell = surprise.strongest(@tiles) else return @given_order()
  order.bringing_forward(@crosstab.grid, @tiles, cell)
}
