// Compares each count with its expected count, and decides which ones are surprises.
import ./ranking { first_largest }

// The smallest expected count that is judged. Below 1, a single response could be a surprise.
pub type MinExpected = F64 where it >= 1.0, "must be at least 1"

pub const mild_residual = 2.0
pub const strong_residual = 4.0
const notable_excess = 1.5

pub table Verdict | is_surprise: Bool | label: Str {
  far_more        | true              | "far more than expected"
  more            | true              | "more than expected"
  as_expected     | false             | "about as expected"
  fewer           | true              | "fewer than expected"
  far_fewer       | true              | "far fewer than expected"
  not_judged      | false             | "too few expected to judge"
}

// The Pearson residual, which is how many standard deviations a count is above what's expected.
pub fn residual(count: Int, expected: F64) -> F64 { (F64(count) - expected) / expected.sqrt() }

// Rounding first keeps a tiny shortfall from being written as -0.00.
pub fn residual_text(deviations: F64) -> Text { deviations.round_to(2).to_fixed(2) }

// One combination of answers.
pub type Tile {
  pub readonly count: Size,
  pub readonly expected: F64,
  pub readonly verdict: Verdict,
}
  // A tile that's judged has the verdict for its own residual.
  claim @verdict is :not_judged or is_verdict_for(@verdict, residual(@count, @expected))

spec fn is_verdict_for(verdict: Verdict, deviations: F64) -> Bool {
  verdict.is_surprise == (deviations.abs() >= 2.0)
    and (verdict is :more | :far_more) == (deviations >= 2.0)
    and (verdict is :far_more | :far_fewer) == (deviations.abs() >= 4.0)
}

pub fn Tile.new(count: Size, expected: F64, min_expected: MinExpected) -> Tile {
  claim result.count == count and identical(result.expected, expected)

  // A tile with too small an expected count is never a surprise, and every other tile is judged.
  claim if result.verdict.is_surprise { result.expected >= min_expected }
  claim (result.verdict is not :not_judged) == (expected >= min_expected)

  verdict = if expected >= min_expected {
    verdict_for(residual(count, expected))
  } else {
    :not_judged
  }

  Tile { count, expected, verdict }
}

// Returns none for a tile that isn't judged, whose residual would mislead.
pub fn Tile.residual(self) -> F64? {
  if @verdict is :not_judged { none } else { residual(@count, @expected) }
}

// Whether a tile has too few expected to judge, and yet far more responses than that.
pub fn Tile.is_worth_a_look(self) -> Bool {
  claim result == (@verdict is :not_judged and F64(@count).sqrt() - @expected.sqrt() >= 1.5)

  @verdict is :not_judged and @excess() >= notable_excess
}

// Unlike a residual, this doesn't blow up as the expected count nears zero.
fn Tile.excess(self) -> F64 { F64(@count).sqrt() - @expected.sqrt() }

fn verdict_for(deviations: F64) -> Verdict {
  claim is_verdict_for(result, deviations)

  if deviations >= strong_residual { return :far_more }
  if deviations >= mild_residual { return :more }
  if deviations <= -strong_residual { return :far_fewer }
  if deviations <= -mild_residual { return :fewer }
  :as_expected
}

// Makes a tile for each cell. Expected counts are rounded to what the fit can vouch for, or one
// that's exactly on a limit could fall to either side.
pub fn judge(counts: [Size], expected: [F64], min_expected: MinExpected) -> List<Tile> {
  require counts.size == expected.size

  claim result.map(tile => tile.count) == counts
  claim every tile in result {
    if tile.verdict.is_surprise { tile.expected >= min_expected }
  }

  claim every tile in result {
    (tile.verdict is not :not_judged) == (tile.expected >= min_expected)
  }

  List.filled_by(counts.size, cell => Tile(counts[cell], expected[cell].round_to(6), min_expected))
}

// Returns the cell of the surprise with the largest residual, either way. Of equals, it's the
// first.
pub fn strongest(tiles: [Tile]) -> Int? {
  claim (result is none) == tiles.all(tile => not tile.verdict.is_surprise)
  claim if result is some(cell) { 0 <= cell < tiles.size and tiles[cell].verdict.is_surprise }

  // The tile that's outlined is never one that's only worth a look.
  claim if result is some(cell) { not tiles[cell].is_worth_a_look() }

  first_largest(
    tiles,
    tile => tile.verdict.is_surprise,
    tile => residual(tile.count, tile.expected).abs(),
  )
}

// Like `strongest`, but of all the tiles that are judged, whether or not they're surprises.
pub fn largest_residual(tiles: [Tile]) -> Int? {
  claim (result is none) == tiles.all(tile => tile.verdict is :not_judged)
  claim if result is some(cell) {
    0 <= cell < tiles.size and tiles[cell].verdict is not :not_judged
  }

  first_largest(
    tiles,
    tile => tile.verdict is not :not_judged,
    tile => residual(tile.count, tile.expected).abs(),
  )
}

// Of the tiles that are worth a look, returns the cell of the one with the largest excess. Of
// equals, it's the first.
pub fn most_worth_a_look(tiles: [Tile]) -> Int? {
  claim (result is none) == tiles.all(tile => not tile.is_worth_a_look())
  claim if result is some(cell) { 0 <= cell < tiles.size and tiles[cell].is_worth_a_look() }

  first_largest(tiles, tile => tile.is_worth_a_look(), tile => tile.excess())
}
