// Works out the expected counts, by iterative proportional fitting.
import ./grid { Grid }
import ./grouping { Grouping }

// The positions of some questions that may depend on each other in any way.
pub type Relationship = List<Int>

// Most fits end in a few rounds. But empty cells can force an expected count toward zero, and then
// ten times the rounds give only one more digit. A fit that takes this many is creeping like that.
const creeping_rounds = 1000

// Nothing promises that a fit in floating point will settle, so it's given up after this many. Of
// 20,000 random sparse and lopsided tables, none with under 20 million responses needed a tenth
// of it to meet the loose tolerance.
const max_rounds = 1_000_000

pub type Unsettled {}

pub Unsettled is Shown {
  fn text(self) -> LogLine {
    "the expected counts don't settle. Try accepting fewer relationships"
  }
}

// The fit is done when each total is within this many responses of the observed one. Only the
// tight tolerance keeps a tile that's exactly on a limit from falling to the wrong side of it.
const tight_tolerance = 1e-8
const loose_tolerance = 1e-3

// Returns how many rounds to hold out for the tight tolerance. Most creeping fits reach it within
// twice `creeping_rounds`. A small table's rounds are cheap, so it gets up to half a second more.
fn patience_for(margins: [Margin]) -> Int {
  work_per_round = margins.sum(margin => margin.grouping.group_of_cell.size)
  min(2 * creeping_rounds + 50_000_000 / work_per_round, max_rounds / 10)
}

// Returns the expected count of each cell. These have the observed totals for each relationship and
// for each single question, and are otherwise as even as they can be.
pub fn expected_counts(grid: Grid, counts: [Size], accepted: [Relationship]) -> List<F64> {
  require counts.size == grid.cell_count

  claim terminates

  margins = margins_for(grid, counts, accepted)
  settle(margins, grid.cell_count, patience_for(margins), max_rounds)
}

fn margins_for(grid: Grid, counts: [Size], accepted: [Relationship]) -> List<Margin> {
  // Each accepted relationship has its margin. So does each other question, and there are no more.
  claim result.size == with_single_questions(accepted, grid.sizes.size).size
  claim every at, relationship in with_single_questions(accepted, grid.sizes.size) {
    result[at].grouping.groups_by(grid, relationship)
  }

  observed = counts.map(count => F64(count))
  with_single_questions(accepted, grid.sizes.size)
    .map(relationship => Margin(grid, relationship, observed))
}

fn settle(margins: [Margin], cell_count: Size, patience: Int, round_limit: Int) -> List<F64> {
  // A fit that hasn't met the totals is never passed off as one that has.
  claim if succeeds {
    every margin in margins {
      margin.is_met_by(result, 1e-8) or margin.is_met_by(result, 1e-3)
    }
  }

  var expected = List.filled(cell_count, 1.0), earlier = List<F64>()
  for rounds in 0..round_limit {
    tolerance = if rounds < patience { tight_tolerance } else { loose_tolerance }
    if margins.all(margin => margin.is_met_by(expected, tolerance)) { return expected }

    if rounds < creeping_rounds {
      for margin in margins { margin.rescale(edit expected) }
    } else {
      next = hastened_round(margins, if earlier.is_empty() { expected } else { earlier }, expected)
      earlier = replace(edit expected, next)
    }
  }

  fail Unsettled {}
}

// Repeats the last round's change before rescaling, so that a creeping fit gathers speed. That
// change only scaled whole groups of cells, so repeating it assumes no other relationship.
fn hastened_round(margins: [Margin], earlier: [F64], expected: [F64]) -> List<F64> {
  guess = List.filled_by(expected.size, cell => {
    if expected[cell] == 0.0 { 0.0 } else { expected[cell] * (expected[cell] / earlier[cell]) }
  })

  next = rescaled_both_ways(margins, guess)

  // If rescaling pulled against the way that the fit is moving, the guess went too far.
  var pull = 0.0
  for cell, value in next {
    if value != 0.0 {
      pull += (value - guess[cell]) * (value - expected[cell]) / value
    }
  }

  if pull > 0.0 { next } else { rescaled_both_ways(margins, expected) }
}

// Going through the margins in just one order can make repeated changes spiral, and never settle.
fn rescaled_both_ways(margins: [Margin], expected: [F64]) -> List<F64> {
  var rescaled = copy expected
  for margin in margins { margin.rescale(edit rescaled) }
  for margin in reverse margins { margin.rescale(edit rescaled) }
  rescaled
}

// Returns the relationships that aren't within any other, once each and sorted. Their totals imply
// the others', so a fit of just these assumes the same, with fewer margins.
pub fn largest_sets(accepted: [Relationship]) -> List<Relationship> {
  var kept = List<Relationship>()
  for set in accepted.sorted_by(each => -each.size) {
    if not is_within_any(set, kept) { kept.push(set.sorted()) }
  }

  kept.sorted()
}

// Whether one of the relationships has all of these questions.
pub fn is_within_any(questions: [Int], relationships: [Relationship]) -> Bool {
  relationships.any(relationship => questions.all(question => relationship.has(question)))
}

// Adds a relationship for each question that's in none, so that its own totals are kept.
fn with_single_questions(accepted: [Relationship], question_count: Int) -> List<Relationship> {
  // Every relationship is kept, every question is in one, and what's added relates nothing.
  claim accepted.is_prefix_of(result)
  claim every question in 0..question_count { result.any(each => each.has(question)) }
  claim every added in result[accepted.size..] { added.size == 1 }

  var relationships = copy accepted
  for question in 0..question_count {
    if not accepted.any(each => each.has(question)) { relationships.push([question]) }
  }

  relationships
}

// The totals that the fit has to match for one relationship, with a target for each group of cells.
// The compiler needs the `where` to vectorize `rescale`.
type Margin { grouping: Grouping, targets: List<F64> } where targets.size == grouping.group_count

fn Margin.new(grid: Grid, relationship: Relationship, observed: [F64]) -> Margin {
  claim result.grouping.groups_by(grid, relationship)

  grouping = Grouping(grid, relationship)
  targets = grouping.totals(observed)
  Margin { grouping, targets }
}

// Adding up many cells can lose more to rounding than the tolerance, and no more rounds would mend
// that. So it's forgiven, up to the loose tolerance.
fn Margin.is_met_by(self, expected: [F64], tolerance: F64) -> Bool {
  for group, total in @grouping.totals(expected) {
    target = @targets[group]
    miss = (total - target).abs()
    is_rounding = miss <= target * F64(expected.size) * F64.epsilon() and miss <= loose_tolerance
    if not (miss <= tolerance or is_rounding) { return false }
  }

  true
}

// Scales each group's cells so that they add up to its observed total.
fn Margin.rescale(self, edit expected: List<F64>) {
  totals = @grouping.totals(expected)
  for cell, group in @grouping.group_of_cell {
    target = @targets[group]
    expected[cell] = if target == 0.0 { 0.0 } else { expected[cell] * target / totals[group] }
  }
}
