// Works out the expected counts, by iterative proportional fitting.
import ./grid { Grid }

// The positions of some questions that may depend on each other in any way.
pub type Relationship = List<Int>

// The fit is done when each total is within this many responses of the observed one. Most fits meet
// the tight limit in a few rounds. But empty cells can force an expected count toward zero, and
// then ten times the rounds give only one more digit.
fn tolerance_after(rounds: Int) -> F64 {
  if rounds < 1000 { 1e-8 } else { 1e-3 }
}

// Returns the expected count of each cell. These have the observed totals for each relationship and
// for each single question, and are otherwise as even as they can be.
pub fn expected_counts(grid: Grid, counts: [Size], accepted: [Relationship]) -> List<F64> {
  require counts.size == grid.cell_count

  observed = counts.map(count => F64(count))
  margins = with_single_questions(accepted, grid.sizes.size)
    .map(relationship => Margin(grid, relationship, observed))
  var expected = List.filled(grid.cell_count, 1.0), rounds = 0
  while not margins.all(margin => margin.is_met_by(expected, tolerance_after(rounds))) {
    for margin in margins { margin.rescale(edit expected) }
    rounds += 1
  }

  expected
}

// Adds a relationship for each question that's in none, so that its own totals are kept.
fn with_single_questions(accepted: [Relationship], question_count: Int) -> List<Relationship> {
  var relationships = copy accepted
  for question in 0..question_count {
    if not accepted.any(each => each.has(question)) { relationships.push([question]) }
  }

  relationships
}

// Groups the cells that have the same answers to one relationship's questions.
type Margin { group_of_cell: List<Int>, targets: List<F64> }

fn Margin.new(grid: Grid, relationship: Relationship, observed: [F64]) -> Margin {
  groups = Grid.of(relationship.map(question => grid.sizes[question]))
    else panic("some of the questions have no more combinations than all of them")
  group_of_cell = List.filled_by(grid.cell_count, cell => {
    groups.cell(relationship.map(question => grid.position(cell, question)))
  })

  Margin { group_of_cell, targets: group_totals(observed, group_of_cell, groups.cell_count) }
}

fn group_totals(values: [F64], group_of_cell: [Int], group_count: Size) -> List<F64> {
  var totals = List.filled(group_count, 0.0)
  for cell, value in values { totals[group_of_cell[cell]] += value }
  totals
}

fn Margin.is_met_by(self, expected: [F64], tolerance: F64) -> Bool {
  for group, total in group_totals(expected, @group_of_cell, @targets.size) {
    if not ((total - @targets[group]).abs() <= tolerance) { return false }
  }

  true
}

// Scales each group's cells so that they add up to its observed total.
fn Margin.rescale(self, edit expected: List<F64>) {
  totals = group_totals(expected, @group_of_cell, @targets.size)
  for cell, group in @group_of_cell {
    target = @targets[group]
    expected[cell] = if target == 0.0 { 0.0 } else { expected[cell] * target / totals[group] }
  }
}
