// Groups the cells that have the same answers to some of the questions.
import ./grid { Grid }

// A group's number is its cell in the grid of just those questions.
pub type Grouping { pub readonly group_of_cell: List<Int>, pub readonly group_count: Size }

// Whether two cells are in one group exactly when they answer these questions alike.
pub spec fn Grouping.groups_by(self, grid: Grid, questions: [Int]) -> Bool {
  @group_of_cell.size == grid.cell_count and every a, group in @group_of_cell {
    every b, other in @group_of_cell {
      (group == other)
        == questions.all(question => grid.position(a, question) == grid.position(b, question))
    }
  }
}

pub fn Grouping.new(grid: Grid, questions: [Int]) -> Grouping {
  claim result.groups_by(grid, questions)

  groups = grid.only(questions)
  group_of_cell = List.filled_by(grid.cell_count, cell => {
    groups.cell(questions.map(question => grid.position(cell, question)))
  })

  Grouping { group_of_cell, group_count: groups.cell_count }
}

// Given a value for each cell, returns the total for each group.
pub fn Grouping.totals(self, values: [F64]) -> List<F64> {
  claim result.size == @group_count

  var totals = List.filled(@group_count, 0.0)
  for cell, value in values { totals[@group_of_cell[cell]] += value }
  totals
}
