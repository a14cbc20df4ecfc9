// Why no response has two cells.
part of crosstab

proof fn one_cell(questions: [Question], grid: Grid, a: Int, b: Int, response: [Answer]) {
  require is_grid_for(grid, questions)
  require has_answers(questions, grid, a, response), has_answers(questions, grid, b, response)
  claim a == b

  cells_differ(grid, a, b)
}
