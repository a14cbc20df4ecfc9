// What the tests of several modules share.
import ./answer { Answer }
import ./column { Column }
import ./crosstab { Crosstab, Tally }
import ./grid { AnswerCount, Grid }

pub fn grid_of(sizes: [AnswerCount]) -> Grid { Grid.of(sizes) else panic("a test's grid is small") }

// Returns a tally of these questions that has no responses yet.
pub fn empty_tally(names: [Text]) -> Tally { Tally(names.map(name => Column(name))) }

// Returns the crosstab of a survey that has these counts, in the order of the table.
pub fn crosstab_with(sizes: [AnswerCount], counts: [Int]) -> Crosstab {
  grid = grid_of(sizes)
  var tally = empty_tally(List.filled_by(sizes.size, at => "q{at}"))
  for cell, count in counts {
    response = List.filled_by(sizes.size, at => Answer.given("{grid.position(cell, at)}"))
    for _ in 0..count { tally.add(response) }
  }

  Crosstab.of(tally)
}

// By department, then sex, then admitted or rejected (Bickel, Hammel and O'Connell, 1975).
pub fn berkeley_admissions() -> Crosstab {
  counts = [
    512, 313, 89, 19, 353, 207, 17, 8, 120, 205, 202, 391,
    138, 279, 131, 244, 53, 138, 94, 299, 22, 351, 24, 317,
  ]
  crosstab_with([6, 2, 2], counts)
}
