import ./answer { Answer }
import ./column { Column }
import ./crosstab { Crosstab, Tally }
import ./grid { AnswerCount, Grid }

// Returns a tally of these questions that has no responses yet.
pub fn empty_tally(names: [Text]) -> Tally { Tally(names.map(name => Column { name })) }

// Returns the crosstab of a survey that has these counts, in the order of the table.
pub fn crosstab_with(sizes: [AnswerCount], counts: [Int]) -> Crosstab {
  grid = Grid.of(sizes) else panic("it's small")
  var tally = empty_tally(List.filled_by(sizes.size, at => "q{at}"))
  for cell, count in counts {
    response = List.filled_by(sizes.size, at => Answer.given("{grid.position(cell, at)}"))
    for _ in 0..count { tally.add(response) }
  }

  Crosstab.of(tally)
}
