// Lists the relationships that a round of the search may test.
import ./fit { Relationship, is_within_any }
import ./grid { Grid }

// Returns the smallest sets of questions that aren't accepted yet. They're ordered by size, and
// then by their questions.
pub fn candidates(grid: Grid, accepted: [Relationship]) -> List<Relationship> {
  claim every questions in result { is_new(questions, accepted) }

  var listed = List<Relationship>()
  var sets: List<Relationship> = [[]]
  for _ in 0..grid.sizes.size {
    sets = sets.flat_map(set => with_one_more(grid, set))
    listed.extend(sets)
  }

  listed.filter(set => is_candidate(set, accepted))
}

// Whether no accepted relationship has all of these questions.
pub spec fn is_new(questions: [Int], accepted: [Relationship]) -> Bool {
  every relationship in accepted {
    any question in questions { not relationship.has(question) }
  }
}

// Returns the sets that add one later question to this one, if it has more than one category.
fn with_one_more(grid: Grid, set: Relationship) -> List<Relationship> {
  var larger = List<Relationship>()
  for question, size in grid.sizes {
    if size > 1 and set.all(earlier => earlier < question) { larger.push(set + [question]) }
  }

  larger
}

fn is_candidate(set: [Int], accepted: [Relationship]) -> Bool {
  if set.size < 2 or is_within_any(set, accepted) { return false }
  set.size == 2
    or set.all(dropped => is_within_any(set.filter(question => question != dropped), accepted))
}
