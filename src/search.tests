import ./helpers { berkeley_admissions, crosstab_with }

fn questions_of(trials: [Trial]) -> List<Relationship> { trials.map(trial => trial.questions) }

test "what's found explains away a relationship that passed before" {
  // Berkeley's admissions seem to depend on sex, until the departments are allowed for.
  search = Search(berkeley_admissions(), [], 5.0)
  expect questions_of(search.found) == [[0, 1], [0, 2]]
  expect questions_of(search.last_round) == [[1, 2]]
}

test "three questions that are only related together aren't tested until their pairs are accepted" {
  parity = crosstab_with([2, 2, 2], [50, 0, 0, 50, 0, 50, 50, 0])
  expect Search(parity, [], 5.0).found.is_empty()
  expect questions_of(Search(parity, [[0, 1], [0, 2], [1, 2]], 5.0).found) == [[0, 1, 2]]
}

type SmallCount = Int where 0 <= it <= 60

test "a second search finds nothing more, and ends as the first did" (drawn: [SmallCount; 12]) {
  crosstab = crosstab_with([2, 3, 2], [1] + drawn[1..].map(count => Int(count)))
  first = Search(crosstab, [], 5.0)
  second = Search(crosstab, with_found([], first.found), 5.0)
  expect second.found.is_empty() and second.last_round == first.last_round
}
