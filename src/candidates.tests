import ./grid { AnswerCount }
import ./helpers { grid_of }

fn listed(sizes: [AnswerCount], accepted: [Relationship]) -> List<Relationship> {
  candidates(grid_of(sizes), accepted)
}

test "with nothing accepted, the candidates are the pairs, in the order of their questions" {
  expect listed([2, 3, 2, 9], []) == [[0, 1], [0, 2], [0, 3], [1, 2], [1, 3], [2, 3]]
}

test "a set that's within an accepted relationship isn't a candidate" {
  expect listed([2, 2, 2, 2], [[3, 0, 1], [2]]) == [[0, 2], [1, 2], [2, 3]]
  expect listed([2, 2, 2], [[2, 1, 0]]).is_empty()
}

test "a larger set waits for each of its parts, and comes after the smaller ones" {
  expect listed([2, 2, 2], [[0, 1], [1, 2]]) == [[0, 2]]
  expect listed([2, 2, 2, 2], [[0, 1], [2, 1], [0, 2]]) == [[0, 3], [1, 3], [2, 3], [0, 1, 2]]
  expect listed([2, 2, 2, 2], [[0, 1, 2], [0, 1, 3], [0, 2, 3]]) == [[1, 2, 3]]
  expect listed([2, 2, 2, 2], [[0, 1, 2], [0, 1, 3], [0, 2, 3], [1, 2, 3]]) == [[0, 1, 2, 3]]
}

test "a question with a single category is in no candidate" {
  expect listed([2, 1, 2], []) == [[0, 2]]
  expect listed([2, 1, 2], [[0, 1], [1, 2], [0, 2]]).is_empty()
  expect listed([1, 5], []).is_empty()
}
