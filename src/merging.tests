import ./helpers { empty_tally }

fn tally_of(responses: [List<Answer>]) -> Tally {
  var tally = empty_tally(["a", "b"])
  for response in responses { tally.add(response) }
  tally
}

// Returns a tally in which b has these answers, and everyone skipped a. A blank is a skip.
fn answering_b(cells: [Str]) -> Tally {
  tally_of(cells.map(cell => [:skipped, if cell == "" { :skipped } else { :given(cell) }]))
}

test "answers under the count become one, even if that's under the count too" {
  expect merged(answering_b(["x", "y", "x", "z", "x"]), 3) == tally_of(
    List.filled(3, [Answer.skipped, :given("x")]) + List.filled(2, [Answer.skipped, :rare(2)])
  )
}

test "a lone rare answer is kept, and a rare skip doesn't make a second" {
  tally = answering_b(["x", "x", "", each("y", "(rare)")])
  expect merged(tally, 2) == tally
}

test "an answer that reads (rare) is refused only if it's kept beside a merge" {
  expect merged(answering_b(["(rare)", "(rare)", "x", "y"]), 2) fails NameTaken { question: "b" }
  expect merged(answering_b(["(rare)", "x"]), 2) == tally_of(List.filled(2, [:skipped, :rare(2)]))

  unmerged = answering_b(["(rare)", "(rare)", "x"])
  expect merged(unmerged, 2) == unmerged
}

// With so few answers, generated responses often have the same ones.
type Choice = x | y | z | says_rare | skips
type SmallCount = Int where 1 <= it <= 6

table answer_for(choice: Choice) -> Answer {
  :x         => :given("x")
  :y         => :given("y")
  :z         => :given("z")
  :says_rare => :given("(rare)")
  :skips     => :skipped
}

test "merging counts as recoding each row by hand does" (
  rows: List<[Choice; 2]>,
  min_count: SmallCount,
) {
  responses = rows.map(row => row[..].map(choice => answer_for(choice)))
  var by_hand = copy responses
  for at, name in ["a", "b"] {
    column = rows.map(row => row[at])
    few = Choice.all.filter(choice => {
      choice != :skips and 0 < column.count(other => other == choice) < min_count
    })

    if few.size < 2 { continue }
    if column.count(choice => choice == :says_rare) >= min_count {
      expect merged(tally_of(responses), min_count) fails NameTaken { question: name }
      return
    }

    for row, choice in column {
      if few.has(choice) { by_hand[row][at] = :rare(few.size) }
    }
  }

  expect merged(tally_of(responses), min_count) == tally_of(by_hand)
}
