import ./helpers { empty_tally }

// With so few answers, generated responses often have the same ones.
type Choice = yes | says_skipped | skips

table answer_for(choice: Choice) -> Answer {
  :yes          => :given("yes")
  :says_skipped => :given("skipped")
  :skips        => :skipped
}

test "each cell counts the responses that have its answers" (rows: List<[Choice; 3]>) {
  responses = rows.map(row => row.map(choice => answer_for(choice)))
  var tally = empty_tally(["a", "b", "c"])
  for response in responses { tally.add(response) }
  if responses.is_empty() {
    expect Crosstab.of(tally) fails :no_responses
    return
  }

  crosstab = Crosstab.of(tally)
  expect crosstab.counts.sum() == responses.size
  for cell, count in crosstab.counts {
    answers = List.filled_by(3, question => copy crosstab.answer(cell, question))
    expect count == responses.count(response => response == answers)
  }
}

test "a skip is the last category, and only of a question that someone skipped" {
  var tally = empty_tally(["income", "form"])
  tally.add([:skipped, :given("paper")])
  tally.add([:given("skipped"), :given("online")])
  tally.add([:skipped, :given("paper")])
  crosstab = Crosstab.of(tally)
  expect crosstab.questions[0].answers == [:given("skipped"), :skipped]
  expect crosstab.questions[1].answers == [:given("online"), :given("paper")]
  expect crosstab.counts == [1, 0, 0, 2]
}

test "combinations that no list could hold are refused" {
  var tally = empty_tally(List.filled_by(64, at => "q{at}"))
  tally.add(List.filled(64, Answer.skipped))
  tally.add(List.filled(64, Answer.given("yes")))
  expect Crosstab.of(tally) fails CrosstabError.too_many_tiles(1_000_000, "q0", 2)
}

// Returns a tally whose questions have these numbers of categories. One of each is the skip.
fn tally_with(sizes: [Int]) -> Tally {
  var tally = empty_tally(List.filled_by(sizes.size, at => "q{at}"))
  for row in 0..(sizes.max() else 1) {
    tally.add(sizes.map(size => if row < size - 1 { Answer.given("{row}") } else { :skipped }))
  }

  tally
}

test "a million tiles are allowed, and one more isn't" {
  expect Crosstab.of(tally_with([1000, 1000])).counts.size == 1_000_000
  expect Crosstab.of(tally_with([101, 9901])) fails CrosstabError.too_many_tiles(
    1_000_000,
    "q1",
    9901,
  )
}

type Categories = Int where 1 <= it <= 40
type Shape = List<Categories> where it.size <= 20

test "a refusal names the first question that has the most categories" (shape: Shape) {
  tally = tally_with(shape.map(size => Int(size)))
  var tiles: i128 = 1
  for size in shape { tiles *= size }
  if tiles <= 1_000_000 {
    expect Crosstab.of(tally).counts.size == tiles
    return
  }

  for at, size in shape {
    if shape[..at].all(other => other < size) and shape.all(other => other <= size) {
      expect Crosstab.of(tally) fails CrosstabError.too_many_tiles(1_000_000, "q{at}", size)
    }
  }
}
