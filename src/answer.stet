// What one person said to one question.
import unicode

// A skip is a case of its own, so that no text that someone writes can be mistaken for it.
pub type Answer = given(Text) | skipped

// Orders answers for reading: "5-9" comes before "10-14", case is ignored, and a skip comes last.
pub fn in_reading_order(answers: [Answer]) -> List<Answer> {
  answers.sorted_by(answer => match answer {
    :given(text) => (0, reading_key(text), text)
    :skipped => (1, List<(Int, Text)>(), "")
  })
}

// Splits a text into runs of digits and runs of anything else. A longer number is a larger one, and
// words come after every number.
fn reading_key(text: Str) -> List<(Int, Text)> {
  var key = List<(Int, Text)>(), rest = text
  while not rest.is_empty() {
    is_number = rest[0].is_digit()
    (run, after) = unicode.split_prefix_where(rest, char => char.is_digit() == is_number)
    digits = run.trim_start_chars("0")
    key.push(if is_number { (digits.size, digits) } else { (Int.max_value(), unicode.lower(run)) })
    rest = after
  }

  key
}

test "answers are ordered by their numbers and words, with a skip last" {
  ordered: List<Answer> = [
    :given("5-9"),
    :given("007"),
    :given("10-14"),
    :given("100+"),
    :given("apple"),
    :given("Banana"),
    :given("banana"),
    :given("wave 2"),
    :given("wave 10"),
    :skipped,
  ]
  expect in_reading_order(ordered.reversed()) == ordered
}
