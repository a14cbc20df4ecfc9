// What one person said to one question.
import unicode

// A skip is a case of its own, so that no text that someone writes can be mistaken for it. So is
// the category that a question's rare answers are merged into.
pub type Answer = given(Text) | rare(different_answers: Int) | skipped

pub const rare_name = "(rare)"

const any_digit = ascii_set("0123456789")
const zero_or_comma = ascii_set("0,")

// Orders answers for reading: "5-9" comes before "10-14", and case and accents are ignored. Answers
// that tie, such as "01" and "1", go by their characters' codes. Then come the merged answers, and
// a skip.
pub fn in_reading_order(answers: [Answer]) -> List<Answer> {
  // No answer is merged with another, respelled or lost.
  claim is_permutation(result, answers)

  answers.sorted_by(answer => match answer {
    :given(text) => (0, reading_key(text), text)
    :rare(_) => (1, List<(Int, Text)>(), "")
    :skipped => (2, List<(Int, Text)>(), "")
  })
}

// Splits a text into numbers and the words between them. Words come after every number.
fn reading_key(text: Str) -> List<(Int, Text)> {
  (is_negative, unsigned) = split_sign(text)
  var key = List<(Int, Text)>(), rest = unsigned
  while not rest.is_empty() {
    if rest[0].is_digit() {
      (number, after) = split_number(rest)
      key.push(number_key(number, is_negative: is_negative and key.is_empty()))
      rest = after
    } else {
      (words, after) = unicode.split_prefix_where(rest, char => not char.is_digit())
      letters = unicode.lower(without_accents(words))
      if not letters.is_empty() { key.push((Int.max_value(), letters)) }
      rest = after
    }
  }

  key
}

// What's left is composed again, so that Korean and other text with no accent keeps its place.
fn without_accents(text: Str) -> Text {
  if text.is_ascii() { return text }
  var kept = ""
  for char in unicode.nfd(text).chars {
    if char is not '\u{300}'..='\u{36f}' { kept.push_char(char) }
  }

  unicode.nfc(kept)
}

// Returns whether an answer starts with a negative number, and the answer without a number's sign.
fn split_sign(text: Str) -> (Bool, Str) {
  rest = text.strip_prefix("-") else text.strip_prefix("−") else text.strip_prefix("+") else text
  if rest.size < text.size and has_digit_at(rest, 0) {
    (text[0] != '+', rest)
  } else {
    (false, text)
  }
}

// Splits a text after the number that it starts with.
fn split_number(text: Str) -> (Str, Str) {
  var end = text.bytes.skip(0, any_digit)
  while text.get(end) == ',' and text.bytes.skip(end + 1, any_digit) == end + 4 { end += 4 }
  if text.get(end) == '.' and has_digit_at(text, end + 1) {
    end = text.bytes.skip(end + 1, any_digit)
  }

  (text[..end], text[end..])
}

fn has_digit_at(text: Str, at: Int) -> Bool { text.get(at) is some(byte) and byte.is_digit() }

// Returns a key that sorts as the number's exact value does, however long it is. That's how many
// digits come before the point, and then all the digits, without the zeros that add nothing.
fn number_key(number: Str, is_negative: Bool) -> (Int, Text) {
  (whole, fraction) = number.trim_start_chars(zero_or_comma).cut('.')
  var digits = whole.replace(",", "")
  places = digits.size
  if fraction is some(decimals) { digits.add(decimals.trim_end_chars("0")) }
  if not is_negative or digits.is_empty() { return (places, digits) }

  // Below zero, both parts sort in reverse. The mark at the end is above every digit, so that
  // -1.5 comes before -1.
  var reversed = ""
  for byte in digits.bytes { reversed.push('0' + ('9' - byte)) }
  (-1 - places, "{reversed}~")
}

test "answers are ordered by their numbers and words, with a skip last" {
  ordered: List<Answer> = [
    :given("5-9"),
    :given("007"),
    :given("10-14"),
    :given("100+"),
    :given("apple"),
    :given("Banana"),
    :given("banana"),
    :given("wave 2"),
    :given("wave 10"),
    :rare(2),
    :skipped,
  ]
  expect in_reading_order(ordered.reversed()) == ordered
}
