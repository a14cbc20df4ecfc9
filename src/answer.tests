import big

// With so few digits, generated numbers often tie, or differ only in their last place.
table Digit | text: Str {
  zero      | "0"
  one       | "1"
  nine      | "9"
}

table Sign | text: Str | is_negative: Bool {
  unsigned | ""        | false
  plus     | "+"       | false
  hyphen   | "-"       | true
  minus    | "−"       | true
}

type Written { sign: Sign, whole: List<Digit>, fraction: List<Digit>, has_commas: Bool }
  where not whole.is_empty()

fn spelled(digits: [Digit]) -> Text { digits.map(digit => digit.text).join("") }

fn Written.text(self) -> Text {
  var text = Text(@sign.text)
  for at, digit in @whole {
    if @has_commas and at > 0 and (@whole.size - at) % 3 == 0 { text.add(",") }
    text.add(digit.text)
  }

  if @fraction.is_empty() { text } else { "{text}.{spelled(@fraction)}" }
}

// Returns the exact value, in units of the last of so many decimal places.
fn Written.value(self, places: Int) -> big.Integer {
  digits = spelled(@whole) + spelled(@fraction).pad_end(places, '0')
  big.Integer.parse_decimal(if @sign.is_negative { "-{digits}" } else { digits })
    else panic("these are digits")
}

test "answers that differ only in one number stand in the order of its value" (
  first: Written,
  second: Written,
) {
  before = each("", "$", "wave-", "1 to ", "-2.5–")
  after = each("", "+", "-24", ", or 1,000", " é")

  // Only a number at the start can have a sign.
  numbers = [first, second].map(number => Written {
    ..number,
    sign: if before == "" { number.sign } else { :unsigned },
  })

  places = max(first.fraction.size, second.fraction.size)
  values = numbers.map(number => number.value(places))
  texts = numbers.map(number => "{before}{number.text()}{after}")
  is_ordered = (values[0].compare(values[1]), texts[0]) <= (0, texts[1])  // A tie goes by the text.

  answers = texts.map(text => Answer.given(text))
  expect in_reading_order(answers) == if is_ordered { answers } else { answers.reversed() }
}
