// Keeps right-to-left names and answers from reordering the text around them.
//
// Each goes between two of Unicode's isolate marks, which a viewer treats as one neutral character
// of the line. Cleaning drops these marks, so no name or answer has any of its own.
import unicode

const open_left_to_right: Char = '\u{2066}'
const open_right_to_left: Char = '\u{2067}'
const close: Char = '\u{2069}'

// Marks off a name or an answer, if it has any right-to-left text.
pub fn isolated(text: Str) -> Text { isolated_part(text, text) }

// The same for what's left of a text that was cut, which still reads in the direction of the whole.
pub fn isolated_part(shown: Str, whole: Str) -> Text {
  open = opening_for(whole) else return shown
  "{open}{shown}{close}"
}

// A viewer orders each line alone, so this closes an isolate at a break, and opens it again after.
pub fn carried_over(lines: [Text]) -> List<Text> {
  var open: Char? = none, mended = List<Text>()
  for line in lines {
    var text = if open is some(mark) { "{mark}{line}" } else { line }
    for char in line.chars {
      if char == open_left_to_right or char == open_right_to_left { open = char }
      if char == close { open = none }
    }

    if open is not none { text.push_char(close) }
    mended.push(text)
  }

  mended
}

// A text reads in the direction of its first letter. Returns none if it needs no isolate.
fn opening_for(text: Str) -> Char? {
  if text.is_ascii() or text.chars.all(char => pull_of(char) is :other) { return none }
  first = text.chars.first_where(char => pull_of(char) is :right_to_left or unicode.is_letter(char))
  if first is some(char) and pull_of(char) is :right_to_left {
    open_right_to_left
  } else {
    open_left_to_right
  }
}

// An Arabic number gives its text no direction, but two of them trade places as Arabic words do.
type Pull = right_to_left | arabic_number | other

// These are Unicode 17's bidirectional classes R and AL, and AN. The library has no table of them.
fn pull_of(char: Char) -> Pull {
  match Int(char) {
    0x600..=0x605 | 0x660..=0x669 | 0x66b | 0x66c | 0x6dd | 0x890 | 0x891 | 0x8e2 => :arabic_number
    0x10d30..=0x10d39 | 0x10d40..=0x10d49 | 0x10e60..=0x10e7e => :arabic_number

    // The Persian digits, and the signs in the blocks below that have no direction.
    0x606 | 0x607 | 0x609 | 0x60a | 0x60c | 0x60e | 0x60f | 0x66a | 0x6de | 0x6e9 => :other
    0x6f0..=0x6f9 | 0x7f6..=0x7f9 | 0xfb29 | 0xfbc3..=0xfbd2 | 0xfd3e..=0xfd4f => :other
    0xfd90 | 0xfd91 | 0xfdc8..=0xfdef | 0xfdfd..=0xfe6f | 0x1091f | 0x10b39..=0x10b3f => :other
    0x10d6e | 0x10ed0..=0x10ed8 | 0x1eef0 | 0x1eef1 => :other

    // The blocks that are set aside for right-to-left scripts.
    0x590..=0x8ff | 0xfb1d..=0xfefe | 0x10800..=0x10fff | 0x1e800..=0x1efff => {
      if unicode.category(char) is :nonspacing_mark { :other } else { :right_to_left }
    }
    else => :other
  }
}
