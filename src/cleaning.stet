// The one rule by which answers, skip codes and column names are cleaned. Two exports may spell the
// same text in ways that look alike, and that shouldn't make two categories.
import unicode

// Drops zero-width spaces, byte order marks and direction marks, makes each run of white space one
// plain space, trims the text, and composes its accents.
pub fn cleaned(text: Str) -> Text {
  trimmed = unicode.trim(text)
  if is_plainly_spaced(trimmed) { return composed(trimmed) }
  var visible = ""
  for char in trimmed.chars {
    if not is_dropped(char) { visible.push_char(char) }
  }

  composed(unicode.words(visible).join(" "))
}

// A zero-width space, a byte order mark, or a mark that sets the direction of text.
fn is_dropped(char: Char) -> Bool {
  char is '\u{200b}' | '\u{feff}'
    or char is '\u{61c}' | '\u{200e}' | '\u{200f}'
    or char is '\u{202a}'..='\u{202e}' | '\u{2066}'..='\u{2069}'
}

// Whether a trimmed text has no mark to drop, and no white space but single spaces. Nearly every
// cell is like that, and checking one is much quicker than rebuilding it.
fn is_plainly_spaced(text: Str) -> Bool {
  var previous: Char = ' '
  for char in text.chars {
    if is_dropped(char) { return false }
    if char.is_space() and (char != ' ' or previous == ' ') { return false }
    previous = char
  }

  true
}

fn composed(text: Str) -> Text {
  if text.is_ascii() { text } else { unicode.nfc(text) }
}
