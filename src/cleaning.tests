// These are Unicode's White_Space characters, written out so as not to lean on the library.
fn is_white_space(char: Char) -> Bool {
  char is '\t'..='\r' | ' ' | '\u{85}' | '\u{a0}' | '\u{1680}' | '\u{2000}'..='\u{200a}'
    or char is '\u{2028}' | '\u{2029}' | '\u{202f}' | '\u{205f}' | '\u{3000}'
}

fn is_in(ranges: [Int], code: Int) -> Bool {
  ranges.chunks(2).any(range => range[0] <= code <= range[1])
}

test "white space becomes a space, some marks are dropped, and every other character stays" {
  // Unicode's own list of the direction marks, as the first and last of each range.
  controls = unicode.property_ranges("Bidi_Control") else panic("it's a property")
  plane = each(0..17)
  for code in plane * 0x10000..(plane + 1) * 0x10000 {
    char = Char.of(u32(code)) else continue
    text = cleaned("1{char}2")
    if is_white_space(char) {
      expect text == "1 2"
    } else if char is '\u{200b}' | '\u{feff}' or is_in(controls, code) {
      expect text == "12"
    } else {
      expect text == unicode.nfc("1{char}2")
    }
  }
}
