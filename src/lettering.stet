// Finds room for text. The viewer chooses the font, so a width is a generous estimate.
import unicode
import unicode/wrapping
import ./direction

pub const bold_widening = 1.08

pub fn text_width(text: Str, font_size: F64) -> F64 {
  var ems = 0.0
  for char in text.chars { ems += char_ems(char) }
  ems * font_size
}

fn char_ems(char: Char) -> F64 {
  match char {
    'i' | 'j' | 'l' | 'f' | 't' | 'r' | ' ' | '.' | ',' | ':' | '(' | ')' | '-' => 0.34
    'm' | 'w' | 'M' | 'W' | '%' | '@' | '…' => 0.95
    else => if unicode.is_upper(char) { 0.74 } else { 0.58 * F64(unicode.char_width(char)) }
  }
}

// Breaks a text into lines at its spaces, and between the letters of a word that's too wide.
pub fn wrapped(text: Str, font_size: F64, width: F64) -> List<Text> {
  var lines = List<Text>()
  for row in wrapping.at_spaces(text, width, word => text_width(word, font_size)) {
    var line = ""
    for letter in unicode.graphemes(row) {
      if text_width(line + letter, font_size) > width { lines.push(replace(edit line, "")) }
      line.add(letter)
    }

    lines.push(line)
  }

  direction.carried_over(lines)
}

// Cuts each name to `columns`, but never so that it could be taken for another. A name loses its
// end if that's safe, or else its middle, or else nothing. It keeps its direction either way.
pub fn shortened(names: [Text], columns: Int) -> List<Text> {
  cuts = names.map(name => cuts_of(name, columns))
  var uses = Map<Text, Int>()
  for choices in cuts {
    for cut in choices { uses.increment(cut) }
  }

  List.filled_by(names.size, at => {
    shown = cuts[at].first_where(cut => uses[cut] == 1) else names[at]
    direction.isolated_part(shown, names[at])
  })
}

fn cuts_of(name: Str, columns: Int) -> List<Text> {
  if unicode.display_width(name) <= columns { return [name] }
  end = unicode.truncate_start(name, columns / 2, ellipsis: "")
  [unicode.truncate(name, columns), unicode.truncate(name, columns / 2) + end]
}

// Something that takes up `size` along a line, and would like its center at `wanted`.
pub data Item { wanted: F64, size: F64 }

// Items that have been pushed together, and move as one.
data Run { count: Int, size: F64, wanted_start: F64 }

// Returns centers for the items that keep them in order, apart and within `length`, and move them
// as little as possible. Their sizes must add up to no more than `length`.
pub fn spread(items: [Item], length: F64) -> List<F64> {
  var runs = List<Run>()
  for item in items {
    var run = Run { count: 1, size: item.size, wanted_start: item.wanted - item.size / 2.0 }
    while runs.last() is some(last) and last.start(length) + last.size > run.start(length) {
      run = last.joined(run)
      _ = runs.pop()
    }

    runs.push(run)
  }

  var centers = List<F64>()
  for run in runs {
    var start = run.start(length)
    for item in items[centers.size..centers.size + run.count] {
      centers.push(start + item.size / 2.0)
      start += item.size
    }
  }

  centers
}

fn Run.start(self, length: F64) -> F64 { max(0.0, min(@wanted_start, length - @size)) }

// Each item has an equal say in where the joined run starts.
fn Run.joined(self, next: Run) -> Run {
  count = @count + next.count
  total = @wanted_start * F64(@count) + (next.wanted_start - @size) * F64(next.count)
  Run { count, size: @size + next.size, wanted_start: total / F64(count) }
}

test "items that collide share the move, and the others stay" {
  items = [0.0, 50.0, 50.0, 80.0].map(wanted => Item { wanted, size: 10.0 })
  expect spread(items, 100.0) == [5.0, 45.0, 55.0, 80.0]
}

test "items never overlap or leave the line" (pairs: List<(u8, u8)>, spare: u8) {
  items = pairs.map(((wanted, size)) => Item { wanted: F64(wanted), size: F64(size) })
  length = F64(pairs.sum(pair => Int(pair.1)) + spare)
  centers = spread(items, length)
  var end = 0.0
  for at, item in items {
    expect centers[at] - item.size / 2.0 >= end - 1e-9
    end = centers[at] + item.size / 2.0
  }

  expect end <= length + 1e-9
}
