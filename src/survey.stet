// Reads responses from CSV, which has a header and then a row for each response.
import csv
import unicode
import ./answer { Answer }
import ./crosstab { Tally }

// A column to count. With `only_whether`, all the answers that were given count as one.
pub data Column { name: Text, only_whether: Bool = false }

pub type SurveyError =
  | no_header
  | unknown_column(name: Text, header: List<Text>)
  | repeated_column(name: Text)
  | wrong_cell_count(line: Int, found: Int, wanted: Int)

pub SurveyError is Shown {
  fn text(self) -> LogLine {
    match self {
      :no_header => "the input is empty"
      :unknown_column(name, header) => "no column is called {name}. The header has {header}"
      :repeated_column(name) => "more than one column is called {name}"
      :wrong_cell_count(line, found, wanted) => {
        "line {line}: expected {wanted} cells, as in the header, but found {found}"
      }
    }
  }
}

// Returns the form in which names and answers are compared. Two forms may encode an accent
// differently, and that shouldn't make two categories that look alike.
pub fn normalized(text: Str) -> Text {
  trimmed = unicode.trim(text)
  if trimmed.is_ascii() { trimmed } else { unicode.nfc(trimmed) }
}

// Counts every row. A cell is a skip if it's blank, or one of `skip_codes`.
pub fn read(text: Str, columns: [Column], skip_codes: [Text]) -> Tally {
  // The header is checked here, and not by the reader, since columns that aren't counted may share
  // a name.
  var reader = csv.reader(text, separator_for(text, columns))
  if not reader.next() { fail SurveyError.no_header }
  header = reader.row.map(name => normalized(name))
  places = columns.map(column => place_in(header, column.name))
  codes = skip_codes.map(code => normalized(code))

  var tally = Tally(places.map(place => header[place]))
  while reader.next() {
    if reader.row.size != header.size {
      fail SurveyError.wrong_cell_count(reader.line, reader.row.size, header.size)
    }

    tally.add(List.filled_by(columns.size, at => {
      answer_in(normalized(reader.row[places[at]]), columns[at], codes)
    }))
  }

  tally
}

// Questions often have commas in them, which can mislead a guess. So this prefers a separator that
// gives a header with every column in it.
fn separator_for(text: Str, columns: [Column]) -> csv.Separator {
  guess = csv.guess_separator(text)
  candidates: List<csv.Separator> = [guess, ',', ';', '\t', '|']
  for separator in candidates {
    var reader = csv.reader(text, separator)
    _ = reader.next() catch _ { continue }  // A quoted name is malformed with a wrong separator.
    header = reader.row.map(name => normalized(name))
    if columns.all(column => header.has(normalized(column.name))) { return separator }
  }

  guess
}

fn place_in(header: [Text], name: Str) -> Int {
  wanted = normalized(name)
  if header.count(each => each == wanted) > 1 { fail SurveyError.repeated_column(name) }
  header.find(wanted) else fail SurveyError.unknown_column(name, header)
}

fn answer_in(take cell: Text, column: Column, skip_codes: [Text]) -> Answer {
  // A skip is never taken for an answer, nor an answer for a skip.
  claim (result is :skipped) == ((old cell).is_empty() or skip_codes.has(old cell))

  if cell.is_empty() or skip_codes.has(cell) { return :skipped }
  if column.only_whether { :given("answered") } else { :given(cell) }
}
