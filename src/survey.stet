// Reads responses from CSV, which has a header and then a row for each response.
import csv
import ./answer { Answer }
import ./cleaning { cleaned }
import ./column { Column }
import ./crosstab { Tally }

pub type SurveyError =
  | no_header
  | unknown_column(name: Text, header: List<Text>)
  | repeated_column(name: Text)
  | wrong_cell_count(line: Int, found: Int, wanted: Int)
  | repeated_header(line: Int)

pub SurveyError is Shown {
  fn text(self) -> LogLine {
    match self {
      :no_header => "the input is empty"
      :unknown_column(name, header) => "no column is called {name}. The header has {header}"
      :repeated_column(name) => "more than one column is called {name}"
      :wrong_cell_count(line, found, wanted) => {
        "line {line}: expected {wanted} cells, as in the header, but found {found}"
      }
      :repeated_header(line) => "line {line}: this line repeats the header"
    }
  }
}

// Counts every row. A cell is a skip if it's blank, or one of `skip_codes`.
pub fn read(text: Str, columns: [Column], skip_codes: [Text]) -> Tally {
  // Each row below the header is one response.
  claim if succeeds {
    result.responses == cells_in(text, separator_for(text, columns)).size - 1
  }

  // A response is counted as often as there are rows that give it.
  claim if succeeds
      and csv.rows(text, separator_for(text, columns)) returns rows
      and Form(rows[0], columns, skip_codes) returns form {
    result.columns == columns and is_tally_of(result, form, rows[1..])
  }

  // No row that's counted repeats the header.
  claim if succeeds and csv.rows(text, separator_for(text, columns)) returns rows {
    every row in rows[1..] { not reads_alike(row, rows[0]) }
  }

  // The header is checked here, and not by the reader, since columns that aren't counted may share
  // a name.
  separator = separator_for(text, columns)
  var reader = csv.reader(text, separator)
  if not reader.next() { fail SurveyError.no_header }
  form = Form(reader.row, columns, skip_codes)
  header_as_response = form.response_in(reader.row)
  width = reader.row.size
  spec header = reader.row
  spec table = cells_in(text, separator)
  prove if csv.rows(text, separator) returns rows { rows[0] == header }

  var tally = Tally(columns)
  while next_row(edit reader, text, separator, form) {
    invariant reader.separator_byte() == separator and not reader.is_exact()
    invariant tally.responses + 1 <= table.size
      and csv.table_of(reader.remaining(), separator) == table[tally.responses + 1..]
    invariant if csv.rows(text, separator) returns rows {
      is_tally_of(tally, form, rows[1..tally.responses + 1])
    }

    invariant if csv.rows(text, separator) returns rows {
      every row in rows[1..tally.responses + 1] { not reads_alike(row, header) }
    }

    prove if csv.rows(text, separator) returns rows { rows[tally.responses + 1] == reader.row }
    if reader.row.size != width {
      fail SurveyError.wrong_cell_count(reader.line, reader.row.size, width)
    }

    // Comparing the answers first is only for speed.
    response = form.response_in(reader.row)
    if response == header_as_response and form.is_header(reader.row) {
      fail SurveyError.repeated_header(reader.line)
    }

    tally.add(response)
  }

  tally
}

// An export may begin with a byte order mark and then a quote, which is only valid at the start of
// a file. So before a line is blamed for a stray quote, it's read as if a file began there.
inline fn next_row(
  edit reader: csv.Reader,
  text: Str,
  separator: csv.Separator,
  form: Form,
) -> Bool {
  reader.next() catch e {
    if first_row_from(text, e.line, separator) is some(row) and form.is_header(row) {
      fail SurveyError.repeated_header(e.line)
    }

    fail e
  }
}

// Returns the first row of a file that begins at this line, or none if that's missing or malformed.
fn first_row_from(text: Str, line: Int, separator: csv.Separator) -> List<Text>? {
  var rest = text
  for _ in 1..line { rest = try rest.cut('\n').1 }
  var reader = csv.reader(rest, separator)
  has_row = reader.next() catch _ { false }
  if has_row { reader.row } else { none }
}

// The rows of cells in a text, as the csv library defines them.
spec fn cells_in(text: Str, separator: u8) -> List<List<List<u8>>> {
  csv.table_of(csv.without_bom(text, true), separator)
}

spec fn is_tally_of(tally: Tally, form: Form, rows: [List<Text>]) -> Bool {
  every response: List<Answer> {
    (tally.counts.get(response) else 0) == rows.count(row => form.response_in(row) == response)
  }
}

spec fn reads_alike(row: [Text], other: [Text]) -> Bool {
  row.size == other.size and every at, cell in row { cleaned(cell) == cleaned(other[at]) }
}

// How to read a row, given the header. All the text in it has been cleaned.
data Form { header: List<Text>, columns: List<Column>, places: List<Int>, skip_codes: List<Text> }

fn Form.new(header_row: [Text], columns: [Column], skip_codes: [Text]) -> Form {
  // Each column is read from below its own name.
  claim if succeeds {
    result.columns == columns
      and result.places.size == columns.size
      and every at, place in result.places { cleaned(header_row[place]) == columns[at].name }
  }

  claim if succeeds {
    result.skip_codes.size == skip_codes.size
      and every at, code in skip_codes { result.skip_codes[at] == cleaned(code) }
  }

  claim if succeeds {
    result.header.size == header_row.size
      and every at, name in header_row { result.header[at] == cleaned(name) }
  }

  header = header_row.map(name => cleaned(name))
  Form {
    header,
    columns,
    places: columns.map(column => place_in(header, column)),
    skip_codes: skip_codes.map(code => cleaned(code)),
  }
}

fn Form.is_header(self, row: [Text]) -> Bool {
  claim result
    == (row.size == @header.size and every at, cell in row { cleaned(cell) == @header[at] })

  if row.size != @header.size { return false }
  for at, cell in row {
    if cleaned(cell) != @header[at] { return false }
  }

  true
}

fn Form.response_in(self, row: [Text]) -> List<Answer> {
  // Each answer comes from its own column's cell.
  claim result.size == @columns.size
  claim every at, answer in result {
    answer == answer_in(cleaned(row[@places[at]]), @columns[at], @skip_codes)
  }

  List.filled_by(
    @columns.size,
    at => answer_in(cleaned(row[@places[at]]), @columns[at], @skip_codes),
  )
}

// Questions often have commas in them, which can mislead a guess. So this prefers a separator that
// gives a header with every column in it.
fn separator_for(text: Str, columns: [Column]) -> csv.Separator {
  guess = csv.guess_separator(text)
  candidates: List<csv.Separator> = [guess, ',', ';', '\t', '|']
  for separator in candidates {
    // A quoted name is malformed with a wrong separator.
    row = first_row_from(text, 1, separator) else continue
    header = row.map(name => cleaned(name))
    if columns.all(column => header.has(column.name)) { return separator }
  }

  guess
}

// `header` has been cleaned.
fn place_in(header: [Text], column: Column) -> Int {
  // It's the only column that has this name.
  claim if succeeds {
    0 <= result < header.size
      and every at, each in header { (each == column.name) == (at == result) }
  }

  name = column.name
  if header.count(each => each == name) > 1 { fail SurveyError.repeated_column(name) }
  header.find(name) else fail SurveyError.unknown_column(name, header)
}

fn answer_in(take cell: Text, column: Column, skip_codes: [Text]) -> Answer {
  // A skip is never taken for an answer, nor an answer for a skip.
  claim (result is :skipped) == ((old cell).is_empty() or skip_codes.has(old cell))

  // An answer keeps its spelling, unless all that matters is that it was given.
  claim if result is not :skipped {
    result is :given(text) and text == if column.only_whether { "answered" } else { old cell }
  }

  if cell.is_empty() or skip_codes.has(cell) { return :skipped }
  if column.only_whether { :given("answered") } else { :given(cell) }
}
