const both: List<Column> = [Column("a"), Column("b")]

fn rows_of(tally: Tally) -> List<Text> {
  tally.counts.map((response, count) => {
    answers = response.map(answer => if answer is :given(text) { text } else { "-" })
    "{answers.join(" ")}: {count}"
  })
}

test "a response that skips everything still counts, and a blank line doesn't" {
  separator = each(",", ";", "\t", "|")
  text = "\u{feff}a,b\r\nx,y\r\n,\r\n\r\n ,\"\"\r\nx,".replace(",", separator)
  expect rows_of(read(text, both, [])) == ["x y: 1", "- -: 2", "x -: 1"]
}

test "only the codes that are named count as skips" {
  text = "a,b\nNA,99\n99,None\n"
  expect rows_of(read(text, both, [])) == ["NA 99: 1", "99 None: 1"]
  expect rows_of(read(text, both, ["NA", " 99"])) == ["- -: 1", "- None: 1"]
}

test "a question can be reduced to whether it was answered" {
  columns: List<Column> = [Column("b", only_whether: true), Column("a")]
  text = "a,b\nx,1\nx,2\nx,\nx,NA\n"
  expect rows_of(read(text, columns, ["NA"])) == ["answered x: 2", "- x: 2"]
}

test "spaces and the encoding of an accent don't split a category" {
  text = " a , b\ncaf\u{e9},\"1,\n2\"\n cafe\u{301}\u{a0},\"1,\n2\"\n"
  expect rows_of(read(text, both, [])) == ["caf\u{e9} 1, 2: 2"]
}

// What someone might type. A piece's `meaning` is what a reader sees of it.
table Piece | typed: Str | meaning: Str {
  letter    | "e"        | "e"
  accent    | "\u{301}"  | "\u{301}"
  joiner    | "\u{200c}" | "\u{200c}"
  space     | " "        | " "
  tab       | "\t"       | " "
  new_line  | "\r\n"     | " "
  no_break  | "\u{a0}"   | " "
  no_width  | "\u{200b}" | ""
  mark      | "\u{feff}" | ""
  direction | "\u{200e}" | ""
  override  | "\u{202e}" | ""
  isolate   | "\u{2069}" | ""
}

fn typed(pieces: [Piece]) -> Text { pieces.map(piece => Text(piece.typed)).join("") }

fn meaning(pieces: [Piece]) -> Text {
  var text = pieces.map(piece => Text(piece.meaning)).join("")
  while text.contains("  ") { text = text.replace("  ", " ") }
  text.trim().replace("e\u{301}", "\u{e9}")
}

test "answers are counted by their words, however they're spaced" (cells: List<List<Piece>>) {
  var text = "a,b\n", wanted = Map<List<Answer>, Int>()
  for cell in cells {
    text.add("\"{typed(cell)}\",x\n")
    words = meaning(cell)
    wanted.increment([if words == "" { :skipped } else { :given(words) }, :given("x")])
  }

  tally = read(text, both, [])
  expect tally.responses == cells.size and tally.counts.size == wanted.size
  for response, count in tally.counts { expect wanted.get(response) == count }
}

test "a column's name is cleaned, as the header's is" {
  tally = read("a\u{200e},b\u{a0}c\n1,2\n", [Column(" a"), Column("\u{200f}b  c")], [])
  expect tally.columns.map(column => column.name) == ["a", "b c"]
}

test "a name may be repeated only among the columns that aren't counted" {
  expect read("a,other,b,other\n1,2,3,4\n", both, []).responses == 1
  expect read("a,b,a\n1,2,3\n", both, []) fails SurveyError.repeated_column("a")
}

test "damaged input is refused, and no row is left out" {
  expect read("", both, []) fails SurveyError.no_header
  expect read("a,c\n", both, []) fails SurveyError.unknown_column("b", ["a", "c"])
  expect read("a,b\n1,2\n3\n", both, []) fails SurveyError.wrong_cell_count(3, 1, 2)
  expect read("a,b\n1,2\n3,4,5\n", both, []) fails SurveyError.wrong_cell_count(3, 3, 2)
  expect read("a,b\n1,\"2\n", both, []) fails csv.ParseError { kind: :unclosed_quote, .. }
}

test "commas in a question don't hide the file's separator" {
  columns: List<Column> = [Column("age"), Column("pay, gross, a year")]
  text = "age;pay, gross, a year\n3;10,5\n3;10,5\n".replace(";", each(";", "\t", "|"))
  expect rows_of(read(text, columns, [])) == ["3 10,5: 2"]
}
