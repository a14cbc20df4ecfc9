// The command line.
import cli
import csv
import ./cleaning { cleaned }
import ./column { Column }
import ./crosstab { TileLimit }
import ./fit { Relationship }
import ./surprise { MinExpected }

const max_search_questions = 6
const max_search_tiles = 100_000

// Draws a mosaic plot of survey responses, and shades the combinations of answers that occur more
// or less often than expected.
pub data Options {
  questions: List<QuestionOption>,
  file: cli.File?,  // CSV with a header and a row for each response, or else standard input
  accepted: List<Text>,  // questions that are known to depend on each other
  skip_codes: List<Text>,  // an answer, such as NA, that counts as skipped, as a blank one does
  merge_under: MergeCount?,  // make one category of the answers that fewer responses than this gave
  min_expected: MinExpected = 5.0,  // never shade a tile whose expected count is below this
  keep_order: Bool,  // split in the order that the questions are named
  table: Bool,  // write the tiles' numbers as CSV, and not the picture
  find: Bool,  // search for further relationships, and write a report, not the picture
  accept_found: Bool,  // search as --find does, and accept what's found
  out: cli.File?,  // save to this file, and don't print
}

pub Options is cli.Cli {
  file as "FILE",
  accepted as "-a --accept COLUMN,COLUMN...",
  skip_codes as "--skip-code TEXT",
  merge_under as "--merge-under COUNT",
  min_expected as "--min-expected COUNT",
  out as "-o --out FILE"
}

// A whole number, 1 or more, however large.
pub data MergeCount { responses: Int }

pub MergeCount is Shown {
  fn text(self) -> Text { "{@responses}" }
}

pub MergeCount is FromText {
  misfit = "must be a whole number, 1 or more"

  fn read(text: Str) -> MergeCount? {
    digits = text.trim_prefix("+").trim_start_chars("0")
    if digits.is_empty() or not digits.bytes.all(byte => byte.is_digit()) { return none }

    // No answer is given as often as the largest Int, so any larger count merges the same ones.
    MergeCount { responses: digits.to_int() else Int.max_value() }
  }
}

// These share a type so that their order is kept. The rest of the program gets them as Columns.
pub type QuestionOption =
  | question(Text)  // split by this column's answers
  | whether(Text)   // split by whether this column was answered or skipped

pub QuestionOption is cli.Cli {
  question as "-q --question COLUMN", whether as "-w --whether COLUMN"
}

pub type UsageError =
  | too_few_questions
  | asked_twice(Text)
  | bad_relationship(Text)
  | not_a_question(Text)
  | overwrites_input
  | find_with(Text)
  | too_many_to_search

pub UsageError is Shown {
  fn text(self) -> LogLine {
    match self {
      :too_few_questions => "name at least two columns, with --question or --whether"
      :asked_twice(name) => "{name} is named as a question twice"
      :bad_relationship(text) => "--accept needs columns with commas between them, not {text}"
      :not_a_question(name) => "--accept names {name}, which isn't one of the questions"
      :overwrites_input => "--out is the input file"
      :find_with(option) => "--find can't be used with {option}"
      :too_many_to_search => "a search takes {max_search_questions} questions at most"
    }
  }
}

pub fn Options.searches(self) -> Bool { @find or @accept_found }

pub fn Options.check_search(self) {
  if @find and @table { fail UsageError.find_with("--table") }
  if @find and @accept_found { fail UsageError.find_with("--accept-found") }
  if @searches() and @questions.size > max_search_questions { fail UsageError.too_many_to_search }
}

pub fn Options.tile_limit(self) -> TileLimit {
  if @searches() { max_search_tiles } else { crosstab.max_tiles }
}

pub fn Options.columns(self) -> List<Column> {
  if @questions.size < 2 { fail UsageError.too_few_questions }
  columns = @questions.map(option => match option {
    :question(name) => Column(name)
    :whether(name) => Column(name, only_whether: true)
  })

  for column in columns {
    if columns.count(other => other.name == column.name) > 1 {
      fail UsageError.asked_twice(column.name)
    }
  }

  columns
}

// Each --accept is a row of CSV, so that a name with a comma in it can be quoted.
pub fn Options.relationships(self, columns: [Column]) -> List<Relationship> {
  @accepted.map(text => {
    rows = csv.rows(text, ',') catch _ { fail UsageError.bad_relationship(text) }
    [names] = rows else fail UsageError.bad_relationship(text)
    var questions = List<Int>()
    for name in names.map(each => cleaned(each)) {
      question =
        columns.find_where(column => column.name == name) else fail UsageError.not_a_question(name)
      questions.push_unique(question)
    }

    questions
  })
}
