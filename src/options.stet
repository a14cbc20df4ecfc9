// The command line.
import cli
import ./survey { Column, normalized }

// Draws a mosaic plot of survey responses, and shades the combinations of answers that occur more
// or less often than expected.
pub data Options {
  file: cli.File?,  // CSV with a header and a row for each response, or else standard input
  questions: List<Split>,
  skip_codes: List<Text>,  // an answer, such as NA, that counts as skipped, as a blank one does
  out: cli.File?,          // save to this file, and don't print
}

pub Options is cli.Cli {
  file as "FILE", skip_codes as "--skip-code TEXT", out as "-o --out FILE"
}

pub type Split =
  | question(Text)  // split by this column's answers
  | whether(Text)   // split by whether this column was answered or skipped

pub Split is cli.Cli {
  question as "-q --question COLUMN", whether as "-w --whether COLUMN"
}

pub type UsageError = too_few_questions | asked_twice(Text) | overwrites_input

pub UsageError is Shown {
  fn text(self) -> LogLine {
    match self {
      :too_few_questions => "name at least two columns, with --question or --whether"
      :asked_twice(name) => "{name} is named as a question twice"
      :overwrites_input => "--out is the input file"
    }
  }
}

pub fn Options.columns(self) -> List<Column> {
  if @questions.size < 2 { fail UsageError.too_few_questions }
  columns = @questions.map(split => match split {
    :question(name) => Column { name: normalized(name) }
    :whether(name) => Column { name: normalized(name), only_whether: true }
  })

  for column in columns {
    if columns.count(other => other.name == column.name) > 1 {
      fail UsageError.asked_twice(column.name)
    }
  }

  columns
}
