// The mosaic command. This is the only module that reads or writes anything.
import cli
import io
import ./analysis { Analysis }
import ./column { Column }
import ./crosstab { Crosstab }
import ./fit { Relationship }
import ./listing
import ./merging
import ./options { Options, UsageError }
import ./picture
import ./report
import ./search { Search }
import ./survey

type NotUtf8 {}

NotUtf8 is Shown {
  fn text(self) -> LogLine { "the input isn't UTF-8" }
}

// With no file, the input may still be one that standard input is redirected from.
fn is_input(path: Path, file: Path?) -> Bool {
  if file is some(named) { return io.is_same_file(named, path) }
  :ok(redirected) = Stdin.stat_file() else return false
  io.stat(path) is some(stat) and stat.is_same_file(redirected)
}

fn crosstab_for(options: Options, text: Str, columns: [Column]) -> Crosstab {
  var tally = survey.read(text, columns, options.skip_codes)
  if options.merge_under is some(count) { tally = merging.merged(tally, count.responses) }
  Crosstab.of(tally, options.tile_limit())
}

fn output_for(
  options: Options,
  take crosstab: Crosstab,
  take accepted: List<Relationship>,
) -> Text {
  if options.searches() {
    outcome = Search(crosstab, accepted, options.min_expected)
    if options.find { return report.as_text(crosstab, outcome) }
    accepted = search.with_found(accepted, outcome.found)
  }

  analysis = Analysis(crosstab, accepted, options.min_expected)
  if options.table { return listing.as_csv(analysis) }
  order = if options.keep_order { analysis.given_order() } else { analysis.best_order() }
  picture.as_svg(analysis, order)
}

fn run(options: Options) {
  options.check_search()
  columns = options.columns()
  accepted = options.relationships(columns)
  if options.out is some(out) and is_input(out.path(), options.file?.path()) {
    fail UsageError.overwrites_input
  }

  text = io.reader_or_stdin(options.file?.path()).read_all().into_text() else fail NotUtf8 {}
  output = output_for(options, crosstab_for(options, text, columns), accepted)
  io.save_or_print(options.out?.path(), add => add(output))
}

fn main() -> u8 {
  options = cli.read<Options>("mosaic") catch e { return cli.report(e) }
  run(options) catch e {
    return io.report(if e is UsageError(_) | io.Error(_) { 2 } else { 1 }, "mosaic: {e}")
  }

  0
}
