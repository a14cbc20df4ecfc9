// What the tests of the whole command share. They run the real main on a simulated machine.
import server/scenarios { CommandResult, read_file, run_command }
import ../main

// The machine starts with these responses in in.csv.
pub const responses = "form,income\npaper,\nonline,low\npaper,NA\nonline,high\n"

pub fn with_tool(scene: fn()) {
  scenarios.run(main.main, autostart: false, files: [("in.csv", responses)], scene)
}

// Returns a CSV file that has each row as many times as it says.
pub fn survey_of(header: Str, rows: [(Str, Int)]) -> Text {
  "{header}\n" + rows.map(((row, count)) => "{row}\n".repeat(count)).join("")
}

// Returns a survey in which a and b have these numbers of categories.
pub fn survey_sized(a: Int, b: Int) -> Text {
  "a,b\n" + List.filled_by(max(a, b), row => "{row % a},{row % b}\n").join("")
}

pub fn refusal(exit_code: u8, message: Str) -> CommandResult {
  CommandResult { exit_code, stderr: "mosaic: {message}\n" }
}

pub fn expect_table(options: Str, input: Str, listed: Str) {
  with_tool(() => {
    expect run_command("{options} --table", input: input) == CommandResult { stdout: listed }
  })
}

pub fn expect_report(options: Str, input: Str, report: Str) {
  with_tool(() => {
    expect run_command("{options} --find", input: input) == CommandResult { stdout: report }
    expect run_command("{options} --find --keep-order -o out", input: input) == CommandResult {}
    expect read_file("out") == report
  })
}

// Returns the lines of a picture's heading that have this font size.
pub fn heading_lines(svg: Str, size: Int) -> List<Text> {
  svg.lines()
    .filter(line => line.starts_with("<text y=") and line.contains("font-size='{size}'"))
    .map(line => Text((line.cut('>').1 else panic("it's a tag")).trim_suffix("</text>")))
}
