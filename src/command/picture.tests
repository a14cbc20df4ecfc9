// What the picture says, and which tile it outlines. test/picture.py checks its geometry.
import server/scenarios { run_command }
import ./helpers { expect_report, expect_table, heading_lines, survey_of, with_tool }

const arabic = "\u{627}\u{644}\u{639}\u{631}\u{628}\u{64a}\u{629}"

// Returns the lines of the heading on the strongest surprise, and on a tile that's worth a look.
fn surprise_lines(svg: Str) -> List<Text> { heading_lines(svg, size: 14) }

test "the picture is split for its strongest surprise, unless the order is kept" with scenarios {
  input = survey_of("a,b,c", [("1,x,x", 20), ("1,y,y", 20), ("2,x,x", 20), ("2,y,y", 20)])
  with_tool(() => {
    expect run_command("-q a -q b -q c", input: input).stdout.contains("<title>b: x, c: x, a: 1\n")
    expect run_command("-q a -q b -q c --keep-order", input: input).stdout
      .contains("<title>a: 1, b: x, c: x\n")
  })
}

test "the picture says what it assumed, and its strongest surprise" with scenarios {
  input = survey_of("a,b", [("1,x", 30), ("2,", 20)])
  with_tool(() => {
    surprising = run_command("-q a -q b", input: input).stdout
    expect surprising.contains(">50 responses by a and b<")
    expect surprising.contains("the questions are unrelated")
    expect surprising.contains("outlined — a: 2, b: (skipped)<")
    expect surprising.contains(">20 responses, 8.00 expected, residual 4.24<")

    accepted = run_command("-q a -q b -a b,a", input: input).stdout
    expect accepted.contains("nothing else: b and a.<") and accepted.contains(">No surprises")
    expect not accepted.contains("strongest")

    rare = run_command("-q a -q b --min-expected 19", input: input).stdout
    expect rare.contains("Every expected count is too small") and rare.contains("(under 19)")
  })
}

test "the footnote doesn't put a limit on what chance can shade" with scenarios {
  with_tool(() => {
    expect run_command("in.csv -q form -q income").stdout
      .contains(" Chance alone can lightly shade about one tile in twenty.<")
  })
}

test "of equally strong surprises, the first in the table is outlined" with scenarios {
  // 0 where 5⅓ are expected, and 20 where 12 are, both have a residual of exactly 4 ÷ √3.
  input = survey_of("a,b", [("x,-2", 16), ("x,-1", 16), ("x,0", 22), ("y,-1", 20), ("y,0", 7)])
  with_tool(() => {
    expect run_command("-q a -q b --keep-order", input: input).stdout
      .contains("outlined — a: y, b: -2<")
  })
}

test "the heading names a white tile that's worth a look, and the table doesn't" with scenarios {
  input = survey_of("language,income", [("English,low", 99), ("English,", 1), ("Polish,", 4)])
  listed = """
    language,income,count,expected,residual,verdict
    English,answered,99,95.19,0.39,as_expected
    English,,1,4.81,,not_judged
    Polish,answered,0,3.81,,not_judged
    Polish,,4,0.19,,not_judged

    """
  expect_table("-q language -w income", input, listed)
  with_tool(() => {
    drawn = run_command("-q language -w income", input: input).stdout
    expect surprise_lines(drawn) == [
      "No surprises among the tiles that could be judged.",
      "Too few expected to judge, but worth a look — language: Polish, income: (skipped)",
      "4 responses, 0.19 expected",
    ]
    expect not drawn.contains("id='strongest'")
  })
}

test "4 responses are worth a look against 0.25 expected, and not against 0.26" with scenarios {
  far_enough = survey_of("a,b", [("2,y", 4), ("1,x", 60)])
  too_close = survey_of("a,b", [("2,y", 4), ("1,x", 58)])
  options = "-q a -q b --min-expected 100"
  with_tool(() => {
    expect surprise_lines(run_command(options, input: far_enough).stdout) == [
      "Every expected count is too small to judge.",
      "Too few expected to judge, but worth a look — a: 2, b: y",
      "4 responses, 0.25 expected",
    ]
    expect surprise_lines(run_command(options, input: too_close).stdout)
      == ["Every expected count is too small to judge."]
  })
}

test "an Arabic answer is isolated in the picture, and left alone in the report" with scenarios {
  input = survey_of("1. Language,2. Age", [("English,65+", 60), ("{arabic},18-24", 40)])
  options = "-q '1. Language' -q '2. Age'"
  report = """
    Found: 1. Language,2. Age (gain 134.60, df 1, p < 0.0001)
      1. Language: {arabic}, 2. Age: 18-24 — 40 responses, 16.00 expected

    """
  expect_report(options, input, report)
  with_tool(() => {
    drawn = run_command(options, input: input).stdout
    place = "1. Language: \u{2067}{arabic}\u{2069}, 2. Age: 18-24"
    expect surprise_lines(drawn)[0] == "Strongest surprise, outlined — {place}"
    expect drawn.contains("<title>{place}\n")
  })
}
