// What --find reports, and what --accept-found makes of it.
import server/scenarios { CommandResult, read_file, run_command }
import ./helpers { expect_report, expect_table, refusal, survey_of, survey_sized, with_tool }

const skips_by_language: List<(Str, Int)> = [
  ("English,x", 900),
  ("English,", 100),
  ("Spanish,x", 300),
  ("Spanish,", 150),
  (",x", 3),
]

fn skips_on_paper() -> Text {
  survey_of("language,form,income", [
    ("en,online,x", 145),
    ("en,online,", 15),
    ("en,paper,x", 25),
    ("en,paper,", 15),
    ("pl,online,x", 35),
    ("pl,online,", 5),
    ("pl,paper,x", 65),
    ("pl,paper,", 45),
  ])
}

test "a search finds that skipping depends on the form" with scenarios {
  input =
    survey_of("form,income", [("paper,x", 70), ("paper,", 30), ("online,x", 90), ("online,", 10)])
  report = """
    Found: form,income (gain 12.97, df 1, p = 0.0003)
      form: online, income: (skipped) — 10 responses, 20.00 expected

    """
  expect_report("-q form -w income", input, report)
}

test "a search doesn't blame the language for what the form explains" with scenarios {
  report = """
    Found: form,income (gain 44.34, df 1, p < 0.0001)
      form: paper, income: (skipped) — 60 responses, 34.29 expected
    Not found: language,income (gain 0.40, df 1, p = 0.5263)

    """
  expect_report("-q language -q form -w income -a language,form", skips_on_paper(), report)
}

test "a p under 0.05 isn't enough when two candidates are judged" with scenarios {
  input = survey_of("language,form,income", [
    ("en,online,x", 43),
    ("en,online,", 7),
    ("en,paper,x", 37),
    ("en,paper,", 13),
    ("pl,online,x", 43),
    ("pl,online,", 7),
    ("pl,paper,x", 37),
    ("pl,paper,", 13),
  ])
  report = """
    Not found: language,income (gain 0.00, df 1, p = 1.0000)
    Not found: form,income (gain 4.56, df 1, p = 0.0328)

    """
  expect_report("-q language -q form -w income -a language,form", input, report)
}

test "a search finds each pair, and then all three questions together" with scenarios {
  input = survey_of("age,form,income", [
    ("18-64,online,x", 180),
    ("18-64,online,", 20),
    ("18-64,paper,x", 53),
    ("18-64,paper,", 7),
    ("65+,online,x", 44),
    ("65+,online,", 6),
    ("65+,paper,x", 38),
    ("65+,paper,", 62),
  ])
  report = """
    Found: age,form (gain 76.60, df 1, p < 0.0001)
      age: 65+, form: paper — 100 responses, 58.54 expected
    Found: age,income (gain 63.86, df 1, p < 0.0001)
      age: 65+, income: (skipped) — 68 responses, 34.76 expected
    Found: form,income (gain 23.54, df 1, p < 0.0001)
      form: online, income: (skipped) — 26 responses, 43.44 expected
    Found: age,form,income (gain 13.73, df 1, p = 0.0002)
      age: 65+, form: online, income: (skipped) — 6 responses, 12.28 expected

    """
  expect_report("-q age -q form -w income", input, report)
}

test "a candidate that's too few to judge doesn't make it harder for another to pass"
    with scenarios {
  input = survey_of(`"language, at home",region,year,income`, [
    ("de,n,2026,x", 46),
    ("de,n,2026,", 4),
    ("en,n,2026,x", 45),
    ("en,n,2026,", 5),
    ("es,s,2026,x", 37),
    ("es,s,2026,", 13),
    ("pl,w,2026,x", 14),
    ("pl,w,2026,", 1),
    ("so,e,2026,x", 11),
    ("so,e,2026,", 4),
  ])
  report = """
    Found: "language, at home",income (gain 9.74, df 4, p = 0.0451)
      language, at home: es, income: (skipped) — 13 responses, 7.50 expected
    Too few to judge: region,income

    """
  expect_report(
    `-q 'language, at home' -q region -q year -w income -a '"language, at home",region'`,
    input,
    report,
  )
}

test "a few people who skip a question don't stop a search" with scenarios {
  input = survey_of("language,income", skips_by_language)
  report = """
    Found: language,income (gain 111.22, df 2, p < 0.0001)
      language: Spanish, income: (skipped) — 150 responses, 77.43 expected

    """
  expect_report("-q language -w income", input, report)
  with_tool(() => {
    expect run_command("-q language -w income --accept-found", input: input)
      == run_command("-q language -w income -a language,income", input: input)
  })
}

test "a few skips don't undo a merge" with scenarios {
  input = survey_of("language,income", skips_by_language)
    + List.filled_by(50, at => "L{at / 5},x\n").join("")
  report = """
    Found: language,income (gain 129.75, df 3, p < 0.0001)
      language: Spanish, income: (skipped) — 150 responses, 74.85 expected

    """
  expect_report("-q language -w income --merge-under 50", input, report)
}

test "a rare answer, or a rare skip under --whether, is still too few to judge" with scenarios {
  input = survey_of("language,form,income", [
    ("English,paper,x", 60),
    ("English,online,x", 40),
    ("Spanish,paper,x", 40),
    ("Spanish,online,x", 60),
    ("Polish,paper,x", 3),
    (",online,x", 2),
    ("Spanish,paper,", 4),
  ])
  report = """
    Too few to judge: language,form
    Too few to judge: language,income
    Too few to judge: form,income

    """
  expect_report("-q language -q form -w income", input, report)
}

test "skips are left out for --question and not for --whether, whichever is named first"
    with scenarios {
  input = survey_of("income,region,form", [
    ("x,north,paper", 40),
    ("x,north,online", 20),
    ("x,south,paper", 20),
    ("x,south,online", 40),
    (",north,paper", 4),
    ("x,,online", 4),
  ])
  report = """
    Found: region,form (gain 21.56, df 2, p < 0.0001)
      region: north, form: online — 20 responses, 32.00 expected
    Too few to judge: income,region
    Too few to judge: income,form

    """
  expect_report("-w income -q region -q form", input, report)
}

test "a candidate is judged if it only has enough with its skips" with scenarios {
  input = survey_of("job,town", [
    ("nurse,Leeds", 200),
    ("nurse,York", 20),
    ("nurse,", 80),
    ("pilot,Leeds", 10),
    ("pilot,York", 10),
    ("pilot,", 10),
    (",Leeds", 50),
    (",York", 10),
    (",", 40),
  ])
  report = """
    Found: job,town (gain 26.06, df 4, p < 0.0001)
      job: pilot, town: Leeds — 10 responses, 18.14 expected

    """
  expect_report("-q job -q town", input, report)
}

test "a search may have nothing to test" with scenarios {
  input = survey_of("form,year,income", [
    ("paper,2026,x", 14),
    ("paper,2026,", 6),
    ("online,2026,x", 18),
    ("online,2026,", 2),
  ])
  report = """
    Nothing to test.

    """
  expect_report("-q form -q year -w income -a income,form", input, report)
}

test "a finding can be given to --accept as it's written" with scenarios {
  input = survey_of(`"-5"" tall",=a b;c`, [("1,x", 1500), ("2,(skipped)", 1000)])
  options = `-q '-5" tall' -q '=a b;c'`
  report = """
    Found: "-5"" tall",=a b;c (gain 3365.06, df 1, p < 0.0001)
      -5" tall: 2, =a b;c: “(skipped)” — 1,000 responses, 400.00 expected

    """
  with_tool(() => {
    expect run_command("{options} --find", input: input) == CommandResult { stdout: report }
    expect run_command(options + ` --find -a '"-5"" tall",=a b;c'`, input: input)
      == CommandResult { stdout: "Nothing to test.\n" }
  })
}

test "a finding's example is judged, though it may be no surprise" with scenarios {
  // 5,y has a residual of 4.6, but expects too few. No other reaches 2.
  rows: List<(Str, Int)> = [("1,x", 90), ("2,x", 90), ("3,x", 90), ("4,x", 90), ("5,x", 4)]
  input = survey_of("a,b", rows + [("1,y", 10), ("2,y", 10), ("3,y", 10), ("4,y", 10), ("5,y", 6)])
  with_tool(() => {
    expect run_command("-q a -q b --find", input: input).stdout.lines()[1]
      == "  a: 5, b: x — 4 responses, 8.88 expected"
  })
}

test "an answer can't send an escape to the terminal through the report" with scenarios {
  input = survey_of("a,b", [("\u{1b}[2J\u{9b}\u{200c},x", 20), ("z,y", 20)])
  with_tool(() => {
    expect run_command("-q a -q b --find", input: input).stdout.lines()[1]
      == "  a: \u{fffd}[2J\u{fffd}\u{200c}, b: x — 20 responses, 10.00 expected"
  })
}

test "--find can't go with --table or --accept-found" with scenarios {
  with_tool(() => {
    expect run_command("in.csv -q form -q income --find --table")
      == refusal(2, "--find can't be used with --table")
    expect run_command("in.csv -q form -q income --accept-found --find")
      == refusal(2, "--find can't be used with --accept-found")
  })
}

test "a search takes six questions, and no more" with scenarios {
  input = "a,b,c,d,e,f,g\n1,1,1,1,1,1,1\n2,2,2,2,2,2,2\n"
  six = "-q a -q b -q c -q d -q e -q f"
  with_tool(() => {
    expect run_command("{six} -q g {each("--find", "--accept-found")}", input: input)
      == refusal(2, "a search takes 6 questions at most")
    expect run_command("{six} --find", input: input).exit_code == 0
    expect run_command("{six} -q g --table", input: input).exit_code == 0
  })
}

test "a search takes 100,000 tiles, and no more" with scenarios {
  message = "too many tiles. The limit is 100,000, and b has the most categories:"
  search = each("--find", "--accept-found")
  with_tool(() => {
    expect run_command("-q a -q b --find", input: survey_sized(250, 400))
      == CommandResult { stdout: "Too few to judge: a,b\n" }
    expect run_command("-q a -q b {search} -o out", input: survey_sized(11, 9091))
      == refusal(1, "{message} 9,091")
    expect run_command("-q a -q b {search}", input: survey_sized(1000, 1001))
      == refusal(1, "{message} 1,001")
    expect read_file("out") is none
  })
}

test "--accept-found shows what's still unexplained, as --accept would" with scenarios {
  input = skips_on_paper()
  options = "-q language -q form -w income -a language,form"
  listed = """
    language,form,income,count,expected,residual,verdict
    en,online,answered,145,144.00,0.08,as_expected
    en,online,,15,16.00,"-0.25","as_expected"
    en,paper,answered,25,24.00,0.20,as_expected
    en,paper,,15,16.00,"-0.25","as_expected"
    pl,online,answered,35,36.00,"-0.17","as_expected"
    pl,online,,5,4.00,,not_judged
    pl,paper,answered,65,66.00,"-0.12","as_expected"
    pl,paper,,45,44.00,0.15,as_expected

    """
  expect_table("{options} --accept-found", input, listed)
  with_tool(() => {
    drawn = run_command("{options} --accept-found", input: input)
    expect drawn == run_command("{options} -a form,income", input: input)
    expect drawn.stdout.contains("nothing else: language and form; form and income.<")
  })
}
