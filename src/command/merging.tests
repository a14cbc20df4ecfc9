// What --merge-under does to the table, the picture and a search.
import server/scenarios { read_file, run_command }
import ./helpers {
  expect_report, expect_table, heading_lines, refusal, survey_of, survey_sized, with_tool,
}

test "answers under the count are merged, after the others and before the skip" with scenarios {
  input = survey_of("language,form", [
    ("English,online", 22),
    ("English,paper", 8),
    ("Welsh,online", 5),
    ("Welsh,paper", 5),
    ("Arabic,paper", 9),
    ("Somali,paper", 6),
    ("Polish,online", 1),
    ("Polish,paper", 4),
    (",online", 12),
    (",paper", 8),
  ])
  listed = """
    language,form,count,expected,residual,verdict
    English,online,22,15.00,1.81,as_expected
    English,paper,8,15.00,"-1.81","as_expected"
    Welsh,online,5,5.00,0.00,as_expected
    Welsh,paper,5,5.00,0.00,as_expected
    "(rare)","online","1","10.00","-2.85","fewer"
    "(rare)","paper","19","10.00","2.85","more"
    ,online,12,10.00,0.63,as_expected
    ,paper,8,10.00,"-0.63","as_expected"

    """
  expect_table("-q language -q form --merge-under 10", input, listed)
}

test "each question is merged alone, and a lone rare answer is kept" with scenarios {
  input = survey_of("children,form", [
    ("0,online", 5),
    ("0,paper", 1),
    ("2,online", 2),
    ("2,paper", 4),
    ("2,phone", 1),
    ("10,paper", 1),
    ("0,kiosk", 1),
  ])
  listed = """
    children,form,count,expected,residual,verdict
    0,online,5,3.27,,not_judged
    0,paper,1,2.80,,not_judged
    0,"(rare)","1","0.93","","not_judged"
    2,online,2,3.27,,not_judged
    2,paper,4,2.80,,not_judged
    2,"(rare)","1","0.93","","not_judged"
    10,online,0,0.47,,not_judged
    10,paper,1,0.40,,not_judged
    10,"(rare)","0","0.13","","not_judged"

    """
  expect_table("-q children -q form --merge-under 3", input, listed)
}

test "answers are cleaned before they're counted for a merge" with scenarios {
  input = survey_of("view,form", [
    ("not at all,online", 1),
    ("not  at all,paper", 1),
    (" not at all,paper", 1),
    ("Not at all,online", 2),
    ("a lot,online", 3),
    ("a lot,paper", 1),
    ("a bit,paper", 2),
  ])
  listed = """
    view,form,count,expected,residual,verdict
    a lot,online,3,2.18,,not_judged
    a lot,paper,1,1.82,,not_judged
    not at all,online,1,1.64,,not_judged
    not at all,paper,2,1.36,,not_judged
    "(rare)","online","2","2.18","","not_judged"
    "(rare)","paper","2","1.82","","not_judged"

    """
  expect_table("-q view -q form --merge-under 3", input, listed)
}

test "a search judges the merged categories" with scenarios {
  input = survey_of("language,income", [
    ("English,x", 108),
    ("English,", 12),
    ("Spanish,x", 44),
    ("Spanish,", 6),
    ("Arabic,x", 7),
    ("Arabic,", 5),
    ("Polish,x", 8),
    ("Polish,", 6),
    ("Somali,x", 5),
    ("Somali,", 5),
    ("Urdu,x", 3),
    ("Urdu,", 1),
  ])
  report = """
    Found: language,income (gain 19.97, df 2, p < 0.0001)
      language: (rare), income: (skipped) — 17 responses, 6.67 expected

    """
  expect_report("-q language -w income --merge-under 20", input, report)
}

test "answers that would make too many tiles are allowed once they're merged" with scenarios {
  input = survey_of("job,town", [("nurse,Leeds", 30), ("nurse,town 0", 1), ("job 0,Leeds", 1)])
    + List.filled_by(1001, at => "job {at + 1},town {at + 1}\n").join("")
  listed = """
    job,town,count,expected,residual,verdict
    nurse,Leeds,30,0.93,,not_judged
    nurse,"(rare)","1","30.07","-5.30","far_fewer"
    "(rare)","Leeds","1","30.07","-5.30","far_fewer"
    "(rare)","(rare)","1001","971.93","0.93","as_expected"

    """
  expect_table("-q job -q town --merge-under 25", input, listed)
}

test "a question whose answers are all merged leaves nothing to test" with scenarios {
  rows = List.filled_by(30, at => "{at + 1},{if at % 2 == 0 { "paper" } else { "online" }}\n")
  expect_report("-q id -q form --merge-under 2", "id,form\n" + rows.join(""), "Nothing to test.\n")
}

test "the heading says how many answers each merge holds, in the order named" with scenarios {
  // form and job go together, so they're split first. form's one rare answer isn't merged.
  input = survey_of("job,form,language", [
    ("nurse,paper,en", 20),
    ("nurse,paper,ar", 4),
    ("clerk,online,en", 20),
    ("clerk,online,pl", 3),
    ("clerk,phone,so", 1),
  ]) + List.filled_by(1000, at => "job {at},online,en\n").join("")
  with_tool(() => {
    drawn = run_command("-q language -q form -q job --merge-under 5", input: input).stdout
    expect drawn.contains(">1,048 responses by form, job and language<")
    expect heading_lines(drawn, size: 13)[1..]
      == ["language: (rare) holds 3 answers", "job: (rare) holds 1,000 answers"]
    expect drawn.contains("<title>form: online, job: (rare), language: en\n1,000 responses")
    expect run_command("-q form -w job --merge-under 5", input: input)
      == run_command("-q form -w job", input: input)
  })
}

test "a skip is never merged, however few skipped" with scenarios {
  input = "a,b\n1,x\n2,NA\n,x\n"
  with_tool(() => {
    result = run_command("-q a -w b --skip-code NA --merge-under 9 --table", input: input)
    expect result.stdout.lines()[1..] == [
      `"(rare)","answered","1","1.33","","not_judged"`,
      `"(rare)","","1","0.67","","not_judged"`,
      ",answered,1,0.67,,not_judged",
      ",,0,0.33,,not_judged",
    ]
  })
}

test "the message about too many tiles counts the merged categories" with scenarios {
  // a has 1,300 answers, and keeps 300. b has 1,200, and keeps 1,000.
  input = survey_sized(300, 1200) + List.filled_by(1000, at => "id {at},{at}\n").join("")
  with_tool(() => {
    expect run_command("-q a -q b --merge-under 2 --find", input: input)
      == refusal(1, "too many tiles. The limit is 100,000, and b has the most categories: 1,001")
  })
}

test "a kept answer that reads (rare) is refused beside a merge, and nothing is written"
    with scenarios {
  input = "form,steak\npaper,(rare)\nonline,(rare)\npaper,medium\nonline,blue\n"
  options = "-q form -q steak --merge-under 2 {each("--table", "--find", "", "-o out")}"
  with_tool(() => {
    expect run_command(options, input: input) == refusal(
      1,
      "can't merge the rare answers to steak, which keeps an answer that reads (rare)",
    )
    expect read_file("out") is none
  })
}

test "--merge-under takes any whole number from 1, and nothing else" with scenarios {
  input = "language,form\nEnglish,paper\nPolish,online\n"
  options = "-q language -q form --table"
  with_tool(() => {
    for count in ["0", "00", "-1", "1.5", "1e3", "ten", "+", "++2", "''", "9".repeat(30) + "x"] {
      result = run_command("{options} --merge-under {count}", input: input)
      expect result.exit_code == 2 and result.stdout == "" and result.stderr.contains("1 or more")
    }

    expect run_command("{options} --merge-under 1", input: input)
      == run_command(options, input: input)
    for count in ["2", "+02", "9".repeat(30)] {
      expect run_command("{options} --merge-under {count}", input: input).stdout.lines()[1..]
        == [`"(rare)","(rare)","2","2.00","","not_judged"`]
    }
  })
}
