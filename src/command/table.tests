// The expected counts and verdicts that the command gives, and how --table writes them.
import server/scenarios { run_command }
import ./helpers { expect_table, survey_of, with_tool }

test "a relationship is a surprise until it's accepted, or too rare to judge" with scenarios {
  input = survey_of(`"a,b",c`, [("1,x", 10), ("2,y", 10)])
  with_tool(() => {
    expect run_command("--table -q a,b -q c", input: input).stdout.lines()[1..3]
      == ["1,x,10,5.00,2.24,more", `1,y,0,5.00,"-2.24","fewer"`]
    expect run_command(`--table -q a,b -q c --accept 'c,"a,b"'`, input: input).stdout.lines()[1..3]
      == ["1,x,10,10.00,0.00,as_expected", "1,y,0,0.00,,not_judged"]
    expect run_command("--table -q a,b -q c --min-expected 5.5", input: input).stdout.lines()[1..3]
      == ["1,x,10,5.00,,not_judged", "1,y,0,5.00,,not_judged"]
    expect run_command("--table -q a,b -q c --min-expected 0", input: input).exit_code == 2
  })
}

test "a surprise that's exactly on the limit is shaded, even if the fit creeps" with scenarios {
  // Nobody answers a, b and c all alike. Each other combination has 10 responses, and d is even
  // overall, so exactly 5 are expected in each tile.
  input = survey_of("a,b,c,d", [
    ("0,0,1,x", 5),
    ("0,0,1,y", 5),
    ("0,1,0,x", 5),
    ("0,1,0,y", 5),
    ("1,0,0,x", 5),
    ("1,0,0,y", 5),
    ("1,1,0,x", 5),
    ("1,1,0,y", 5),
    ("0,1,1,x", 10),
    ("1,0,1,y", 10),
  ])
  options = "-q a -q b -q c -q d -a a,b -a a,c -a b,c --keep-order"
  with_tool(() => {
    listed = run_command("{options} --table", input: input).stdout
    expect listed.count("5.00,2.24,more") == 2 and listed.count(`5.00,"-2.24","fewer"`) == 2
    expect run_command(options, input: input).stdout.contains("outlined — a: 0, b: 1, c: 1, d: x<")
  })
}

test "a residual that rounds to zero has no sign" with scenarios {
  input = survey_of("a,b", [("1,x", 20), ("1,y", 21), ("2,x", 21), ("2,y", 22)])
  with_tool(() => {
    expect run_command("-q a -q b --table", input: input).stdout.lines()[1]
      == "1,x,20,20.01,0.00,as_expected"
    expect run_command("-q a -q b", input: input).stdout.contains("20.01 expected, residual 0.00\n")
  })
}

test "every pair can be accepted, and the minimum needn't be whole" with scenarios {
  input = survey_of("age,form,income", [
    ("18-64,online,x", 90),
    ("18-64,online,", 10),
    ("18-64,paper,x", 27),
    ("18-64,paper,", 3),
    ("65+,online,x", 23),
    ("65+,online,", 2),
    ("65+,paper,x", 15),
    ("65+,paper,", 35),
  ])
  options = "-q age -q form -w income -a age,form -a income,age -a form,income --min-expected 6.5"
  listed = """
    age,form,income,count,expected,residual,verdict
    18-64,online,answered,90,94.12,"-0.42","as_expected"
    18-64,online,,10,5.88,,not_judged
    18-64,paper,answered,27,22.88,0.86,as_expected
    18-64,paper,,3,7.12,"-1.54","as_expected"
    65+,online,answered,23,18.88,0.95,as_expected
    65+,online,,2,6.12,,not_judged
    65+,paper,answered,15,19.12,"-0.94","as_expected"
    65+,paper,,35,30.88,0.74,as_expected

    """
  expect_table(options, input, listed)
}

test "a residual of exactly 2 or 4, and exactly 5 expected, are enough" with scenarios {
  input = survey_of("age,form", [
    ("a,online", 32),
    ("b,online", 8),
    ("b,paper", 24),
    ("c,paper", 10),
    ("d,online", 1),
    ("d,paper", 7),
  ])
  listed = """
    age,form,count,expected,residual,verdict
    a,online,32,16.00,4.00,far_more
    a,paper,0,16.00,"-4.00","far_fewer"
    b,online,8,16.00,"-2.00","fewer"
    b,paper,24,16.00,2.00,more
    c,online,0,5.00,"-2.24","fewer"
    c,paper,10,5.00,2.24,more
    d,online,1,4.00,,not_judged
    d,paper,7,4.00,,not_judged

    """
  expect_table("-q age -q form", input, listed)
}

test "a formula is guarded, even inside an answer, and only a skip is blank" with scenarios {
  input = """
    heard from,form
    =1+1,paper
    "TV,-radio",paper
    (skipped),paper
    ,paper

    """
  listed = """
    heard from,form,count,expected,residual,verdict
    "(skipped)","paper","1","1.00","","not_judged"
    "'=1+1","paper","1","1.00","","not_judged"
    "TV,'-radio","paper","1","1.00","","not_judged"
    ,paper,1,1.00,,not_judged

    """
  expect_table("-q 'heard from' -q form", input, listed)
}
