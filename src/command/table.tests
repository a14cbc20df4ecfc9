// The expected counts and verdicts that the command gives, and how --table writes them.
import server/scenarios { run_command }
import ./helpers { survey_of, with_tool }

test "a relationship is a surprise until it's accepted, or too rare to judge" with scenarios {
  input = survey_of(`"a,b",c`, [("1,x", 10), ("2,y", 10)])
  with_tool(() => {
    expect run_command("--table -q a,b -q c", input: input).stdout.lines()[1..3]
      == ["1,x,10,5.00,2.24,more", `1,y,0,5.00,"-2.24","fewer"`]
    expect run_command(`--table -q a,b -q c --accept 'c,"a,b"'`, input: input).stdout.lines()[1..3]
      == ["1,x,10,10.00,0.00,as_expected", "1,y,0,0.00,,not_judged"]
    expect run_command("--table -q a,b -q c --min-expected 5.5", input: input).stdout.lines()[1..3]
      == ["1,x,10,5.00,,not_judged", "1,y,0,5.00,,not_judged"]
    expect run_command("--table -q a,b -q c --min-expected 0", input: input).exit_code == 2
  })
}

test "a surprise that's exactly on the limit is shaded, even if the fit creeps" with scenarios {
  // Nobody answers a, b and c all alike. Each other combination has 10 responses, and d is even
  // overall, so exactly 5 are expected in each tile.
  input = survey_of("a,b,c,d", [
    ("0,0,1,x", 5),
    ("0,0,1,y", 5),
    ("0,1,0,x", 5),
    ("0,1,0,y", 5),
    ("1,0,0,x", 5),
    ("1,0,0,y", 5),
    ("1,1,0,x", 5),
    ("1,1,0,y", 5),
    ("0,1,1,x", 10),
    ("1,0,1,y", 10),
  ])
  options = "-q a -q b -q c -q d -a a,b -a a,c -a b,c --keep-order"
  with_tool(() => {
    listed = run_command("{options} --table", input: input).stdout
    expect listed.count("5.00,2.24,more") == 2 and listed.count(`5.00,"-2.24","fewer"`) == 2
    expect run_command(options, input: input).stdout.contains("outlined — a: 0, b: 1, c: 1, d: x<")
  })
}

test "a residual that rounds to zero has no sign" with scenarios {
  input = survey_of("a,b", [("1,x", 20), ("1,y", 21), ("2,x", 21), ("2,y", 22)])
  with_tool(() => {
    expect run_command("-q a -q b --table", input: input).stdout.lines()[1]
      == "1,x,20,20.01,0.00,as_expected"
    expect run_command("-q a -q b", input: input).stdout.contains("20.01 expected, residual 0.00\n")
  })
}
