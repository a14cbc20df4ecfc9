// These tests run the real main on a simulated machine.
import server/scenarios { CommandResult, read_file, run_command, start_command, write_file }

const responses = "form,income\npaper,\nonline,low\npaper,NA\nonline,high\n"

fn with_tool(scene: fn()) {
  scenarios.run(main, autostart: false, files: [("in.csv", responses)], scene)
}

fn refusal(exit_code: u8, message: Str) -> CommandResult {
  CommandResult { exit_code, stderr: "mosaic: {message}\n" }
}

test "the counts are printed or saved, from a file or standard input" with scenarios {
  options = "--table -w income -q form --skip-code NA"
  counts = """
    income,form,count,expected,residual,verdict
    answered,online,2,1.00,,not_judged
    answered,paper,0,1.00,,not_judged
    ,online,0,1.00,,not_judged
    ,paper,2,1.00,,not_judged

    """
  with_tool(() => {
    expect run_command("in.csv {options}") == CommandResult { stdout: counts }
    expect run_command(options, input: responses) == CommandResult { stdout: counts }
    expect run_command("in.csv {options} -o out") == CommandResult {}
    expect read_file("out") == counts
  })
}

test "a relationship is a surprise until it's accepted, or too rare to judge" with scenarios {
  input = "\"a,b\",c\n" + "1,x\n2,y\n".repeat(10)
  with_tool(() => {
    expect run_command("--table -q a,b -q c", input: input).stdout.lines()[1..3]
      == ["1,x,10,5.00,2.24,more", `1,y,0,5.00,"-2.24","fewer"`]
    expect run_command(`--table -q a,b -q c --accept 'c,"a,b"'`, input: input).stdout.lines()[1..3]
      == ["1,x,10,10.00,0.00,as_expected", "1,y,0,0.00,,not_judged"]
    expect run_command("--table -q a,b -q c --min-expected 5.5", input: input).stdout.lines()[1..3]
      == ["1,x,10,5.00,,not_judged", "1,y,0,5.00,,not_judged"]
    expect run_command("--table -q a,b -q c --min-expected 0", input: input).exit_code == 2
  })
}

test "the picture is split for its strongest surprise, unless the order is kept" with scenarios {
  input = "a,b,c\n" + "1,x,x\n1,y,y\n2,x,x\n2,y,y\n".repeat(20)
  with_tool(() => {
    expect run_command("-q a -q b -q c", input: input).stdout.contains("<title>b: x, c: x, a: 1\n")
    expect run_command("-q a -q b -q c --keep-order", input: input).stdout
      .contains("<title>a: 1, b: x, c: x\n")
  })
}

test "the picture says what it assumed, and what it found" with scenarios {
  input = "a,b\n" + "1,x\n".repeat(30) + "2,\n".repeat(20)
  with_tool(() => {
    surprising = run_command("-q a -q b", input: input).stdout
    expect surprising.contains(">50 responses by a and b<")
    expect surprising.contains("the questions are unrelated")
    expect surprising.contains("outlined — a: 2, b: (skipped)<")
    expect surprising.contains(">20 responses, 8.00 expected, residual 4.24<")

    accepted = run_command("-q a -q b -a b,a", input: input).stdout
    expect accepted.contains("nothing else: b and a.<") and accepted.contains(">No surprises")
    expect not accepted.contains("strongest")

    rare = run_command("-q a -q b --min-expected 19", input: input).stdout
    expect rare.contains("Every expected count is too small") and rare.contains("(under 19)")
  })
}

test "a mistake in the command exits with 2" with scenarios {
  with_tool(() => {
    expect run_command("in.csv -q form")
      == refusal(2, "name at least two columns, with --question or --whether")
    expect run_command("in.csv -q form -w form")
      == refusal(2, `"form" is named as a question twice`)
    expect run_command("in.csv -q form -q income -a form,age")
      == refusal(2, "--accept names age, which isn't one of the questions")
    expect run_command("in.csv -q form -q income --accept=")
      == refusal(2, `--accept needs columns with commas between them, not ""`)
    expect run_command("x -q form -q income") == refusal(2, "\"x\": no such file or folder")
    expect run_command("in.csv -q form -q income -o ./in.csv")
      == refusal(2, "--out is the input file")
    expect read_file("in.csv") == responses
  })
}

test "a mistake in the responses exits with 1" with scenarios {
  with_tool(() => {
    expect run_command("in.csv -q form -q age")
      == refusal(1, `no column is called age. The header has ["form", "income"]`)
    expect run_command("-q a -q b", input: "a,b\n") == refusal(1, "there are no responses")
    expect run_command("-q a -q b", input: "a,b\n1,2\n3\n")
      == refusal(1, "line 3: expected 2 cells, as in the header, but found 1")
    write_file("latin1.csv", concat(["a,b\n1,", [0xe9]]))
    expect run_command("latin1.csv -q a -q b") == refusal(1, "the input isn't UTF-8")
  })
}

test "a reader that goes away ends the tool with 141" with scenarios {
  with_tool(() => {
    process = start_command("in.csv -q form -q income")
    process.close_output()
    expect process.wait_for_exit(1m) == 141
  })
}

test "damaged input is drawn or refused, and never crashes" (position: u8, new_byte: u8?)
    with scenarios {
  var input = copy "a,\"b\"\r\n1,\"x,\n\"\"é\"\n,y\n1,y\n".bytes
  at = Int(position) % input.size
  if new_byte is some(byte) { input[at] = byte } else { input.truncate(at) }
  with_tool(() => {
    write_file("damaged.csv", input)
    result = run_command("damaged.csv -q a -q b")
    if result.exit_code == 0 {
      expect result.stdout.ends_with("</svg>\n") and result.stderr == ""
    } else {
      expect result.exit_code == 1 and result.stdout == "" and result.stderr.starts_with("mosaic: ")
    }
  })
}
