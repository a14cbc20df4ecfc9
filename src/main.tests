// Where the command reads and writes, and how it exits. command/ has a file for each other subject.
import server/scenarios { CommandResult, read_file, run_command, start_command }
import ./command/helpers { refusal, responses, with_tool }

test "the counts are printed or saved, from a file or standard input" with scenarios {
  options = "--table -w income -q form --skip-code NA"
  counts = """
    income,form,count,expected,residual,verdict
    answered,online,2,1.00,,not_judged
    answered,paper,0,1.00,,not_judged
    ,online,0,1.00,,not_judged
    ,paper,2,1.00,,not_judged

    """
  with_tool(() => {
    expect run_command("in.csv {options}") == CommandResult { stdout: counts }
    expect run_command(options, input: responses) == CommandResult { stdout: counts }
    expect run_command("in.csv {options} -o out") == CommandResult {}
    expect read_file("out") == counts
  })
}

test "a mistake in the command exits with 2" with scenarios {
  with_tool(() => {
    expect run_command("in.csv -q form")
      == refusal(2, "name at least two columns, with --question or --whether")
    expect run_command("in.csv -q form -w form")
      == refusal(2, `"form" is named as a question twice`)
    expect run_command("in.csv -q form -q income -a form,age")
      == refusal(2, "--accept names age, which isn't one of the questions")
    expect run_command("in.csv -q form -q income --accept=")
      == refusal(2, `--accept needs columns with commas between them, not ""`)
    expect run_command("x -q form -q income") == refusal(2, "\"x\": no such file or folder")
    expect run_command("in.csv -q form -q income -o ./in.csv")
      == refusal(2, "--out is the input file")
    expect read_file("in.csv") == responses
  })
}

test "a reader that goes away ends the tool with 141" with scenarios {
  with_tool(() => {
    process = start_command("in.csv -q form -q income")
    process.close_output()
    expect process.wait_for_exit(1m) == 141
  })
}
