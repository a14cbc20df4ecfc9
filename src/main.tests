// These tests run the real main on a simulated machine.
import server/scenarios { CommandResult, read_file, run_command, start_command, write_file }

const responses = "form,income\npaper,\nonline,low\npaper,NA\nonline,high\n"

fn with_tool(scene: fn()) {
  scenarios.run(main, autostart: false, files: [("in.csv", responses)], scene)
}

fn refusal(exit_code: u8, message: Str) -> CommandResult {
  CommandResult { exit_code, stderr: "mosaic: {message}\n" }
}

test "the counts are printed or saved, from a file or standard input" with scenarios {
  options = "-w income -q form --skip-code NA"
  counts = "income,form,count\nanswered,online,2\nanswered,paper,0\n,online,0\n,paper,2\n"
  with_tool(() => {
    expect run_command("in.csv {options}") == CommandResult { stdout: counts }
    expect run_command(options, input: responses) == CommandResult { stdout: counts }
    expect run_command("in.csv {options} -o out") == CommandResult {}
    expect read_file("out") == counts
  })
}

test "a mistake in the command exits with 2" with scenarios {
  with_tool(() => {
    expect run_command("in.csv -q form")
      == refusal(2, "name at least two columns, with --question or --whether")
    expect run_command("in.csv -q form -w form")
      == refusal(2, `"form" is named as a question twice`)
    expect run_command("x -q form -q income") == refusal(2, "\"x\": no such file or folder")
    expect run_command("in.csv -q form -q income -o ./in.csv")
      == refusal(2, "--out is the input file")
    expect read_file("in.csv") == responses
  })
}

test "a mistake in the responses exits with 1" with scenarios {
  with_tool(() => {
    expect run_command("in.csv -q form -q age")
      == refusal(1, `no column is called age. The header has ["form", "income"]`)
    expect run_command("-q a -q b", input: "a,b\n") == refusal(1, "there are no responses")
    expect run_command("-q a -q b", input: "a,b\n1,2\n3\n")
      == refusal(1, "line 3: expected 2 cells, as in the header, but found 1")
    write_file("latin1.csv", concat(["a,b\n1,", [0xe9]]))
    expect run_command("latin1.csv -q a -q b") == refusal(1, "the input isn't UTF-8")
  })
}

test "a reader that goes away ends the tool with 141" with scenarios {
  with_tool(() => {
    process = start_command("in.csv -q form -q income")
    process.close_output()
    expect process.wait_for_exit(1m) == 141
  })
}
