// Which responses the command reads, and which it refuses.
import server/scenarios { CommandResult, read_file, run_command, write_file }
import ./helpers { expect_table, refusal, with_tool }

test "an export may have semicolons, a byte order mark, blank lines and no last line break"
    with scenarios {
  export = "\u{feff}id;pay, gross;form\r\n1;10,5;paper\r\n2;;paper\r\n\r\n"
    + ";;\r\n4;\"9;5\";online\r\n5;10,5;paper"
  listed = """
    form,"pay, gross",count,expected,residual,verdict
    online,answered,1,0.60,,not_judged
    online,,0,0.40,,not_judged
    paper,answered,2,1.80,,not_judged
    paper,,1,1.20,,not_judged
    ,answered,0,0.60,,not_judged
    ,,1,0.40,,not_judged

    """
  with_tool(() => {
    write_file("export.csv", export)
    expect run_command("export.csv -q form -w 'pay, gross' --table")
      == CommandResult { stdout: listed }
  })
}

test "a repeated header is refused, and nothing is written" with scenarios {
  plain = "language,form\nEnglish,paper\nPolish,paper\nlanguage,form\nEnglish,online\n"
  respelled =
    "\u{feff}id,income,age\r\n1,low,30\r\n2,,41\r\n\r\n\u{feff}id, income ,\"age\"\r\n3,high,\r\n"
  with_tool(() => {
    expect run_command("-q language -q form --table", input: plain)
      == refusal(1, "line 4: this line repeats the header")
    expect run_command("-w income -w age", input: respelled)
      == refusal(1, "line 5: this line repeats the header")
    expect run_command("-q language -q form -o out", input: plain).exit_code == 1
    expect read_file("out") is none
  })
}

test "a row that's only partly like the header is a response" with scenarios {
  input = "id,language,form\n1,language,form\nid,Language,form\n"
  listed = """
    language,form,count,expected,residual,verdict
    Language,form,1,1.00,,not_judged
    language,form,1,1.00,,not_judged

    """
  expect_table("-q language -q form", input, listed)
}

test "a row is refused just when every one of its cells is its column's name" with scenarios {
  // The first two of each column's spellings are its name.
  spellings = [
    ["id", "\u{feff}\"id\"", "ID", ""],
    ["caf\u{e9}", "cafe\u{301} ", "cafe", "id"],
    ["a b", "\"a\n\u{200b}b\"", "ab", "a b\u{200c}"],
  ]
  picks = [each(0..4), each(0..4), each(0..4)]
  row = List.filled_by(3, at => Text(spellings[at][picks[at]])).join(",")
  with_tool(() => {
    result = run_command("-q 'a b' -w id", input: " id,caf\u{e9},a  b\n1,\"2\n\",3\n\n{row}\n4,5,6")
    if picks.all(pick => pick < 2) {
      expect result == refusal(1, "line 5: this line repeats the header")
    } else if picks[0] == 1 {
      expect result.exit_code == 1 and result.stderr.contains("contains a quote, on line 5")
    } else {
      expect result.exit_code == 0 and result.stdout.contains(">3 responses by ")
    }
  })
}

test "a repeated header is named even if it starts with a byte order mark and a quote"
    with scenarios {
  export = "\u{feff}\"a\",\"your\r\nform\"\r\n\"1\",\"paper\"\r\n"
  with_tool(() => {
    expect run_command("-q a -q 'your form'", input: export + export)
      == refusal(1, "line 4: this line repeats the header")
  })
}

test "a mistake in the responses exits with 1" with scenarios {
  with_tool(() => {
    expect run_command("in.csv -q form -q age")
      == refusal(1, `no column is called age. The header has ["form", "income"]`)
    expect run_command("-q a -q b", input: "a,b\n") == refusal(1, "there are no responses")
    expect run_command("-q a -q b", input: "a,b\n1,2\n3\n")
      == refusal(1, "line 3: expected 2 cells, as in the header, but found 1")
    write_file("latin1.csv", concat(["a,b\n1,", [0xe9]]))
    expect run_command("latin1.csv -q a -q b") == refusal(1, "the input isn't UTF-8")
  })
}

test "a message's line number counts the line breaks inside cells" with scenarios {
  with_tool(() => {
    expect run_command(
      "-q form -q income --table",
      input: "form,income\n\"on\npaper\",low\nonline\n",
    ) == refusal(1, "line 4: expected 2 cells, as in the header, but found 1")
  })
}

test "more than a million tiles are refused, and nothing is written" with scenarios {
  var input = "wave,region,postcode,job,age,size\n"
  for n in 0..10 { input.add("{n},{n},{n},{n},{n},{n}\n") }
  input.add("9,9,10,9,9,9\n")
  options = "-q wave -q region -q postcode -q job -q age -q size"
  message = "too many tiles. The limit is 1,000,000, and postcode has the most categories: 11"
  with_tool(() => {
    expect run_command("{options} {each("--table", "", "-o out")}", input: input)
      == refusal(1, message)
    expect read_file("out") is none
  })
}

test "damaged input is drawn or refused, and never crashes" (position: u8, new_byte: u8?)
    with scenarios {
  var input = copy "a,\"b\"\r\n1,\"x,\n\"\"é\"\n,y\n1,y\n".bytes
  at = Int(position) % input.size
  if new_byte is some(byte) { input[at] = byte } else { input.truncate(at) }
  with_tool(() => {
    write_file("damaged.csv", input)
    result = run_command("damaged.csv -q a -q b")
    if result.exit_code == 0 {
      expect result.stdout.ends_with("</svg>\n") and result.stderr == ""
    } else {
      expect result.exit_code == 1 and result.stdout == "" and result.stderr.starts_with("mosaic: ")
    }
  })
}
