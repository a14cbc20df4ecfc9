// How the command cleans answers, names and skip codes.
import server/scenarios { run_command }
import ./helpers { expect_table, survey_of, with_tool }

test "answers that differ only in their white space are one category" with scenarios {
  input = survey_of("view,form", [
    ("Strongly agree,online", 5),
    ("Strongly  agree,paper", 1),
    ("Strongly\u{a0}agree,paper", 1),
    ("\"Strongly\nagree\",paper", 1),
    ("\"Strongly\r\n\tagree\",paper", 1),
    ("Strongly \u{200b} agree,paper", 1),
    ("Disagree,online", 5),
    ("Disagree,paper", 4),
    ("Dis\u{200b}agree,paper", 1),
  ])
  listed = """
    view,form,count,expected,residual,verdict
    Disagree,online,5,5.00,0.00,as_expected
    Disagree,paper,5,5.00,0.00,as_expected
    Strongly agree,online,5,5.00,0.00,as_expected
    Strongly agree,paper,5,5.00,0.00,as_expected

    """
  expect_table("-q view -q form", input, listed)
}

test "a doubled space on one form isn't drawn as a surprise" with scenarios {
  input = survey_of("view,form", [
    ("Strongly agree,online", 30),
    ("Strongly  agree,paper", 30),
    ("Disagree,online", 30),
    ("Disagree,paper", 30),
  ])
  with_tool(() => {
    drawn = run_command("-q view -q form", input: input).stdout
    expect drawn.contains(">No surprises") and drawn.count("<title>") == 4
    expect drawn.contains("<title>view: Strongly agree, form: paper\n30 responses, 30.00 expected")
  })
}

test "names and skip codes are cleaned too, and a joiner is an answer" with scenarios {
  input = survey_of("\"your\nincome\",form", [
    ("\u{200b},paper", 1),
    ("no  answer,paper", 1),
    ("\u{feff} \u{200b},paper", 1),
    ("noanswer,paper", 1),
    ("\u{200c},paper", 1),
  ])
  listed = """
    your income,form,count,expected,residual,verdict
    answered,paper,2,2.00,,not_judged
    ,paper,3,3.00,,not_judged

    """
  expect_table("-w 'your  income' -q form --skip-code 'no\u{a0}answer'", input, listed)
}

test "a cell with only direction marks is a skip, and they don't split a category" with scenarios {
  marks = "\u{61c}\u{202a}\u{202b}\u{202c}\u{202d}\u{202e}\u{2066}\u{2067}\u{2068}\u{2069}"
  input = survey_of("form,income", [
    ("paper,\u{200e}", 1),
    ("paper,", 1),
    ("paper,\u{200c}", 1),
    ("online,low", 1),
    ("\u{200f}online\u{200e},\u{200f}", 1),
    ("on\u{202e}line,{marks}", 1),
  ])
  listed = """
    form,income,count,expected,residual,verdict
    online,answered,1,1.00,,not_judged
    online,,2,2.00,,not_judged
    paper,answered,1,1.00,,not_judged
    paper,,2,2.00,,not_judged

    """
  expect_table("-q form -w income", input, listed)
}

test "direction marks go before spaces and accents are cleaned, in names too" with scenarios {
  input = survey_of("\u{202b}view\u{202c},form", [
    ("not \u{200e} at all,paper", 1),
    ("not at all,paper", 1),
    ("\u{2067} not at all \u{2069},paper", 1),
    ("NA\u{200e},paper", 1),
    ("NA,paper", 1),
    ("cafe\u{200e}\u{301},paper", 1),
    ("café,paper", 1),
  ])
  listed = """
    view,form,count,expected,residual,verdict
    café,paper,2,2.00,,not_judged
    not at all,paper,3,3.00,,not_judged
    ,paper,2,2.00,,not_judged

    """
  expect_table("-q view -q form\u{200e} --skip-code \u{200f}NA", input, listed)
}
