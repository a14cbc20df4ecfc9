// The order in which the command lists a question's answers.
import server/scenarios
import ./helpers { expect_table, survey_of }

test "negative answers come before zero, with their own counts and verdicts" with scenarios {
  input = survey_of("rating,form", [
    ("1,paper", 2),
    ("1,online", 4),
    ("-1,paper", 4),
    ("-1,online", 2),
    (",paper", 3),
    (",online", 1),
    ("2,paper", 1),
    ("2,online", 11),
    ("0,paper", 3),
    ("0,online", 5),
    ("-2,paper", 11),
    ("-2,online", 1),
  ])
  listed = """
    rating,form,count,expected,residual,verdict
    "-2","online","1","6.00","-2.04","fewer"
    "-2","paper","11","6.00","2.04","more"
    "-1","online","2","3.00","","not_judged"
    "-1","paper","4","3.00","","not_judged"
    0,online,5,4.00,,not_judged
    0,paper,3,4.00,,not_judged
    1,online,4,3.00,,not_judged
    1,paper,2,3.00,,not_judged
    2,online,11,6.00,2.04,more
    2,paper,1,6.00,"-2.04","fewer"
    ,online,1,2.00,,not_judged
    ,paper,3,2.00,,not_judged

    """
  expect_table("-q rating -q form", input, listed)
}

test "decimal answers are ordered by their value" with scenarios {
  input = """
    hours,form
    10,paper
    1.25,paper
    0.75,paper
    0.25,paper
    0.05,paper
    0.5,paper
    1,paper
    1.5,paper

    """
  listed = """
    hours,form,count,expected,residual,verdict
    0.05,paper,1,1.00,,not_judged
    0.25,paper,1,1.00,,not_judged
    0.5,paper,1,1.00,,not_judged
    0.75,paper,1,1.00,,not_judged
    1,paper,1,1.00,,not_judged
    1.25,paper,1,1.00,,not_judged
    1.5,paper,1,1.00,,not_judged
    10,paper,1,1.00,,not_judged

    """
  expect_table("-q hours -q form", input, listed)
}

test "amounts with thousands are ordered by their value" with scenarios {
  input = """
    pay,form
    ,paper
    "$1,000,000",paper
    "$20,000.25",paper
    "$1,000 to $1,999",paper
    $500 to $999,paper
    "$5,000 or more",paper
    "$20,000.5",paper
    Don't know,paper
    -99,paper

    """
  listed = """
    pay,form,count,expected,residual,verdict
    "$500 to $999","paper","1","1.00","","not_judged"
    "$1,000 to $1,999","paper","1","1.00","","not_judged"
    "$5,000 or more","paper","1","1.00","","not_judged"
    "$20,000.25","paper","1","1.00","","not_judged"
    "$20,000.5","paper","1","1.00","","not_judged"
    "$1,000,000","paper","1","1.00","","not_judged"
    Don't know,paper,1,1.00,,not_judged
    ,paper,2,2.00,,not_judged

    """
  expect_table("-q pay -q form --skip-code -99", input, listed)
}

test "a sign may start an answer, and answers that tie stay apart" with scenarios {
  input = """
    change,form
    +3,paper
    1.0,paper
    01,paper
    0,paper
    -1.25,paper
    −2,paper
    -10,paper
    -1.5,paper
    -0,paper
    +1,paper
    1,paper
    2,paper
    -,paper

    """
  listed = """
    change,form,count,expected,residual,verdict
    "-10","paper","1","1.00","","not_judged"
    −2,paper,1,1.00,,not_judged
    "-1.5","paper","1","1.00","","not_judged"
    "-1.25","paper","1","1.00","","not_judged"
    "-0","paper","1","1.00","","not_judged"
    0,paper,1,1.00,,not_judged
    "+1","paper","1","1.00","","not_judged"
    01,paper,1,1.00,,not_judged
    1,paper,1,1.00,,not_judged
    1.0,paper,1,1.00,,not_judged
    2,paper,1,1.00,,not_judged
    "+3","paper","1","1.00","","not_judged"
    "'-","paper","1","1.00","","not_judged"

    """
  expect_table("-q change -q form", input, listed)
}

test "a hyphen or a comma that isn't part of a number is text" with scenarios {
  input = """
    group,form
    wave-2,paper
    10-14,paper
    5-9,paper
    "1,10",paper
    "1,2",paper
    "1,2345",paper
    5-10,paper
    65+,paper
    Wave-10,paper

    """
  listed = """
    group,form,count,expected,residual,verdict
    "1,2",paper,1,1.00,,not_judged
    "1,10",paper,1,1.00,,not_judged
    "1,2345",paper,1,1.00,,not_judged
    5-9,paper,1,1.00,,not_judged
    5-10,paper,1,1.00,,not_judged
    10-14,paper,1,1.00,,not_judged
    65+,paper,1,1.00,,not_judged
    wave-2,paper,1,1.00,,not_judged
    Wave-10,paper,1,1.00,,not_judged

    """
  expect_table("-q group -q form", input, listed)
}

test "numbers are compared exactly, however long they are" with scenarios {
  input = """
    code,form
    "100,000,000,000,000,000,000",paper
    0.10000000000000000001,paper
    -100000000000000000000,paper
    -100000000000000000001,paper
    0.1,paper
    99999999999999999999.5,paper
    100000000000000000001,paper

    """
  listed = """
    code,form,count,expected,residual,verdict
    "-100000000000000000001","paper","1","1.00","","not_judged"
    "-100000000000000000000","paper","1","1.00","","not_judged"
    0.1,paper,1,1.00,,not_judged
    0.10000000000000000001,paper,1,1.00,,not_judged
    99999999999999999999.5,paper,1,1.00,,not_judged
    "100,000,000,000,000,000,000",paper,1,1.00,,not_judged
    100000000000000000001,paper,1,1.00,,not_judged

    """
  expect_table("-q code -q form", input, listed)
}

test "accents are ignored in the order, and answers that then tie stay apart" with scenarios {
  input = """
    place,form
    Zoo,paper
    École,paper
    English,paper
    Árabe,paper
    ecole,paper
    Łódź,paper
    Ecole,paper
    étage 10,paper
    etage 9,paper
    étage 2,paper
    ,paper
    Bar,paper

    """
  listed = """
    place,form,count,expected,residual,verdict
    Árabe,paper,1,1.00,,not_judged
    Bar,paper,1,1.00,,not_judged
    Ecole,paper,1,1.00,,not_judged
    ecole,paper,1,1.00,,not_judged
    École,paper,1,1.00,,not_judged
    English,paper,1,1.00,,not_judged
    étage 2,paper,1,1.00,,not_judged
    etage 9,paper,1,1.00,,not_judged
    étage 10,paper,1,1.00,,not_judged
    Zoo,paper,1,1.00,,not_judged
    Łódź,paper,1,1.00,,not_judged
    ,paper,1,1.00,,not_judged

    """
  expect_table("-q place -q form", input, listed)
}
