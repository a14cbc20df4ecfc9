# Survey Answers Mosaic

`mosaic` divides a rectangle by several survey questions in turn, so that each tile's area is its number
of responses. It shades the combinations that occur more (blue) or less (orange) often than expected,
and writes the picture as SVG.

## Running it
`stet build` writes the program to tmp/main. The made-up responses in examples/ can show whether
skipping the income question depends on language, age and form:

    tmp/main examples/survey.csv -q language -q age -q form --whether income \
      --accept language,age,form -o tmp/mosaic.svg

Open the file in a browser, and point at a tile for its numbers. The strongest surprise is outlined: 53
English speakers of 65 and over skipped the question on paper, where about 19 were expected. A ring
marks an empty combination, and a white tile had too few expected responses to judge.

The input is UTF-8 CSV, from a file or standard input, with a header and a row for each response.

| Option | What it does |
|-|-|
| `-q`, `--question COLUMN` | Splits by this column's answers. A blank cell is a skip, which is its own category. |
| `-w`, `--whether COLUMN` | Splits by just whether this column was answered. Name two or more columns in all. |
| `-a`, `--accept A,B,…` | Accepts that these questions depend on each other, in any way. Repeat it for each relationship. With none, all are expected to be unrelated. |
| `--skip-code TEXT` | Counts this answer, such as `NA`, as a skip too. It can be repeated. |
| `--min-expected COUNT` | Never shades a tile whose expected count is below this. It's 5 by default, and at least 1. |
| `--keep-order` | Splits in the order given. Otherwise the questions that make the strongest surprise go first. |
| `--table` | Writes each tile's count, expected count, residual and verdict as CSV, in place of the picture. |
| `-o`, `--out FILE` | Saves the output, and doesn't print it. |

Once the team accepts that skipping depends on age and form, this lists what's still unexplained:

    tmp/main examples/survey.csv -q language -q age -q form --whether income \
      --accept language,age,form --accept income,age,form --table

It exits with 1 if the responses can't be counted, and with 2 for a wrong option or a file that can't be
read or written. Ten million responses take about a second. Every combination gets a tile, and a million
tiles take about 700 MB, so splitting by columns of ids or free text can run out of memory (exit 102).

## The order of the answers
The picture and `--table` put answers in the same order. They're compared from left to right, as numbers
and the text between them. A number comes before text, case is ignored, and the skip is last.

- A number is a run of the digits 0 to 9, continued by each comma that has exactly three digits after it.
  It may end with a point and more digits.
- A `-`, `−` or `+` is its sign only as the answer's first character, directly before a digit. Elsewhere,
  as in `18-24` or `-$5`, it's text.
- Numbers compare by their exact value, however long they are. Answers that tie, such as `01`, `1` and
  `1.0`, stay separate categories, in the order of their characters' codes.

An answer can't tell us whether `1.000` means one or a thousand, and this rule reads it as one. So other
ways to write numbers, such as decimal commas (`0,25`) or no digit before the point (`.5`), may be out
of order.

## What's proved
These hold for every run that finishes.
- The tiles' counts add up exactly to the number of responses that were read. Reading each row of the
  CSV, and putting it in the right tile, are only tested.
- A cell is taken as a skip exactly when it's blank or a skip code, and the tally counts each response
  under its own answers, skips included. Trimming the cell first is only tested.
- Sorting a question's answers never merges, respells or loses one. The order that it gives, and that
  each count stays with its answers, are only tested.
- A tile whose expected count is below the minimum is never a surprise, and only a surprise is given a
  blue or orange shade. Working out the expected count, and writing the shade into the SVG, are only tested.
- A marker is chosen for each empty combination, and a box for each other one. That the marker has no
  area is only tested.

## What's only tested
- **Expected counts:** against formulas, the accepted totals, and a published fit of Berkeley's admissions.
- **Areas:** each is its count on one scale, and tiles don't overlap. A script also reads the SVG back,
  and checks its areas, markers, colors and labels against a count and a fit of its own.
- **The order of the answers:** against the exact values of generated numbers. A script also compares the
  table and the picture with a model of the rule, and checks each answer's spelling and count.
- **The splitting order:** which surprise is strongest, and that none of the 24 orders of four questions
  scores better.

NOTES.md has the choices that were made where the spec is silent.
