# Survey Answers Mosaic

This command, `mosaic`, helps a questionnaire team see which answers go together. For example, it can show
whether skipping a question depends on language, age group, or a paper or online form.

It reads the responses from a CSV file, and draws a mosaic plot as SVG. That's a rectangle which is divided by
each question in turn, so that each combination of answers gets a tile whose area is its number of responses.
A tile is shaded if its combination occurs much more or much less often than expected. The command can also
list the tiles' numbers, or search for the questions that depend on each other.

## Drawing a picture
Run these from the project's top folder. The first builds the command as tmp/main, and the second draws the
1,200 made-up responses in examples/.

    stet build
    tmp/main examples/survey.csv -q language -q age -q form --whether income \
      --accept language,age,form -o tmp/mosaic.svg

Each `-q` names a column to split by, and `--whether income` splits by just whether that question was answered.
With `--accept`, the team says that it already knows that language, age and form depend on each other. The
expected counts allow for that, and assume that nothing else is related. So what's shaded here is where
skipping the income question depends on the other three.

Open tmp/mosaic.svg in a browser, and point at a tile for its numbers. The strongest surprise is outlined: 53
English speakers of 65 and over skipped the question on paper, where about 19 were expected.

## The input
The input is UTF-8 CSV, from a file or standard input. It has a header that names the columns, and then a row
for each response. The example begins like this:

    language,age,form,income
    English,40-64,online,mid
    Spanish,18-39,online,mid

Cells may be separated by commas, semicolons, tabs or bars. A blank cell is a *skip*. A blank line isn't a response,
but a row of blank cells is. A question's *categories* are the answers that occur, and the skip if anyone skipped it.

A row with too few or too many cells stops the run, and so does having no responses. A row that repeats the
header, as joining two exports leaves, stops it too. That's one in which every cell, in the columns that aren't
split too, is the name above it once both are [cleaned](#how-text-is-cleaned). If a true response looks like
that, as it can under the header `1,2`, rename a column.

## Reading the picture
Each tile is judged by its *residual*, which is (count − expected) ÷ √expected.

- A blue tile has more responses than expected, and an orange one has fewer. These are the *surprises*. The
  shade is light from a residual of 2 either way, and dark from 4.
- A gray tile has about as many as expected.
- A white tile expects too few responses to judge. That's under 5, unless `--min-expected` says otherwise.
- A ring marks a combination that nobody gave. It takes the color of a surprise if it is one.

The heading above the plot says what the expected counts assume, and names the strongest surprise. It may also
name a white tile that's *worth a look*. That's one where the square root of the count exceeds that of the
expected count by 1.5 or more, as with 4 responses against 0.25 expected. Of several, it names the one with the
largest excess. The tile stays white, isn't outlined, and has no say in the splitting order.

## Options
| Option | What it does |
|-|-|
| `-q`, `--question COLUMN` | Splits by this column's answers. |
| `-w`, `--whether COLUMN` | Splits by just whether this column was answered. Name two or more columns in all. |
| `-a`, `--accept A,B,…` | Accepts that these questions depend on each other, in any way. Repeat it for each relationship. With none, all are expected to be unrelated. |
| `--skip-code TEXT` | Counts this answer, such as `NA`, as a skip too. It can be repeated. |
| `--merge-under COUNT` | In each question, makes one category, `(rare)`, of the answers that fewer than COUNT responses gave. COUNT is a whole number, 1 or more. |
| `--min-expected COUNT` | Never shades a tile whose expected count is below this, and sets what's too few for a search to judge. It's 5 by default, and at least 1. |
| `--keep-order` | Splits in the order given. Otherwise the questions that make the strongest surprise go first. |
| `--table` | Writes each tile's count, expected count, residual and verdict as CSV, in place of the picture. |
| `--find` | Searches for further relationships, and writes a report in place of the picture. It can't go with `--table` or `--accept-found`. |
| `--accept-found` | Runs that search, and makes the picture or `--table` as if each finding had been added by `--accept`. |
| `-o`, `--out FILE` | Saves the output, and doesn't print it. |

The value of `--accept` is a row of CSV, so a name with a comma or a line break in it goes in double quotes.
The file for `--out` may not be the input, even as `< FILE`.

The command exits with 1 if the responses can't be counted, or if the *fit*, which works out the expected
counts, doesn't settle. It exits with 2 for a wrong option, or a file that can't be read or written.

## Listing the tiles' numbers
Once the team accepts that skipping depends on age and form, this lists each tile, to show what's still
unexplained:

    tmp/main examples/survey.csv -q language -q age -q form --whether income \
      --accept language,age,form --accept income,age,form --table

The table begins as follows. A skip is a blank cell there too, and an answer that a spreadsheet could run as a
formula gets a `'`.

    language,age,form,income,count,expected,residual,verdict
    English,18-39,online,answered,165,166.13,"-0.09","as_expected"
    English,18-39,online,,5,3.87,,not_judged

## Finding which questions depend on each other
Single tiles can't say whether skipping depends on language, so `--find` tests whole relationships:

    tmp/main examples/survey.csv -q language -q age -q form --whether income \
      --accept language,age,form --find

It prints:

    Found: form,income (gain 159.81, df 1, p < 0.0001)
      form: paper, income: (skipped) — 148 responses, 70.59 expected
    Found: age,income (gain 23.30, df 3, p < 0.0001)
      age: 65+, income: (skipped) — 96 responses, 70.43 expected
    Found: age,form,income (gain 22.53, df 3, p < 0.0001)
      age: 40-64, form: online, income: (skipped) — 25 responses, 13.66 expected
    Found: language,income (gain 15.23, df 2, p = 0.0005)
      language: Spanish, income: (skipped) — 65 responses, 46.22 expected
    Found: language,form,income (gain 7.61, df 2, p = 0.0223)
      language: Spanish, form: online, income: (skipped) — 11 responses, 17.39 expected
    Not found: language,age,income (gain 3.54, df 6, p = 0.7382)

Each finding is written as `--accept` takes it. Under it is its combination with the largest residual, of
those that expect at least the minimum. Then comes each candidate of the last round, as `Not found` or
`Too few to judge`. With no lines at all, the report is `Nothing to test.` Use `--accept-found` in place of
`--find` to see what's still unexplained.

- **"Not found" doesn't mean unrelated.** There may be too few responses to show a relationship.
- **A finding allows only for what was accepted before it.** Above, `form,income` doesn't allow for how
  skipping depends on age. A later finding may explain an earlier one, which stays in the report.
- **Doubt a finding that has hundreds of df and few responses for each.** Chance alone passes more often
  there. NOTES.md has the numbers.
- **A few skips don't stop a search, but they still count in it.** Chance can pass somewhat more often when many
  combinations with a skip are thin.

The search starts from the accepted relationships, and goes in rounds.

1. A *candidate* is a set of two or more questions that isn't within any one accepted relationship. With
   three or more, each set left by dropping one question must be within one. A question with a single
   category is in none. Candidates are ordered by size, and then by their questions, as they were named.
2. It's too few to judge in this round if more than a fifth of its own questions' combinations expect under
   `--min-expected`, and that's also so among just those that have no skip of a `--question` column. A skip
   under `--whether` counts both times. Each combination adds up its tiles' expected counts, and rounds the sum
   to six places.
3. Any other is fitted again with it accepted too. Its *gain* is 2 × the sum of count × ln(new expected ÷ old
   expected), and never below 0. Its *df* is the product of its questions' numbers of categories, each less
   one, and its *p* is the chi-squared upper tail for those. All three take in every skip.
4. It passes if p is under 0.05 ÷ the number judged in this round. The passing one with the largest gain is
   found, and is accepted from the next round. When none passes, the search ends.

A search takes 6 questions at most, or exits with 2, and 100,000 tiles, or exits with 1. At that size it takes
about a second if it finds nothing, and 20 seconds if it finds nearly everything. Combinations that never
occur can slow every fit, and then it can take minutes.

## Merging the answers that few people gave
A long tail of small answers leaves tiles white, and candidates too few to judge. With `--merge-under 50`, the
answers to a question that fewer than 50 responses gave become one category, `(rare)`. The picture, `--table`,
a search and the limits on tiles all work on the merged categories. The picture's heading has a line for each
question with a merge, such as `language: (rare) holds 10 answers`, which counts different answers.

**Differences among the merged answers can no longer be seen.** If one small language skips often and another
seldom does, `(rare)` may look just as expected. And a surprise in `(rare)` needn't hold for each answer in it.

- Each question is counted alone, over all the responses, after cleaning.
- A skip is never merged, however few skipped, so `--whether` has nothing to merge.
- If a question has just one answer under COUNT, it's kept as it is.
- `(rare)` stands after the answers that are kept, and before the skip. It stays even if it's under COUNT itself.
- If a question would get `(rare)` and also keep an answer that reads `(rare)`, it exits with 1, writes nothing,
  and names the question.

## Limits
Ten million responses take about a second. Every combination gets a tile, even an empty one, and there may be
1,000,000 at most, for the picture and `--table` alike. With more, as from columns of ids or free text, the
command exits with 1, writes nothing, and names the question that has the most categories (the first in
`--table`, on a tie). A picture of a million tiles takes about 700 MB of memory, or twice that if each has its
own label.

The command gives no warning in any of these cases.

- Only an exact repeat of the header is refused. Exports that are joined need the same columns in the same
  order, and any extra header rows must be removed, or they're counted as responses.
- Two stray quotes can swallow the rows between them, with any separator.
- A skip code applies to every question. So `--skip-code NA` also makes a skip of `NA` for North America.
- A pipe hides that `--out` is the input. So `cat survey.csv | tmp/main … -o survey.csv` replaces the responses.
- `--table` guards against formulas inside an answer too, so `TV,-radio` is written `TV,'-radio`.
- One fit of a sparse table, in which most combinations are empty, can take a minute. That goes for the picture
  and the table as well as a search.
- After a merge, accepting a question no longer allows for differences within `(rare)`, which can make a false
  finding.
- A search's df counts combinations that a questionnaire's routing rules out, such as a sector for someone who has
  no job. That can hide a finding.
- Three questions aren't tried together until their pairs are accepted or found, so a search can miss a strong
  relationship.

## How text is cleaned
Answers, skip codes, and column names in the header and in options are all cleaned by one rule. The picture
and `--table` show the cleaned text, and a cell with nothing left is a skip.

1. Each zero-width space (U+200B), byte order mark (U+FEFF) and direction mark is dropped. The direction marks
   are U+061C, U+200E, U+200F, U+202A to U+202E, and U+2066 to U+2069.
2. Each run of Unicode white space, which includes tabs, line breaks and no-break spaces, becomes one plain
   space.
3. The text is trimmed, and its accents are composed (NFC).

Every other character stays, since joiners such as U+200C are part of Persian spelling. So other invisible
characters still keep answers apart, and so does case.

## Right-to-left text
In the picture's heading and tooltips, names and answers stand from left to right in the order written. Each
stays in one piece and reads in its own direction, which is that of its first letter. That also holds for a
label that's cut, and for each line's part of a name or an answer that wraps.

For this, one that has right-to-left text or Arabic digits (`٠` to `٩`) stands between two invisible isolate
marks. Other text gets none, and nor do `--table` and the report.

## The order of the answers
The picture and `--table` put answers in the same order. They're compared from left to right, as numbers
and the text between them. A number comes before text, case and accents are ignored, and the skip is last.

- A number is a run of the digits 0 to 9, continued by each comma that has exactly three digits after it.
  It may end with a point and more digits.
- A `-`, `−` or `+` is its sign only as the answer's first character, directly before a digit. Elsewhere,
  as in `18-24` or `-$5`, it's text.
- Numbers compare by their exact value, however long they are. Answers that tie, such as `01`, `1` and
  `1.0`, stay separate categories, in the order of their characters' codes.
- An accent is a mark from U+0300 to U+036F, once the text is decomposed (NFD). So `École` stands among the E's.
  It ties with `Ecole`, and both keep their spelling. This is no one language's alphabet, so `Ł` and `Ø` still
  stand after `Z`.

An answer can't tell us whether `1.000` means one or a thousand, and this rule reads it as one. So other
ways to write numbers, such as decimal commas (`0,25`) or no digit before the point (`.5`), may be out
of order.

## What's proved
Stet's prover has shown that the rules below hold for every input. Each is about one step on the way from the
CSV to the tiles, whenever that step gives a result. The work between those steps is listed under
[What's only tested](#whats-only-tested).

**Reading and counting**
- Each row below the header is one response, and the tiles' counts add up exactly to the number of them.
- A row that repeats the header is never counted, since the input is refused.
- Each answer is read from below its own column's name. Once cleaned, it's a skip exactly when it's blank or a
  skip code. Otherwise it keeps its spelling, or becomes "answered" under `--whether`.
- Each response is in exactly one tile, the one with its own answers and skips after any merging, and a tile
  counts no other response. A question's categories are just those that occur, once each.
- There are never more than 1,000,000 tiles.
- Sorting a question's answers never merges, respells or loses one.

**Merging**
- Merging loses no response, and a response's answers stay together.
- An answer that at least COUNT responses gave keeps its name and exactly its responses. So does a skip, however
  few skipped.
- The answers picked for merging are just those under COUNT, in a question that has two or more of them. Such
  a question is refused exactly when it also keeps an answer that reads `(rare)`.

**Expected counts**
- The fit never runs forever.
- For each accepted relationship, the fit groups just the tiles that have the same answers to its questions.
  Each remaining question is grouped alone, and there are no other groups.

**Shades and markers**
- A tile whose expected count is below the minimum is never a surprise, and only a surprise is given a blue or
  orange shade.
- Every other tile is judged by its own residual. It's blue from 2, orange from −2, and dark from 4 either way.
- If any tiles are worth a look, one of them is picked for the heading, and otherwise none is. Such a tile stays
  white, and is never the strongest surprise.
- A marker is chosen for each empty combination, and a box for each other one.

**The search**
- A search never finds a relationship that's within an accepted one or an earlier finding, or that's too few to
  judge in its round.
- A candidate is always judged if enough is expected in its combinations, with the skips or without them.
- A search doesn't stop while a candidate has a p under 0.05 ÷ the number judged, and it gives no result if one of
  its fits doesn't settle.
- Searching again, with the findings accepted in the order found, finds nothing more.

## What's checked on every run
The fit compares its totals with the observed ones, and gives no expected counts until each is within a
thousandth of a response.

## What's only tested
Everything else is only tested, on worked examples and on generated surveys. `stet test --scripts` runs the tests.

**The whole command.** It's only tested that the command joins the steps up, accepts good input, doesn't crash,
and writes the results faithfully. A script runs random surveys and options, and compares the table, the
tooltips' numbers and the stated assumptions with a plain model. Another checks that `--out` spares the input.

**Reading and counting.** These jobs are only tested:
- Text is cleaned by the rule above. Every Unicode character is tried between two others, and generated answers
  have to be counted by their words, however they're spaced and whatever direction marks they have.
- The right separator is chosen, no other row is taken for the header, and a message has the right line number.
- Up to a million tiles are allowed, and a refusal names the right question.
- The answers stand in the order given above. That's compared with the exact values of generated numbers, and a
  script compares the table and the picture with a model of the rule.

**Merging.** It's only tested that COUNT is read correctly, that all the picked answers end up in `(rare)`, and
where that stands. A script recodes random surveys by a plain model, and checks that `--merge-under` gives the
same table, report, tiles and labels as those do. It also checks the heading's lines.

**Expected counts.** The fit's arithmetic is only tested, as are how soon it ends and that it ends with expected
counts. They're compared with formulas, the accepted totals, and a published fit of Berkeley's admissions. Small
sparse tables have to be right to six decimal places, and lopsided ones have to settle in a small part of the
rounds that are allowed.

**Shades and the splitting order.** It's only tested that each tile gets its own expected count from the fit, and
that the residual's formula is right. The same goes for which surprise is strongest, which tile that's worth a
look has the largest excess, and that no other order of up to five questions scores better.

**The picture.** Everything about the drawing is only tested, by scripts that read the SVG back.
- Each box's area is its count on one scale, a marker has no area, and no tile covers another. Each tile has its
  own color and printed count.
- Each label stands by the tiles that have its answer, and cutting long names never makes two labels the same.
  How wide the text is depends on the viewer's font, and is only roughly checked.
- The outline is on the surprise that the heading names, and the legend's colors match its words. What the
  footnote says of chance is compared with shuffled surveys.
- In surveys of mixed scripts, each line, tooltip and label is ordered by a plain version of Unicode's
  bidirectional algorithm. The test also checks which characters get isolate marks.

**The search.** It's only tested that a finding is the right one, and that a search ends and keeps to its limits.
- That covers listing the candidates, adding up the expected counts that decide "too few", picking the
  combinations that have no skip, and choosing which relationships to fit. It also covers each gain, df and p,
  and that each finding passed and had its round's largest gain.
- The tests use worked examples, the published gains for Berkeley's admissions, and reference values of p up to
  99,225 df. A script compares the reports on random surveys with a plain model.
- That a second search finds nothing more is only tested for findings that are accepted in another order, or by
  their names as the report writes them. The script gives each finding back to `--accept`, and checks that
  `--accept-found` writes the same bytes.

NOTES.md has the rules that must always hold, and the finer ones that this page leaves out.
