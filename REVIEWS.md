# Reviews

## 2027-01-09, at bd177dc
**No bug was found.** The cases under "For the owner to decide" follow the written rules, but could hurt a user.

### What was tried
- 1,500 random surveys, many with long tails or answers that rule others out, and with COUNT at or just over an
  answer's total. The table, the report and `--accept-found` matched those of the same responses recoded apart
  from the program. The counts were exact, and each tile's area was its count.
- 1,200 sparse tables of up to 8 questions and 20 overlapping relationships. Each fit settled, and kept its totals.
- Odd COUNTs, an answer that reads `(rare)`, stray quotes, line endings, byte order marks, formulas, markup,
  control characters, and answers of 30,000 characters. Two pictures were looked at in a browser.
- Files cut short, joined, or reached through links, a full disk, and the table piped back in.
- Pictures of 19 two-way questions and of 900,000 tiles, and searches of 100,000 tiles.

### For the owner to decide
1. **Merging can make a finding that isn't there.** Take 1,000 English responses, with 250 for each mix of form
   and skipping income. Add ten languages of 40 each: five all on paper and skipping, and five all online and
   answering. Run `-q language -q form -w income -a language,form -a language,income --find`. It says
   `Not found: form,income (gain 0.00 …)`, since language explains it all. With `--merge-under 50` it says
   `Found: form,income (gain 115.89, df 1, p < 0.0001)`, and all four `(rare)` tiles get a dark shade. README.md
   warns that a merge hides differences, but not that accepting `language` then no longer allows for them.
   Should it?
2. **Exports that are joined with unlike headers are miscounted, with no warning.** Give `before,after` and 50
   rows of `no,yes`, then `after,before` and 50 rows of `yes,no`. All 100 people went from no to yes, but it
   counts 101 responses, and shades 50 going each way. A second header that differs only in case is counted too,
   and `--merge-under` can then put its cell into `(rare)`. Should such a row stop the run, as an exact repeat does?
3. **A few skips can undo what merging is for.** Take English with 900 answering income and 100 skipping, Spanish
   with 300 and 150, and ten languages of 5 who all answer. `-q language -w income --merge-under 50 --find` finds
   `language,income`, with a gain of 128.65. Add 3 people who skipped language and answered income, and it says
   `Too few to judge`. No COUNT helps, since a skip is never merged. Is that wanted?
4. **A routed question can hide a finding,** since df counts combinations that can't occur. With `form`, 8 jobs
   and 9 categories of `sector`, and each pair accepted, one survey gave `Found: form,job,sector (gain 82.54, df 56,
   p = 0.0121)`. Adding 400 people with no job, who all skip `sector`, gave `Not found`, with the same gain, df 64
   and p = 0.0593. Should df allow for that, or README.md mention it?
5. **`cat survey.csv | mosaic … -o survey.csv` replaces the responses with the picture,** and exits with 0.
   NOTES.md names this gap. Should `--out` refuse to replace a file that holds just what was read?
6. **Two stray quotes can swallow the rows between them.** In a tab-separated file of four responses, the first
   one's comment was `"good` and the third one's was `6"`. It counted 2 responses, with no warning. That's right
   for CSV, but some tab-separated exports never quote. Is a warning wanted?
7. **A cell that holds only an invisible mark,** such as the left-to-right mark U+200E, counts as answered under
   `--whether`. README.md's cleaning keeps it. Should it be a skip?
8. **A search can be slow, and prints nothing meanwhile.** With 20,000 responses, 100,000 tiles and routed
   questions, one took 93 seconds. README.md warns of this.

Chance findings with many thinly filled combinations are as NOTES.md says: 39 in 100 surveys of 50 by 50
categories. The owner has already decided to keep that rule.

### Also noticed
tiles.csv, at the top of the project, is 31 MB of `--table` output that was committed in 2ef2e2b. Nothing reads it,
and it should be removed.

## 2027-01-09, second review, at 42f8e5c
**One small bug was found,** in how the picture's heading reads. No count, fit or shade was seen to break a rule.

### What was tried
- 400 lopsided surveys with odd column names. Shuffling the rows, changing the separator, or giving the findings
  back to `--accept` left the picture the same. Shuffling the questions and relationships kept each tile's numbers
  and verdict, and a second search found nothing more.
- 200 surveys with copied, routed or banded questions, and up to 60,000 tiles. Each had all pairs, all triples or
  its findings accepted. The counts were exact, and each run took 10 seconds at most.
- Six pictures in Chromium, with Arabic, Hebrew and long Russian text, six questions, and empty blocks at the
  edges. A picture with every Unicode character in its answers was well-formed XML.
- Odd values for `--min-expected`, `--accept` and `--out`, other paths to the input, UTF-16, line numbers after
  cells with line breaks, extra header rows, and how often chance shades a tile.

### Bug
1. **A right-to-left answer can scramble the heading's strongest surprise.** Give the header `1. Language,2. Age`,
   60 rows of `English,65+`, and 40 rows with the language `العربية` and the age `18-24`. Run
   `-q '1. Language' -q '2. Age'`, and open the picture in Chromium.
   - It should show `1. Language:`, the Arabic word, and then `, 2. Age: 18-24`, so that each answer stands by
     its own question.
   - It shows `1. Language: 2 ,`, the Arabic word, and then `. Age: 18-24`. The language reads as 2.

   An answer's invisible marks reach past it too. With the columns `language,age`, and `Arabic` followed by U+202E
   in those 40 rows, the heading shows `language: Arabic42-81 :ega ,`. The tiles and axes are right in both.

### For the owner to decide
These follow on from the eight above, which are still open.

9. **A search can miss a very strong relationship of three questions.** Take 500 responses for each mix of two
   languages and two forms. Income is skipped by 200 for English on paper and for Spanish online, and by 50 for
   each of the others. `-q language -q form -w income -a language,form --find` prints only two `Not found` lines,
   each with p = 1.0000, though all eight tiles are surprises. `language,form,income` is never tried, since its
   pairs didn't pass. With those accepted by hand, it's found with a gain of 253.15. README.md's warning on
   "Not found" names only too few responses. Should it name this too, or the report say what wasn't tried?
10. **Extra header rows are counted as responses, with no warning.** Some survey tools put each question's wording
    and id in two rows under the header. Take 500 English responses with 50 skipping income, and 500 Spanish with
    250. `--find` finds the relationship, with a gain of 203.50. With those two rows it counts 1,002 responses and
    four languages, and says `Too few to judge`, even with `--merge-under 10`. Should README.md say to remove them?
11. **A skip code applies to every question.** If `NA` means no answer for income and North America for region,
    `-q region -w income --skip-code NA` counts all of North America as having skipped region. Should README.md
    warn of that, or a code be able to name its column?
12. **The footnote understates chance.** It says that chance can lightly shade "up to one tile in twenty". With two
    shuffled questions and 10,000 tiles, 562 were lightly shaded when each expected 9. When each expected 1, under
    `--min-expected 1`, 743 were. Should it say "about"?
13. **A single fit can take a minute, and prints nothing meanwhile.** With 100 responses to eight related
    five-point questions, and all 28 pairs accepted, `--table` took 67 seconds. With 300 responses it took 1.5.
    README.md warns of slow fits only for a search. Should it say so for the picture and the table too?

tiles.csv is still committed.

## Settled since
The second review's bug is fixed, and so are cases 3, 7 and 12. The other cases keep their behavior, as the owner
decided. tiles.csv is removed.
