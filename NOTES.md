# Notes

## Open questions
None.

## Rules that must always hold
1. Every response is in exactly one tile, so the tiles' counts add up to the number of responses. Cleaning,
   merging and ordering lose none.
2. A skipped answer is a category of its own. It's never dropped, merged, or mixed with an answer that was given.
3. Answers that differ only in direction marks, or in the kind or amount of white space between their words, are
   one category.
4. A repeated header is never counted as a response.
5. An answer that at least `--merge-under` responses gave keeps its name and its responses.
6. Answers that differ only in one number stand in the order of its value, in the picture and the table alike.
   Ordering never merges or respells answers, or changes a tile's count.
7. The expected counts keep the relationships that we accept, and assume no others.
8. A tile with too small an expected count is never shaded or outlined as a surprise, even if it's worth a look.
9. Each tile's area is its count, on one scale for the whole picture, so an empty combination gets a marker and no
   area. No tile covers another.
10. No other splitting order brings the strongest surprise further forward.
11. In the picture, no answer or name changes the order in which the text around it reads.
12. Nothing that's already accepted, or too few to judge in its round, is ever found. A candidate is never too few
    to judge if at most a fifth of all its combinations expect too few.
13. Searching again with everything found accepted finds nothing more.

## Other rules
These are the rules that neither SPEC.md nor README.md gives.

### Input and options
- Two columns whose names are the same once they're cleaned stop the run, if that name is a question.
- The COUNT of `--merge-under` is written in digits, and has no upper limit.

### Categories
- In the message about too many tiles, a skip counts as one of a question's categories, and so does `(rare)`.
- A merge needs two answers under COUNT, and a skip doesn't count as one of the two.
- An answer that reads `(rare)` and is under COUNT is merged like any other. If several questions keep such an
  answer beside a merge, the message names the first in `--table`.
- An answer's numbers are read before its accents are dropped, so an accent between two digits parts two numbers.

### Expected counts and surprises
- When tiles are judged, nothing corrects for how many there are.
- The fit matches each accepted total to a hundred-millionth of a response, or in a very large table as
  closely as its sums allow. Empty combinations can make that slow, so after 2,000 rounds, or up to 100,000
  for a small table, it settles for a thousandth. A tile that's exactly on a limit, such as 5 expected, may
  then fall to either side of it, and a tie for the strongest surprise may go either way.
- A fit that hasn't settled after a million rounds stops the run, and nothing is written.
- Expected counts are rounded to six decimal places before they're judged, and are printed with two. So
  4.996 reads as 5.00 but isn't judged, and a residual of 1.996 reads as 2.00 but isn't shaded.
- Residuals, excesses or gains that agree to one part in a million are a tie, so that rounding doesn't decide.
  Of tied tiles or combinations, the first in the order of `--table` wins, and of tied candidates, the first.

### The search
- A search doesn't correct a gain for thinly filled combinations, so it can find too much. Of 100 made-up
  surveys of two unrelated questions, with 6 expected in each combination, a relationship was found in 8 with
  10 categories each, in 17 with 30, in 34 with 50, and in 78 with 100. With 50 expected in each, that last
  fell to 8.
- A gain is worked out from expected counts that aren't rounded, and a p is compared before it's rounded.
- A search's limits hold for `--accept-found` too, and a question with a single category counts as one of its 6.
- The line under a finding shows a control character as �, so that an answer can't command a terminal.

### The picture and the table
- To bring the strongest surprise forward, the questions which make it are split first. Each split leaves
  the strongest tile inside a smaller block, which has a residual of its own. The order chosen has the
  largest sum of those residuals, taken in the direction of the surprise.
- Of equally good orders, the one that keeps the earlier questions first is used. With no surprise, the
  order is the one given.
- When the order is chosen, a question with a single category, even if that's `(rare)`, is split last.
- The first split is across and is labeled on top. The next are labeled left, bottom, right, and so on.
- The picture grows with the number of tiles. A label is cut at 36 columns and a question's name at 64, but
  a tooltip never is. If that would make two alike, they lose their middles instead, or else stay whole.
- The heading's lines about `(rare)` stand below what the expected counts assume.
- A line of the heading may break inside a name or an answer, whichever way it reads. One with no letter reads
  from left to right, unless it has a right-to-left sign such as the Arabic question mark.
- Persian digits don't count as right-to-left text, though Arabic digits do.
