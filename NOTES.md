# Notes

## Open questions about the spec
- **Which order "brings the strongest one forward"?** A tile is equally surprising in every order, so
  this is taken to mean that the questions which make the surprise are split first. Each split leaves
  the strongest tile inside a smaller block, which has a residual of its own. The order chosen has the
  largest sum of those residuals, taken in the direction of the surprise.
- **How small is "too small an expected count"?** Under 5, the usual rule for such tables.
- **What is a surprise?** A Pearson residual of 2 or more either way, with a darker shade from 4, as is
  usual for mosaic plots. Nothing corrects for the number of tiles.
- **Can an empty combination be a surprise?** Yes, if enough responses were expected there. Its marker
  then takes the color, and still has no area.

## Rules that must always hold
1. Every response is in exactly one tile, so the tiles' counts add up to the number of responses.
2. A skipped answer is a category of its own. It's never dropped, or mixed with an answer that was given.
3. Each tile's area is its count, on one scale for the whole picture, and no tile covers another.
4. An empty combination gets a marker, and no area.
5. A tile with too small an expected count is never shaded as a surprise.
6. The expected counts keep the relationships that we accept, and assume no others.
7. No other splitting order brings the strongest surprise further forward.

## Other rules
- The fit matches each accepted total to a hundred-millionth of a response. If that takes over 1,000
  rounds, as it can when combinations are empty, it settles for a thousandth.
