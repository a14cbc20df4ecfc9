// One round of the search, which tests each candidate against the relationships accepted so far.
import ./candidates { is_new }
import ./chi_squared
import ./crosstab { Crosstab }
import ./fit { Relationship }
import ./grouping { Grouping }
import ./ranking { first_largest }
import ./surprise { MinExpected, Tile }

// The judged candidates of a round share this chance of a false finding.
const significance = 0.05

pub data Evidence { gain: F64, df: Int, p: F64 }

// What a round makes of one candidate.
pub data Trial {
  questions: Relationship,
  combinations: List<Tile>,  // The tiles that there would be with just these questions.
  unskipped: List<Tile>,     // Those of them that have no skip of a --question column.
  evidence: Evidence?,       // None if it's too few to judge.
}

pub spec fn Trial.has_enough(self, min_expected: MinExpected) -> Bool {
  expect_enough(@combinations, min_expected) or expect_enough(@unskipped, min_expected)
}

// Whether at most a fifth of the combinations expect less than the minimum.
spec fn expect_enough(combinations: [Tile], min_expected: MinExpected) -> Bool {
  5 * combinations.count(each => not (each.expected >= min_expected)) <= combinations.size
}

// Returns a trial for each candidate, in their order.
pub fn trials(
  crosstab: Crosstab,
  accepted: [Relationship],
  min_expected: MinExpected,
) -> List<Trial> {
  claim if succeeds {
    every trial in result {
      is_new(trial.questions, accepted)
        and (trial.evidence is not none) == trial.has_enough(min_expected)
    }
  }

  // Leaving out the skips never costs a candidate its trial.
  claim if succeeds {
    every trial in result {
      if expect_enough(trial.combinations, min_expected) { trial.evidence is not none }
    }
  }

  // No fit that doesn't settle is passed over.
  claim if succeeds {
    expected_under(crosstab, accepted) returns _ and every trial in result {
      trial.evidence is none or expected_with(crosstab, accepted, trial.questions) returns _
    }
  }

  expected = expected_under(crosstab, accepted)
  candidates.candidates(crosstab.grid, accepted).map(questions => {
    combinations = combinations_of(crosstab, questions, expected, min_expected)
    unskipped = without_skips(crosstab, questions, combinations)
    is_too_few = are_too_thin(combinations, min_expected) and are_too_thin(unskipped, min_expected)
    evidence: Evidence? = if is_too_few {
      none
    } else {
      evidence_for(crosstab, accepted, questions, expected)
    }

    Trial { questions, combinations, unskipped, evidence }
  })
}

// Of the trials that pass, returns the position of the one with the largest gain. Of equals, it's
// the first.
pub fn winner(trials: [Trial]) -> Int? {
  claim (result is none) == trials.all(trial => not passes(trial, trials))
  claim if result is some(at) { 0 <= at < trials.size and passes(trials[at], trials) }

  p_limit = significance / F64(trials.count(trial => trial.evidence is not none))
  first_largest(
    trials,
    trial => trial.evidence is some(evidence) and evidence.p < p_limit,
    trial => trial.evidence?.gain else panic("only a judged candidate passes"),
  )
}

spec fn passes(trial: Trial, round: [Trial]) -> Bool {
  trial.evidence is some(evidence)
    and evidence.p < 0.05 / F64(round.count(each => each.evidence is not none))
}

// A search fits hundreds of times, and late in it most of what's accepted is within something
// larger, so that's left out. The rest is sorted, so that the order of --accept can't move a fit.
fn expected_under(crosstab: Crosstab, accepted: [Relationship]) -> List<F64> {
  fit.expected_counts(crosstab.grid, crosstab.counts, fit.largest_sets(accepted))
}

fn expected_with(crosstab: Crosstab, accepted: [Relationship], added: Relationship) -> List<F64> {
  expected_under(crosstab, accepted + [added])
}

// The expected counts are only rounded once they're added up, or the errors would add up too.
fn combinations_of(
  crosstab: Crosstab,
  questions: Relationship,
  expected: [F64],
  min_expected: MinExpected,
) -> List<Tile> {
  grouping = Grouping(crosstab.grid, questions)
  var counts = List.filled(grouping.group_count, Size(0))
  for cell, group in grouping.group_of_cell { counts[group] += crosstab.counts[cell] }
  surprise.judge(counts, grouping.totals(expected), min_expected)
}

// A skip under --whether stays, since it's the very thing that's being asked about.
fn without_skips(crosstab: Crosstab, questions: Relationship, combinations: [Tile]) -> List<Tile> {
  asked = questions.filter(question => not crosstab.questions[question].column.only_whether)
  var kept = List<Tile>()
  for at, combination in combinations {
    cell = crosstab.grid.first_cell_with(questions, at)
    if asked.all(question => crosstab.answer(cell, question) is not :skipped) {
      kept.push(combination)
    }
  }

  kept
}

fn are_too_thin(combinations: [Tile], min_expected: MinExpected) -> Bool {
  claim result == not expect_enough(combinations, min_expected)

  5 * combinations.count(each => each.expected >= min_expected) < 4 * combinations.size
}

fn evidence_for(
  crosstab: Crosstab,
  accepted: [Relationship],
  questions: Relationship,
  expected: [F64],
) -> Evidence {
  refitted = expected_with(crosstab, accepted, questions)
  var total = 0.0
  for cell, count in crosstab.counts {
    if count > 0 { total += F64(count) * (refitted[cell] / expected[cell]).ln() }
  }

  var df = 1
  for question in questions { df *= crosstab.grid.sizes[question] - 1 }
  gain = max(2.0 * total, 0.0)
  Evidence { gain, df, p: chi_squared.upper_tail(gain, df) }
}
