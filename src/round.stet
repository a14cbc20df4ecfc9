// One round of the search, which tests each candidate against the relationships accepted so far.
import ./candidates { is_new }
import ./chi_squared
import ./crosstab { Crosstab }
import ./fit { Margin, Relationship }
import ./surprise { MinExpected, Tile }

// The judged candidates of a round share this chance of a false finding.
const significance = 0.05

pub data Evidence { gain: F64, df: Int, p: F64 }

// What a round makes of one candidate.
pub data Trial {
  questions: Relationship,
  combinations: List<Tile>,  // The tiles that there would be with just these questions.
  evidence: Evidence?,       // None if it's too few to judge.
}

// Whether at most a fifth of the combinations expect less than the minimum.
pub spec fn Trial.has_enough(self, min_expected: MinExpected) -> Bool {
  5 * @combinations.count(each => not (each.expected >= min_expected)) <= @combinations.size
}

// Returns a trial for each candidate, in their order.
pub fn trials(
  crosstab: Crosstab,
  accepted: [Relationship],
  min_expected: MinExpected,
) -> List<Trial> {
  claim if succeeds {
    every trial in result {
      is_new(trial.questions, accepted)
        and (trial.evidence is not none) == trial.has_enough(min_expected)
    }
  }

  // No fit that doesn't settle is passed over.
  claim if succeeds {
    expected_under(crosstab, accepted) returns _ and every trial in result {
      trial.evidence is none or expected_with(crosstab, accepted, trial.questions) returns _
    }
  }

  expected = expected_under(crosstab, accepted)
  candidates.candidates(crosstab.grid, accepted).map(questions => {
    combinations = combinations_of(crosstab, questions, expected, min_expected)
    too_small = combinations.count(each => each.verdict is :not_judged)
    evidence: Evidence? = if 5 * too_small > combinations.size {
      none
    } else {
      evidence_for(crosstab, accepted, questions, expected)
    }

    Trial { questions, combinations, evidence }
  })
}

// Of the trials that pass, returns the position of the one with the largest gain. Of equals, it's
// the first.
pub fn winner(trials: [Trial]) -> Int? {
  claim (result is none) == trials.all(trial => not passes(trial, trials))
  claim if result is some(at) { 0 <= at < trials.size and passes(trials[at], trials) }

  p_limit = significance / F64(trials.count(trial => trial.evidence is not none))
  surprise.first_largest(
    trials,
    trial => trial.evidence is some(evidence) and evidence.p < p_limit,
    trial => trial.evidence?.gain else panic("only a judged candidate passes"),
  )
}

spec fn passes(trial: Trial, round: [Trial]) -> Bool {
  trial.evidence is some(evidence)
    and evidence.p < 0.05 / F64(round.count(each => each.evidence is not none))
}

// A search fits hundreds of times, and late in it most of what's accepted is within something
// larger, so that's left out. The rest is sorted, so that the order of --accept can't move a fit.
fn expected_under(crosstab: Crosstab, accepted: [Relationship]) -> List<F64> {
  fit.expected_counts(crosstab.grid, crosstab.counts, candidates.largest_sets(accepted))
}

fn expected_with(crosstab: Crosstab, accepted: [Relationship], added: Relationship) -> List<F64> {
  expected_under(crosstab, accepted + [added])
}

// The expected counts are only rounded once they're added up, or the errors would add up too.
fn combinations_of(
  crosstab: Crosstab,
  questions: Relationship,
  expected: [F64],
  min_expected: MinExpected,
) -> List<Tile> {
  margin = Margin(crosstab.grid, questions, expected)
  var counts = List.filled(margin.targets.size, Size(0))
  for cell, group in margin.group_of_cell { counts[group] += crosstab.counts[cell] }
  surprise.judge(counts, margin.targets, min_expected)
}

fn evidence_for(
  crosstab: Crosstab,
  accepted: [Relationship],
  questions: Relationship,
  expected: [F64],
) -> Evidence {
  refitted = expected_with(crosstab, accepted, questions)
  var total = 0.0
  for cell, count in crosstab.counts {
    if count > 0 { total += F64(count) * (refitted[cell] / expected[cell]).ln() }
  }

  var df = 1
  for question in questions { df *= crosstab.grid.sizes[question] - 1 }
  gain = max(2.0 * total, 0.0)
  Evidence { gain, df, p: chi_squared.upper_tail(gain, df) }
}
