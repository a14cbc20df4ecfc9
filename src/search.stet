// Searches for further relationships, a round at a time.
import ./candidates { is_new }
import ./crosstab { Crosstab }
import ./fit { Relationship }
import ./round { Trial }
import ./surprise { MinExpected }

pub data Search {
  found: List<Trial>,  // The winner of each round that had one.
  last_round: List<Trial>,
}

pub fn Search.new(
  crosstab: Crosstab,
  accepted: [Relationship],
  min_expected: MinExpected,
) -> Search {
  // Nothing that's already accepted, or found before, or too few to judge, is ever found.
  claim if succeeds {
    every at, trial in result.found {
      is_new(trial.questions, accepted)
        and is_new(trial.questions, result.found[..at].map(earlier => earlier.questions))
        and trial.has_enough(min_expected)
    }
  }

  // It only ends when nothing passes with everything found accepted.
  claim if succeeds {
    is_complete(crosstab, with_found(accepted, result.found), min_expected)
  }

  claim if succeeds and not result.found.is_empty() {
    not is_complete(crosstab, with_found(accepted, []), min_expected)
  }

  var found = List<Trial>()
  loop {
    trials = round.trials(crosstab, with_found(accepted, found), min_expected)
    at = round.winner(trials) else return Search { found, last_round: trials }
    found.push(trials[at])
  }
}

// Whether no candidate passes when these relationships are accepted.
spec fn is_complete(
  crosstab: Crosstab,
  accepted: [Relationship],
  min_expected: MinExpected,
) -> Bool {
  round.trials(crosstab, accepted, min_expected) returns trials and round.winner(trials) is none
}

// Adds each relationship that was found, in turn, to those that were accepted.
pub fn with_found(accepted: [Relationship], found: [Trial]) -> List<Relationship> {
  accepted + found.map(trial => trial.questions)
}

// Searching again with everything found accepted finds nothing more.
pub proof fn nothing_is_left(
  crosstab: Crosstab,
  accepted: [Relationship],
  min_expected: MinExpected,
) {
  claim if Search(crosstab, accepted, min_expected) returns first {
    if Search(crosstab, with_found(accepted, first.found), min_expected) returns second {
      second.found.is_empty()
    }
  }
}
