import ./helpers { berkeley_admissions, crosstab_with }

fn evidence_of(trial: Trial) -> Evidence { trial.evidence else panic("it should be judged") }

test "Berkeley's admissions have the gains that textbooks give" {
  berkeley = berkeley_admissions()
  numbers = [
    trials(berkeley, [], 5.0)[2],
    trials(berkeley, [[0, 1], [0, 2]], 5.0)[0],
    trials(berkeley, [[0, 1], [0, 2], [1, 2]], 5.0)[0],
  ].map(trial => {
    evidence = evidence_of(trial)
    "{trial.questions} {evidence.gain.to_fixed(2)} {evidence.df} {evidence.p.to_fixed(4)}"
  })

  expect numbers == ["[1, 2] 93.45 1 0.0000", "[1, 2] 1.53 1 0.2159", "[0, 1, 2] 20.20 5 0.0011"]
}

test "a fifth of the combinations may expect too few, and no more" {
  // Each combination expects just what it has.
  expect trials(crosstab_with([5, 2], [4, 4] + [5].repeat(8)), [], 5.0)[0].evidence is not none
  expect trials(crosstab_with([4, 2], [4, 4] + [5].repeat(6)), [], 5.0)[0].evidence is none
  expect trials(crosstab_with([4, 2], [4, 4] + [5].repeat(6)), [], 4.0)[0].evidence is not none
}

test "a combination's expected count is rounded after its tiles are added up" {
  // Each combination of the first two questions has three tiles that expect 1⅓.
  thirds = crosstab_with([2, 2, 3], [2, 1, 1, 1, 2, 1, 1, 1, 2, 2, 1, 1])
  trial = trials(thirds, [], 4.0)[0]
  expect trial.combinations.map(each => (each.count, each.expected)) == [(Size(4), 4.0)].repeat(4)
  expect trial.evidence is not none
}

test "a tile whose expected count rounds to zero still has a finite gain" {
  // The last response is alone in all four of its answers.
  lonely = crosstab_with([2, 2, 2, 2], [999] + [0].repeat(14) + [1])
  expected = fit.expected_counts(lonely.grid, lonely.counts, [])
  expect evidence_for(lonely, [], [0, 1], expected).gain.to_fixed(2) == "15.81"
}

type Weight = Int where 3 <= it <= 9

test "unrelated questions gain nothing, and never less" (rows: [Weight; 3], columns: [Weight; 3]) {
  unrelated = crosstab_with([3, 3], List.filled_by(9, cell => rows[cell / 3] * columns[cell % 3]))
  evidence = evidence_of(trials(unrelated, [], 5.0)[0])
  expect evidence.gain.to_fixed(9) == "0.000000000" and evidence.p.to_fixed(4) == "1.0000"
}

fn judged(gain: F64, p: F64) -> Trial {
  Trial {
    questions: [0, 1],
    combinations: [],
    unskipped: [],
    evidence: Evidence { gain, df: 1, p },
  }
}

test "a pass needs a p under 0.05, shared among just the candidates that were judged" {
  too_few = Trial { questions: [0, 1], combinations: [], unskipped: [], evidence: none }
  expect winner([too_few, judged(4.0, 0.0499)]) == 1
  expect winner([judged(4.0, 0.05)]) is none
  expect winner([judged(0.0, 1.0), judged(5.0, 0.0249)]) == 1
  expect winner([judged(0.0, 1.0), judged(5.0, 0.025)]) is none
  expect winner([too_few]) is none and winner([]) is none
}

test "the largest gain that passes wins, and the first of equals" {
  expect winner([judged(20.0, 1e-5), judged(90.0, 0.5), judged(30.0, 0.01)]) == 2
  expect winner([judged(20.0, 1e-5), judged(20.00001, 1e-5)]) == 0
  expect winner([judged(20.0, 1e-5), judged(20.0001, 1e-5)]) == 1
}
