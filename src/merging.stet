// Makes one category of the answers to a question that few people gave.
import ./answer { Answer, rare_name }
import ./crosstab { Tally }

// The question would have two categories that read alike.
pub data NameTaken { question: Text }

pub NameTaken is Shown {
  fn text(self) -> LogLine {
    "can't merge the rare answers to {@question}, which keeps an answer that reads (rare)"
  }
}

// Counts the responses again, with the answers that fewer than `min_count` of them gave as one.
pub fn merged(tally: Tally, min_count: Int) -> Tally {
  // No response is lost.
  claim if succeeds {
    result.columns == tally.columns and result.responses == tally.responses
  }

  // An answer that enough people gave keeps its name and its responses.
  claim if succeeds {
    every question in 0..tally.columns.size {
      every text: Text {
        times = times_given(tally, question, :given(text))
        if times >= min_count { times_given(result, question, :given(text)) == times }
      }
    }
  }

  // So does a skip, however few skipped.
  claim if succeeds {
    every question in 0..tally.columns.size {
      times_given(result, question, :skipped) == times_given(tally, question, :skipped)
    }
  }

  recounted(
    tally,
    List.filled_by(tally.columns.size, question => answers_to_merge(tally, question, min_count)),
  )
}

// `merges` has the answers to merge in each question.
fn recounted(tally: Tally, merges: [Set<Answer>]) -> Tally {
  proved require merges.size == tally.columns.size

  claim result.columns == tally.columns and result.responses == tally.responses

  // A response's answers stay together, and it's counted under what they've become.
  claim every target: List<Answer> {
    (result.counts.get(target) else 0) == times_recoded(tally.counts.entry_list(), merges, target)
  }

  // So an answer that isn't merged neither gains nor loses a response.
  claim every question, merge in merges {
    every answer: Answer {
      if not merge.has(answer) and answer is not :rare(_) {
        times_given(result, question, answer) == times_given(tally, question, answer)
      }
    }
  }

  var recount = Tally(tally.columns)
  for response, count in tally.counts {
    invariant recount.columns == tally.columns
    invariant recount.responses + _rest.entry_list().sum(entry => entry.value) == tally.responses
    invariant every target: List<Answer> {
      (recount.counts.get(target) else 0) + times_recoded(_rest.entry_list(), merges, target)
        == times_recoded(tally.counts.entry_list(), merges, target)
    }

    invariant every question, merge in merges {
      every answer: Answer {
        if not merge.has(answer) and answer is not :rare(_) {
          times_given(recount, question, answer) + times_in(_rest.entry_list(), question, answer)
            == times_given(tally, question, answer)
        }
      }
    }

    recount.add(recoded(response, merges), count)
  }

  recount
}

fn recoded(response: [Answer], merges: [Set<Answer>]) -> List<Answer> {
  proved require merges.size == response.size

  claim every target: List<Answer> { is_recoded(response, merges, target) == (target == result) }

  List.filled_by(response.size, at => {
    if merges[at].has(response[at]) { Answer.rare(merges[at].size) } else { response[at] }
  })
}

// A skip isn't an answer that someone gave, so it's never one of these.
fn answers_to_merge(tally: Tally, question: Int, min_count: Int) -> Set<Answer> {
  proved require 0 <= question < tally.columns.size

  // It fails just when there's something to merge, and an answer that reads (rare) is kept.
  claim fails
    == (occurs(tally, question, :given("(rare)"))
      and times_given(tally, question, :given("(rare)")) >= min_count
      and any answer: Answer { is_merged(tally, question, answer, min_count) })

  // It's all the rare answers, unless there's just one.
  claim if succeeds {
    every answer: Answer {
      result.has(answer) == is_merged(tally, question, answer, min_count)
    }
  }

  totals = totals_for(tally, question)
  var rare = Set<Answer>()
  for answer, total in totals {
    if answer is :given(_) and total < min_count { rare.add(answer) }
  }

  prove every answer: Answer {
    rare.has(answer) == is_rare(tally, question, answer, min_count)
  }

  prove if rare.size >= 2 {
    rare.has(rare.keys()[0]) and rare.has(rare.keys()[1]) and rare.keys()[0] != rare.keys()[1]
  }

  prove if rare.size < 2 {
    every answer in rare { answer == rare.keys()[0] }
  }

  if rare.size < 2 { return Set() }
  lookalike = Answer.given(rare_name)
  if totals.has(lookalike) and not rare.has(lookalike) {
    fail NameTaken { question: tally.columns[question].name }
  }

  rare
}

fn totals_for(tally: Tally, question: Int) -> Map<Answer, Int> {
  proved require 0 <= question < tally.columns.size

  claim every answer: Answer {
    (result.get(answer) else 0) == times_given(tally, question, answer)
  }

  claim every answer: Answer { result.has(answer) == occurs(tally, question, answer) }

  var totals = Map<Answer, Int>()
  for response, count in tally.counts { totals.get_or_insert(response[question], 0) += count }
  totals
}

type Entry = MapEntry<List<Answer>, Size>

// How many responses have this answer to the question.
spec fn times_given(tally: Tally, question: Int, answer: Answer) -> Int {
  times_in(tally.counts.entry_list(), question, answer)
}

spec fn times_in(entries: [Entry], question: Int, answer: Answer) -> Int {
  entries.sum(entry => if entry.key.get(question) == answer { entry.value } else { 0 })
}

// How many responses become `target`.
spec fn times_recoded(entries: [Entry], merges: [Set<Answer>], target: [Answer]) -> Int {
  entries.sum(entry => if is_recoded(entry.key, merges, target) { entry.value } else { 0 })
}

spec fn is_recoded(response: [Answer], merges: [Set<Answer>], target: [Answer]) -> Bool {
  response.size == merges.size and target.size == merges.size and every at, merge in merges {
    if merge.has(response[at]) {
      target[at] is :rare(held) and held == merge.size
    } else {
      target[at] == response[at]
    }
  }
}

spec fn occurs(tally: Tally, question: Int, answer: Answer) -> Bool {
  any response, _ in tally.counts { response.get(question) == answer }
}

spec fn is_rare(tally: Tally, question: Int, answer: Answer, min_count: Int) -> Bool {
  answer is :given(_)
    and occurs(tally, question, answer)
    and times_given(tally, question, answer) < min_count
}

spec fn is_merged(tally: Tally, question: Int, answer: Answer, min_count: Int) -> Bool {
  is_rare(tally, question, answer, min_count) and any other: Answer {
    other != answer and is_rare(tally, question, other, min_count)
  }
}
