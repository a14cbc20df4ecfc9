// Makes one category of the answers to a question that few people gave.
import ./answer { Answer, rare_name }
import ./crosstab { Tally }

// The question would have two categories that read alike.
pub data NameTaken { question: Text }

pub NameTaken is Shown {
  fn text(self) -> LogLine {
    "can't merge the rare answers to {@question}, which keeps an answer that reads (rare)"
  }
}

// Counts the responses again, with the answers that fewer than `min_count` of them gave as one.
pub fn merged(tally: Tally, min_count: Int) -> Tally {
  merges =
    List.filled_by(tally.names.size, question => answers_to_merge(tally, question, min_count))
  var recounted = Tally(tally.names)
  for response, count in tally.counts { recounted.add(recoded(response, merges), count) }
  recounted
}

fn recoded(response: [Answer], merges: [Set<Answer>]) -> List<Answer> {
  List.filled_by(response.size, at => {
    if merges[at].has(response[at]) { Answer.rare(merges[at].size) } else { response[at] }
  })
}

// A skip isn't an answer that someone gave, so it's never one of these.
fn answers_to_merge(tally: Tally, question: Int, min_count: Int) -> Set<Answer> {
  totals = totals_for(tally, question)
  var rare = Set<Answer>()
  for answer, total in totals {
    if answer is :given(_) and total < min_count { rare.add(answer) }
  }

  if rare.size < 2 { return Set() }
  lookalike = Answer.given(rare_name)
  if totals.has(lookalike) and not rare.has(lookalike) {
    fail NameTaken { question: tally.names[question] }
  }

  rare
}

fn totals_for(tally: Tally, question: Int) -> Map<Answer, Int> {
  var totals = Map<Answer, Int>()
  for response, count in tally.counts { totals.get_or_insert(response[question], 0) += count }
  totals
}
