// Which open questions are most worth answering. Each is judged by trying its possible answers.
part proofs/ranking

import ./answering {
  is_settled, like_answers_settle_the_same, look_the_same, nothing_is_asked_twice,
  only_unsettled_items_ask, other_answers_settle_nothing, waits_for,
}
import ./checklist { assemble }
import ./conditions { Condition, uses_criterion }
import ./ids { Id }
import ./job { Job }
import ./law { Law }
import ./questions { Answer, Criterion, Question, are_alike, is_of_kind }

// Of the items that are `waiting` for this question, answering it alone settles from `fewest` to
// `most`, depending on the answer.
pub data OpenQuestion { question: Question, waiting: Size, fewest: Size, most: Size }

// ## What the counts mean

pub spec fn waiting_for(id: Id, law: Law, job: Job) -> [Int] {
  range_list(0, law.rules.size).filter(at => waits_for(law.rules[at], id, law, job))
}

// This counts over the whole checklist, and not just the items that were said to be waiting.
pub spec fn newly_settled(law: Law, job: Job, later: Job) -> Int {
  range_list(0, law.rules.size)
    .count(at => not is_settled(law.rules[at], law, job) and is_settled(law.rules[at], law, later))
}

// Giving this answer settles from `low` to `high` items.
pub spec fn settles(id: Id, answer: Answer, low: Int, high: Int, law: Law, job: Job) -> Bool {
  every later: Job {
    if job.becomes(later, id, answer) { low <= newly_settled(law, job, later) <= high }
  }
}

// No answer settles fewer or more, and some answer settles each of those numbers.
pub spec fn has_true_counts(open: OpenQuestion, law: Law, job: Job) -> Bool {
  Question { id, kind, .. } = open.question
  open.waiting == waiting_for(id, law, job).size
    and (every answer: Answer {
      if is_of_kind(answer, kind) { settles(id, answer, open.fewest, open.most, law, job) }
    })
    and (any answer: Answer {
      is_of_kind(answer, kind) and settles(id, answer, open.fewest, open.fewest, law, job)
    })
    and any answer: Answer {
      is_of_kind(answer, kind) and settles(id, answer, open.most, open.most, law, job)
    }
}

// ## Working them out

// The best question comes first. Ties keep the order in which the questions were published.
pub fn rank_questions(law: Law, job: Job) -> List<OpenQuestion> {
  claim every at in 1..result.size { result[at - 1].most >= result[at].most }
  claim every at in 1..result.size {
    (above, below) = (result[at - 1], result[at])
    if above.most == below.most {
      above.fewest > below.fewest or above.fewest == below.fewest and above.waiting >= below.waiting
    }
  }

  claim every open in result { has_true_counts(open, law, job) }

  // It asks just the questions that some item waits for.
  claim every open in result {
    open.waiting > 0 and law.questions.get(open.question.id) == open.question
  }

  claim every id, question in law.questions {
    waiting_for(id, law, job).size == 0 or any open in result { open.question == question }
  }

  claim result.all_distinct(open => open.question.id)

  // No answer to any open question settles more than the first could.
  claim every id, question in law.questions {
    every answer: Answer {
      if not job.facts.answers.has(id) and is_of_kind(answer, question.kind) {
        settles(id, answer, 0, result.first()?.most else 0, law, job)
      }
    }
  }

  criteria = criteria_by_question(law)
  waiting = waiting_items(law, job)
  var ranked = List<OpenQuestion>()
  for id, question in law.questions {
    invariant every open in ranked { has_true_counts(open, law, job) }
    invariant every open in ranked {
      open.waiting > 0
        and law.questions.get(open.question.id) == open.question
        and not _rest.has(open.question.id)
    }

    invariant ranked.all_distinct(open => open.question.id)
    invariant every other, published in law.questions {
      _rest.has(other)
        or waiting_for(other, law, job).size == 0
        or any open in ranked { open.question == published }
    }

    positions = waiting.get(id) else continue
    ranked.push(try_answers(question, criteria[id], positions, law, job))
  }

  ranked.sort_by(open => (-open.most, -open.fewest, -open.waiting))
  prove every open in ranked { open.most <= ranked[0].most }
  prove every id, question in law.questions {
    every answer: Answer {
      if not job.facts.answers.has(id) and is_of_kind(answer, question.kind) {
        settles(id, answer, 0, ranked.first()?.most else 0, law, job)
      }
    }
  } by {
    if waiting_for(id, law, job).size == 0 { unasked_questions_settle_nothing(id, law, job) }
  }

  ranked
}

fn try_answers(
  question: Question,
  criteria: [Criterion],
  positions: [Size],
  law: Law,
  job: Job,
) -> OpenQuestion {
  proved require positions.size > 0 and positions == waiting_for(question.id, law, job)
  proved require has_all_criteria(criteria, question.id, law)
  claim result.question == question and has_true_counts(result, law, job)

  samples = question.kind.sample_answers(criteria, job.facts.start)
  counts = samples.map(answer => settled_by(question.id, answer, criteria, positions, law, job))
  (some(fewest), some(most)) =
    (counts.min(), counts.max()) else panic("every question has a possible answer")
  prove every at, sample in samples {
    settles_like(question.id, sample, counts[at], criteria, law, job)
  }

  prove every at, sample in samples {
    settles(question.id, sample, counts[at], counts[at], law, job)
  }

  prove every answer: Answer {
    if is_of_kind(answer, question.kind) { settles(question.id, answer, fewest, most, law, job) }
  }

  OpenQuestion { question, waiting: positions.size, fewest, most }
}

// How many of the items at these positions the answer settles.
fn settled_by(
  id: Id,
  answer: Answer,
  criteria: [Criterion],
  positions: [Size],
  law: Law,
  job: Job,
) -> Size {
  proved require positions.size > 0 and positions == waiting_for(id, law, job)
  proved require has_all_criteria(criteria, id, law)
  claim settles_like(id, answer, result, criteria, law, job)

  answered = job.with_answer(id, answer)
  items = assemble(law, answered)
  prove every at, item in items {
    item.needs_nothing() == is_settled(law.rules[at], law, answered)
  } by {
    only_unsettled_items_ask(law.rules[at], law, answered)
  }

  count = positions.count(at => items[at].open_questions().is_empty())
  prove count == positions.count(at => items[at].needs_nothing())
  prove count == waiting_for(id, law, job).count(at => is_settled(law.rules[at], law, answered))
  proof nothing_is_asked_twice(law.rules[positions[0]], id, law, job)
  proof only_waiting_items_settle(id, answer, law, job, answered)
  proof like_answers_have_one_count(id, answer, criteria, law, job, answered)
  count
}

// For each open question, where the items that wait for it are in the checklist.
pub fn waiting_items(law: Law, job: Job) -> Map<Id, List<Size>> {
  claim every id: Id {
    if result.get(id) is some(found) {
      found.size > 0 and found == waiting_for(id, law, job)
    } else {
      waiting_for(id, law, job).size == 0
    }
  }

  var waiting = Map<Id, List<Size>>()
  for at, item in assemble(law, job) {
    invariant every id: Id { lists(waiting, id, at, law, job) }

    open = item.open_questions()
    for id in open {
      invariant every other: Id {
        lists(
          waiting,
          other,
          if open.has(other) and not _rest.has(other) { at + 1 } else { at },
          law,
          job,
        )
      }

      waiting.get_or_insert(id, []).push(at)
    }
  }

  waiting
}

// The map has the positions before `end` of the items that wait for this question, if there are
// any.
spec fn lists(waiting: Map<Id, List<Size>>, id: Id, end: Int, law: Law, job: Job) -> Bool {
  positions = range_list(0, end)
    .filter(at => law.rules.get(at) is some(rule) and waits_for(rule, id, law, job))
  if waiting.get(id) is some(found) {
    found.size > 0 and found == positions
  } else {
    positions.size == 0
  }
}

// All that any rule or definition requires of this question's answer is among these.
spec fn has_all_criteria(criteria: [Criterion], id: Id, law: Law) -> Bool {
  every criterion: Criterion {
    if (any definition in law.definitions { uses_criterion(definition.means, id, criterion) })
        or any rule in law.rules { uses_criterion(rule.when, id, criterion) } {
      criteria.has(criterion)
    }
  }
}

spec fn has_criterion(criteria: Map<Id, List<Criterion>>, id: Id, criterion: Criterion) -> Bool {
  criteria.get(id) is some(found) and found.has(criterion)
}

fn criteria_by_question(law: Law) -> Map<Id, List<Criterion>> {
  claim every id, found in result { has_all_criteria(found, id, law) }

  var criteria = Map.of(law.questions.keys(), id => (id, List<Criterion>()))
  for definition in law.definitions { add_criteria(edit criteria, definition.means) }
  for rule in law.rules { add_criteria(edit criteria, rule.when) }
  criteria
}

fn add_criteria(edit criteria: Map<Id, List<Criterion>>, condition: Condition) {
  claim every id: Id {
    every criterion: Criterion {
      if has_criterion(old criteria, id, criterion) or uses_criterion(condition, id, criterion) {
        has_criterion(criteria, id, criterion)
      }
    }
  }

  match condition {
    :all(parts) | :any(parts) => for at, part in parts {
      invariant every id: Id {
        every criterion: Criterion {
          if has_criterion(old criteria, id, criterion)
              or any earlier in parts[..at] { uses_criterion(earlier, id, criterion) } {
            has_criterion(criteria, id, criterion)
          }
        }
      }

      add_criteria(edit criteria, part)
    }
    :negation(inner) => add_criteria(edit criteria, inner)
    :term(_) => {}
    :answer(id, criterion) => criteria[id].push(criterion)
  }
}
