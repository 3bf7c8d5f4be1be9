// Why trying the sample answers on the waiting items gives the true counts.
part of ranking

// This answer settles that many items, and so does each that the criteria can't tell from it.
spec fn settles_like(
  id: Id,
  sample: Answer,
  count: Int,
  criteria: [Criterion],
  law: Law,
  job: Job,
) -> Bool {
  every answer: Answer {
    if are_alike(sample, answer, criteria, job.facts.start) {
      settles(id, answer, count, count, law, job)
    }
  }
}

proof fn only_waiting_items_settle(id: Id, answer: Answer, law: Law, job: Job, later: Job) {
  require not job.facts.answers.has(id), job.becomes(later, id, answer)
  claim newly_settled(law, job, later)
    == waiting_for(id, law, job).count(at => is_settled(law.rules[at], law, later))

  prove every rule in law.rules {
    (not is_settled(rule, law, job) and is_settled(rule, law, later))
      == (waits_for(rule, id, law, job) and is_settled(rule, law, later))
  } by {
    only_unsettled_items_ask(rule, law, job)
    if not is_settled(rule, law, job) and not waits_for(rule, id, law, job) {
      prove every question, _ in later.facts.answers {
        not waits_for(rule, question, law, job)
      } by {
        nothing_is_asked_twice(rule, question, law, job)
      }

      other_answers_settle_nothing(rule, law, job, later)
    }
  }
}

proof fn unasked_questions_settle_nothing(id: Id, law: Law, job: Job) {
  require waiting_for(id, law, job).size == 0
  claim job.facts.answers.has(id) or every answer: Answer { settles(id, answer, 0, 0, law, job) }

  prove every answer: Answer {
    every later: Job {
      if not job.facts.answers.has(id) and job.becomes(later, id, answer) {
        newly_settled(law, job, later) == 0
      }
    }
  } by {
    only_waiting_items_settle(id, answer, law, job, later)
  }
}

proof fn like_answers_have_one_count(
  id: Id,
  sample: Answer,
  criteria: [Criterion],
  law: Law,
  job: Job,
  sampled: Job,
) {
  require has_all_criteria(criteria, id, law), job.becomes(sampled, id, sample)
  claim settles_like(id, sample, newly_settled(law, job, sampled), criteria, law, job)

  prove every answer: Answer {
    every later: Job {
      if are_alike(sample, answer, criteria, job.facts.start) and job.becomes(later, id, answer) {
        newly_settled(law, job, later) == newly_settled(law, job, sampled)
      }
    }
  } by {
    prove look_the_same(sampled, later, law)
    like_answers_settle_the_same(law, sampled, later)
  }
}
