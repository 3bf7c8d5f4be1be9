// What answering a question can and can't do to the checklist. Only claims use this module.
part proofs/answering

import time { Date }
import ./conditions {
  Condition, Definition, Facts, part_count, reasons_are_real, rests_on, truth_of,
  unknown_has_a_reason, uses_criterion,
}
import ./duties { condition_waits_for, duty_waits_for, has_replacer, truth_of_duty }
import ./ids { Id }
import ./job { Job }
import ./law { Law, Step, is_step_among }
import ./questions { Answer, Criterion, meets }
import ./records { Event, Rule }
import ./schedule {
  Day, day_of, day_of_replacement, day_waits_for, deadline_of, finish_of, finish_waits_for,
  first_finish, is_before, is_no_later, later_deadline_of, may_count_before, may_finish_before,
}

// It's left off or done, or it applies and its date needs no more answers.
pub spec fn is_settled(rule: Rule, law: Law, job: Job) -> Bool {
  job.done.has(rule.id) or match truth_of_duty(rule, law, job.facts) {
    :no => true
    :unknown => false
    :yes => deadline_of(rule, law, job) is not :pending
  }
}

pub spec fn waits_for(rule: Rule, question: Id, law: Law, job: Job) -> Bool {
  not job.done.has(rule.id)
    and truth_of_duty(rule, law, job.facts) != :no
    and (duty_waits_for(rule, question, law, job.facts)
      or day_waits_for(rule.due.from, question, law, job, law.steps))
}

// `later` is the same job, perhaps with more answers.
pub spec fn extends(later: Job, job: Job) -> Bool {
  later.facts.start == job.facts.start
    and later.done == job.done
    and every id, answer in job.facts.answers { later.facts.answers.get(id) == answer }
}

// The employer is never kept waiting with nothing to answer, or asked about an item that's settled.
pub proof fn only_unsettled_items_ask(rule: Rule, law: Law, job: Job) {
  claim is_settled(rule, law, job) == every question: Id { not waits_for(rule, question, law, job) }

  pending_days_ask(rule.due.from, law, job, law.steps)
  unknown_has_a_reason(rule.when, job.facts, law.definitions)
}

// The employer is never asked for an answer that's been given.
pub proof fn nothing_is_asked_twice(rule: Rule, question: Id, law: Law, job: Job) {
  claim not (job.facts.answers.has(question) and waits_for(rule, question, law, job))

  reasons_are_real(rule.when, question, job.facts, law.definitions)
  if not job.facts.answers.has(question) { return }

  days_ask_once(rule.due.from, question, law, job, law.steps)
}

// No later answer takes back what the checklist has said of a duty, or moves a date.
pub proof fn answers_overturn_nothing(rule: Rule, law: Law, job: Job, later: Job) {
  require extends(later, job)

  spec truth = truth_of_duty(rule, law, job.facts)
  spec deadline = deadline_of(rule, law, job)
  claim truth == :unknown or truth_of_duty(rule, law, later.facts) == truth
  claim deadline is :pending or deadline_of(rule, law, later) == deadline

  truths_stay(law, job, later)
  truth_stays(rule.when, law.definitions, job, later)
  day_stays(rule.due.from, law, job, later, law.steps)
}

// Nor does one move the deadline of a change that stays on the same day.
pub proof fn answers_move_no_later_date(rule: Rule, law: Law, job: Job, later: Job) {
  require extends(later, job)

  spec deadline = later_deadline_of(rule, law, job)
  claim deadline is :pending or later_deadline_of(rule, law, later) == deadline

  day_stays(rule.due.from, law, job, later, law.steps)
  if rule.due.from is :step(id) { answers_lose_no_finish(id, law, job, later, law.steps) }
}

// An item asks for all that could settle it: no other answers do.
pub proof fn other_answers_settle_nothing(rule: Rule, law: Law, job: Job, later: Job) {
  require extends(later, job), not is_settled(rule, law, job)
  require every question, _ in later.facts.answers { not waits_for(rule, question, law, job) }
  claim not is_settled(rule, law, later)

  truths_stay(law, job, later)
  truth_stays(rule.when, law.definitions, job, later)
  day_stays(rule.due.from, law, job, later, law.steps)
}

// The condition can't tell these two jobs apart, leaving aside the terms that it uses.
pub spec fn sees_no_difference(condition: Condition, first: Job, second: Job) -> Bool {
  every id: Id {
    every criterion: Criterion {
      if uses_criterion(condition, id, criterion)
          and first.facts.answers.get(id) is some(one)
          and second.facts.answers.get(id) is some(other) {
        meets(one, criterion, first.facts.start) == meets(other, criterion, second.facts.start)
      }
    }
  }
}

// They've answered the same questions, in ways that no rule or definition can tell apart.
pub spec fn look_the_same(first: Job, second: Job, law: Law) -> Bool {
  first.done == second.done
    and (every id: Id { first.facts.answers.has(id) == second.facts.answers.has(id) })
    and (every definition in law.definitions {
      sees_no_difference(definition.means, first, second)
    })
    and every rule in law.rules { sees_no_difference(rule.when, first, second) }
}

// This is why the ranking can try just one answer from each group.
pub proof fn like_answers_settle_the_same(law: Law, first: Job, second: Job) {
  require look_the_same(first, second, law)
  claim every rule in law.rules {
    is_settled(rule, law, first) == is_settled(rule, law, second)
  } by {
    prove have_same_truths(law, first, second) by { same_truths(law, first, second) }
    same_pending(rule.due.from, law, first, second, law.steps)
  }
}

// This is why `find_changes` can skip a day with the same records and ages as the one before.
pub proof fn like_jobs_have_the_same_duties(law: Law, first: Job, second: Job) {
  require look_the_same(first, second, law)
  claim every rule in law.rules {
    truth_of_duty(rule, law, first.facts) == truth_of_duty(rule, law, second.facts)
  }

  same_truths(law, first, second)
}
