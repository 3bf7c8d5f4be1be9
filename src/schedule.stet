// What a deadline means. Only claims use these definitions.
part proofs/schedule

import time { Date }
import ./conditions { Facts, truth_of }
import ./deadlines { Obstacle }
import ./duties { condition_waits_for, has_replacer, truth_of_duty }
import ./ids { Id }
import ./job { Job }
import ./law { Law, Step, is_step_among }
import ./records { Event, Rule }

// A day is `undefined` if its event is missing or isn't a date. The code never gives that.
pub spec type Day = on(date: Date, assuming: Id?) | pending | undated(Obstacle) | undefined

pub spec fn deadline_of(rule: Rule, law: Law, job: Job) -> Day {
  counted_from(day_of(rule.due.from, law, job, law.steps), rule, law)
}

// The deadline of a duty or a new version that begins on the day that this job starts, after the
// real start date. If it comes out before that day, it's due on it.
pub spec fn later_deadline_of(rule: Rule, law: Law, job: Job) -> Day {
  begins = job.facts.start
  day = counted_from(later_day_of(rule.due.from, law, job), rule, law)
  if day is :on(date, _) and is_before(date, begins) { :on(begins, none) } else { day }
}

// The event's day, or the day that the duty or the version begins if that's later. A step has no
// day until it's surely finished.
pub spec fn later_day_of(event: Event, law: Law, job: Job) -> Day {
  begins = job.facts.start
  if event is :step(id) {
    finish = finish_of(id, law, job, law.steps) else return :pending
    if is_no_later(finish, begins) { return :on(begins, none) }
  }

  day = day_of(event, law, job, law.steps)
  if day is :on(date, _) and is_before(date, begins) { :on(begins, none) } else { day }
}

// Adds the rule's days to its event's. Business days are those of the rulebook that has the rule.
pub spec fn counted_from(event: Day, rule: Rule, law: Law) -> Day {
  :on(from, assuming) = event else return event
  match rule.due.plus {
    :days(count) => {
      day = time.epoch_day(from) + count
      date = time.date_of_epoch_day(day)
      if time.epoch_day(date) == day { :on(date, assuming) } else { :undated(:out_of_range) }
    }
    :business_days(count) => {
      publisher = law.books.first_where(book => book.rules.has(rule)) else return :undefined
      day = publisher.calendar.add_business_days(from.day_number(), count)
        else return :undated(:outside_calendar(rule.id))
      :on(time.date_of_epoch_day(day), assuming)
    }
  }
}

// A step's day may depend only on those before it in `steps`.
pub spec fn day_of(event: Event, law: Law, job: Job, steps: [Step]) -> Day {
  decreases (steps.size, 0)

  match event {
    :start => :on(job.facts.start, none)
    :answer(id) => {
      answer = job.facts.answers.get(id) else return :pending
      if answer is :date(date) { :on(date, none) } else { :undefined }
    }
    :step(id) => {
      if finish_of(id, law, job, steps) is some(date) {
        return if may_finish_before(id, date, law, job, steps) { :pending } else { :on(date, none) }
      }

      step = steps.last() else return :undefined
      earlier = steps[..steps.size - 1]
      if step.id != id { return day_of(event, law, job, earlier) }
      replacers = law.rules.filter(other => other.replaces.has(id))
      if day_of_replacement(replacers, law, job, earlier) is some(day) { return day }
      rule = step.rule else return :undated(:step_not_required(id))
      projected(rule, day_of(rule.due.from, law, job, earlier), law, job.facts)
    }
  }
}

// The earliest day on which the step was done, or a replacement whose condition is met was
// finished.
pub spec fn finish_of(id: Id, law: Law, job: Job, steps: [Step]) -> Date? {
  decreases (steps.size, 0)

  step = steps.last() else return none
  earlier = steps[..steps.size - 1]
  if step.id != id { return finish_of(id, law, job, earlier) }
  first_finish(
    job.done.get(id),
    law.rules.filter(other => other.replaces.has(id)),
    law,
    job,
    earlier,
  )
}

// The earliest of `own` and the finishes of these rules whose conditions are met.
pub spec fn first_finish(
  own: Date?,
  replacers: [Rule],
  law: Law,
  job: Job,
  steps: [Step],
) -> Date? {
  decreases (steps.size, replacers.size)

  claim is_no_later(result, own) and every other in replacers {
    if truth_of(other.when, job.facts, law.definitions) == :yes {
      is_no_later(result, finish_of(other.id, law, job, steps))
    }
  }

  claim result == own or any other in replacers {
    truth_of(other.when, job.facts, law.definitions) == :yes
      and result == finish_of(other.id, law, job, steps)
  }

  last = replacers.last() else return own
  others = first_finish(own, replacers[..replacers.size - 1], law, job, steps)
  if truth_of(last.when, job.facts, law.definitions) != :yes { return others }
  sooner(others, finish_of(last.id, law, job, steps))
}

pub spec fn sooner(first: Date?, second: Date?) -> Date? {
  if second is some(date) and not is_before(first, date) { second } else { first }
}

pub spec fn is_before(day: Date?, limit: Date) -> Bool {
  day is some(date) and time.epoch_day(date) < time.epoch_day(limit)
}

// A day that's missing hasn't come, so it's later than any other.
pub spec fn is_no_later(day: Date?, other: Date?) -> Bool {
  if other is some(limit) {
    day is some(date) and time.epoch_day(date) <= time.epoch_day(limit)
  } else {
    true
  }
}

// Something was done before `limit` that counts for this step, or may count.
pub spec fn may_finish_before(id: Id, limit: Date, law: Law, job: Job, steps: [Step]) -> Bool {
  decreases (steps.size, 0)

  step = steps.last() else return false
  earlier = steps[..steps.size - 1]
  if step.id != id { return may_finish_before(id, limit, law, job, earlier) }
  is_before(job.done.get(id), limit) or any other in law.rules {
    other.replaces.has(id) and may_count_before(other, limit, law, job, earlier)
  }
}

pub spec fn may_count_before(
  replacer: Rule,
  limit: Date,
  law: Law,
  job: Job,
  steps: [Step],
) -> Bool {
  decreases (steps.size, 1)

  truth_of(replacer.when, job.facts, law.definitions) != :no
    and may_finish_before(replacer.id, limit, law, job, steps)
}

// Something was done before `limit`, and this question is one that decides whether it counts for
// this step.
pub spec fn finish_waits_for(
  id: Id,
  limit: Date,
  question: Id,
  law: Law,
  job: Job,
  steps: [Step],
) -> Bool {
  decreases (steps.size, 0)

  step = steps.last() else return false
  earlier = steps[..steps.size - 1]
  if step.id != id {
    return finish_waits_for(id, limit, question, law, job, earlier)
  }

  any other in law.rules {
    other.replaces.has(id) and counting_waits_for(other, limit, question, law, job, earlier)
  }
}

pub spec fn counting_waits_for(
  replacer: Rule,
  limit: Date,
  question: Id,
  law: Law,
  job: Job,
  steps: [Step],
) -> Bool {
  decreases (steps.size, 1)

  may_count_before(replacer, limit, law, job, steps)
    and (condition_waits_for(replacer, question, law, job.facts)
      or finish_waits_for(replacer.id, limit, question, law, job, steps))
}

// The day of a step that's neither finished nor replaced, given the day of its event.
pub spec fn projected(rule: Rule, event: Day, law: Law, facts: Facts) -> Day {
  match truth_of(rule.when, facts, law.definitions) {
    :no => :undated(:step_not_required(rule.id))
    :unknown => :pending
    :yes => {
      deadline = counted_from(event, rule, law)
      if deadline is :on(date, _) { :on(date, rule.id) } else { deadline }
    }
  }
}

// For a step that isn't finished, the earliest day of these rules whose conditions are met, or none
// if they're all ruled out.
pub spec fn day_of_replacement(replacers: [Rule], law: Law, job: Job, steps: [Step]) -> Day? {
  decreases (steps.size, replacers.size)

  claim (result is none)
    == every other in replacers { truth_of(other.when, job.facts, law.definitions) == :no }

  last = replacers.last() else return none
  others = day_of_replacement(replacers[..replacers.size - 1], law, job, steps)
  match truth_of(last.when, job.facts, law.definitions) {
    :no => others
    :unknown => Day.pending
    :yes => earlier_of(others, day_of(:step(last.id), law, job, steps))
  }
}

// It isn't known until both are, and has no date if either has none. A tie goes to the first.
pub spec fn earlier_of(first: Day?, second: Day) -> Day {
  day = first else return second
  if second is :pending { return :pending }
  :on(best, _) = day else return day
  :on(date, _) = second else return second
  if time.epoch_day(date) < time.epoch_day(best) { second } else { day }
}

// The event's day is pending, and this question is a reason for that.
pub spec fn day_waits_for(event: Event, question: Id, law: Law, job: Job, steps: [Step]) -> Bool {
  decreases steps.size

  match event {
    :start => false
    :answer(id) => id == question and not job.facts.answers.has(id)
    :step(id) => {
      if finish_of(id, law, job, steps) is some(date) {
        return finish_waits_for(id, date, question, law, job, steps)
      }

      step = steps.last() else return false
      earlier = steps[..steps.size - 1]
      if step.id != id { return day_waits_for(event, question, law, job, earlier) }
      if any other in law.rules {
        other.replaces.has(id)
          and if truth_of(other.when, job.facts, law.definitions) == :yes {
            day_waits_for(:step(other.id), question, law, job, earlier)
          } else {
            condition_waits_for(other, question, law, job.facts)
          }
      } {
        return true
      }

      if has_replacer(id, :yes, law, job.facts) { return false }
      rule = step.rule else return false
      if truth_of(rule.when, job.facts, law.definitions) == :yes {
        day_waits_for(rule.due.from, question, law, job, earlier)
      } else {
        condition_waits_for(rule, question, law, job.facts)
      }
    }
  }
}

// ## What must never happen

// The step is a duty that surely applies, and isn't done.
pub spec fn is_still_to_do(step: Id, law: Law, job: Job) -> Bool {
  not job.done.has(step) and any rule in law.rules {
    rule.id == step and truth_of_duty(rule, law, job.facts) == :yes
  }
}

// A date never hangs on a step that's done, replaced, ruled out or in doubt.
pub proof fn dates_hang_on_real_steps(rule: Rule, law: Law, job: Job) {
  claim if deadline_of(rule, law, job) is :on(_, some(step)) { is_still_to_do(step, law, job) }

  days_are_grounded(rule.due.from, law, job, law.steps)
}

// A date that counts from a step is never called firm while that step is neither done nor replaced.
pub proof fn firm_dates_follow_finished_steps(rule: Rule, law: Law, job: Job) {
  claim if rule.due.from is :step(id) and deadline_of(rule, law, job) is :on(_, none) {
    job.done.has(id) or has_replacer(id, :yes, law, job.facts)
  }

  days_are_grounded(rule.due.from, law, job, law.steps)
}

// Once a deadline counts from a finished step, recording another step as done on the same day or
// later never moves it.
pub proof fn later_steps_move_nothing(rule: Rule, law: Law, job: Job, later: Job, since: Date) {
  require rule.due.from is :step(_)
    and day_of(rule.due.from, law, job, law.steps) == :on(since, none)
  require adds_steps_since(later, job, since)
  claim deadline_of(rule, law, later) == deadline_of(rule, law, job)

  if rule.due.from is :step(id) {
    days_are_grounded(rule.due.from, law, job, law.steps)
    finishes_outlast_later_steps(id, since, law, job, later, law.steps)
  }
}

// `later` is the same job, perhaps with more steps done, but none of those before this day.
spec fn adds_steps_since(later: Job, job: Job, since: Date) -> Bool {
  identical(later.facts, job.facts)
    and (every id, date in job.done { later.done.get(id) == date })
    and every id, date in later.done {
      job.done.has(id) or time.epoch_day(since) <= time.epoch_day(date)
    }
}
