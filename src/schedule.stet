// What a deadline means. Only claims use these definitions.
part proofs/schedule

import time { Date }
import ./conditions { Facts, truth_of }
import ./deadlines { Obstacle }
import ./duties { condition_waits_for, has_replacer, truth_of_duty }
import ./ids { Id }
import ./job { Job }
import ./law { Law, Step, is_step_among }
import ./records { Event, Rule }

// A day is `undefined` if its event is missing or isn't a date. The code never gives that.
pub spec type Day = on(date: Date, assuming: Id?) | pending | undated(Obstacle) | undefined

pub spec fn deadline_of(rule: Rule, law: Law, job: Job) -> Day {
  counted_from(day_of(rule.due.from, law, job, law.steps), rule, law)
}

// Adds the rule's days to its event's. Business days are those of the rulebook that has the rule.
pub spec fn counted_from(event: Day, rule: Rule, law: Law) -> Day {
  :on(from, assuming) = event else return event
  match rule.due.plus {
    :days(count) => {
      day = time.epoch_day(from) + count
      date = time.date_of_epoch_day(day)
      if time.epoch_day(date) == day { :on(date, assuming) } else { :undated(:out_of_range) }
    }
    :business_days(count) => {
      publisher = law.books.first_where(book => book.rules.has(rule)) else return :undefined
      day = publisher.calendar.add_business_days(from.day_number(), count)
        else return :undated(:outside_calendar(rule.id))
      :on(time.date_of_epoch_day(day), assuming)
    }
  }
}

// A step's day may depend only on those before it in `steps`.
pub spec fn day_of(event: Event, law: Law, job: Job, steps: [Step]) -> Day {
  decreases (steps.size, 0)

  match event {
    :start => :on(job.facts.start, none)
    :answer(id) => {
      answer = job.facts.answers.get(id) else return :pending
      if answer is :date(date) { :on(date, none) } else { :undefined }
    }
    :step(id) => {
      step = steps.last() else return :undefined
      earlier = steps[..steps.size - 1]
      if step.id != id { return day_of(event, law, job, earlier) }
      if job.done.get(id) is some(date) { return :on(date, none) }
      replacers = law.rules.filter(other => other.replaces.has(id))
      if day_of_replacement(replacers, law, job, earlier) is some(day) { return day }
      rule = step.rule else return :undated(:step_not_required(id))
      projected(rule, day_of(rule.due.from, law, job, earlier), law, job.facts)
    }
  }
}

// The day of a step that's neither done nor replaced, given the day of its event.
pub spec fn projected(rule: Rule, event: Day, law: Law, facts: Facts) -> Day {
  match truth_of(rule.when, facts, law.definitions) {
    :no => :undated(:step_not_required(rule.id))
    :unknown => :pending
    :yes => {
      deadline = counted_from(event, rule, law)
      if deadline is :on(date, _) { :on(date, rule.id) } else { deadline }
    }
  }
}

// The earliest day of these rules whose conditions are met, or none if they're all ruled out.
pub spec fn day_of_replacement(replacers: [Rule], law: Law, job: Job, steps: [Step]) -> Day? {
  decreases (steps.size, replacers.size)

  last = replacers.last() else return none
  others = day_of_replacement(replacers[..replacers.size - 1], law, job, steps)
  match truth_of(last.when, job.facts, law.definitions) {
    :no => others
    :unknown => Day.pending
    :yes => earlier_of(others, day_of(:step(last.id), law, job, steps))
  }
}

// It isn't known until both are, and has no date if either has none. A tie goes to a day that
// supposes no unfinished step, since nothing can then move it, and otherwise to the first.
pub spec fn earlier_of(first: Day?, second: Day) -> Day {
  day = first else return second
  if second is :pending { return :pending }
  :on(best, best_assuming) = day else return day
  :on(date, assuming) = second else return second
  if date == best {
    return if assuming is none and best_assuming is not none { second } else { day }
  }

  if time.epoch_day(date) < time.epoch_day(best) { second } else { day }
}

// The event's day is pending, and this question is a reason for that.
pub spec fn day_waits_for(event: Event, question: Id, law: Law, job: Job, steps: [Step]) -> Bool {
  decreases steps.size

  match event {
    :start => false
    :answer(id) => id == question and not job.facts.answers.has(id)
    :step(id) => {
      step = steps.last() else return false
      earlier = steps[..steps.size - 1]
      if step.id != id { return day_waits_for(event, question, law, job, earlier) }
      if job.done.has(id) { return false }
      if any other in law.rules {
        other.replaces.has(id)
          and if truth_of(other.when, job.facts, law.definitions) == :yes {
            day_waits_for(:step(other.id), question, law, job, earlier)
          } else {
            condition_waits_for(other, question, law, job.facts)
          }
      } {
        return true
      }

      if has_replacer(id, :yes, law, job.facts) { return false }
      rule = step.rule else return false
      if truth_of(rule.when, job.facts, law.definitions) == :yes {
        day_waits_for(rule.due.from, question, law, job, earlier)
      } else {
        condition_waits_for(rule, question, law, job.facts)
      }
    }
  }
}

// ## What must never happen

// The step is a duty that surely applies, and isn't done.
pub spec fn is_still_to_do(step: Id, law: Law, job: Job) -> Bool {
  not job.done.has(step) and any rule in law.rules {
    rule.id == step and truth_of_duty(rule, law, job.facts) == :yes
  }
}

// A date never hangs on a step that's done, replaced, ruled out or in doubt.
pub proof fn dates_hang_on_real_steps(rule: Rule, law: Law, job: Job) {
  claim if deadline_of(rule, law, job) is :on(_, some(step)) { is_still_to_do(step, law, job) }

  days_are_grounded(rule.due.from, law, job, law.steps)
}

// A date that counts from a step is never called firm while that step is neither done nor replaced.
pub proof fn firm_dates_follow_finished_steps(rule: Rule, law: Law, job: Job) {
  claim if rule.due.from is :step(id) and deadline_of(rule, law, job) is :on(_, none) {
    job.done.has(id) or has_replacer(id, :yes, law, job.facts)
  }

  days_are_grounded(rule.due.from, law, job, law.steps)
}

// Once a deadline counts from a finished step, recording another step as done on the same day or
// later never moves it.
pub proof fn later_steps_move_nothing(rule: Rule, law: Law, job: Job, later: Job, since: Date) {
  require rule.due.from is :step(_)
    and day_of(rule.due.from, law, job, law.steps) == :on(since, none)
  require adds_steps_since(later, job, since)
  claim deadline_of(rule, law, later) == deadline_of(rule, law, job)
}

// `later` is the same job, perhaps with more steps done, but none of those before this day.
spec fn adds_steps_since(later: Job, job: Job, since: Date) -> Bool {
  identical(later.facts, job.facts)
    and (every id, date in job.done { later.done.get(id) == date })
    and every id, date in later.done {
      job.done.has(id) or time.epoch_day(since) <= time.epoch_day(date)
    }
}
