// When each duty is due. The claims hold it to the definitions in schedule.stet.
part deadlines_later

import time { Date }
import ./conditions { Knowledge, truth_of }
import ./duties { condition_waits_for, has_replacer }
import ./finishes { Finish }
import ./ids { Id }
import ./job { Job }
import ./law { Law, Step, is_step_among }
import ./records { Event, Rule }
import ./schedule {
  Day, counted_from, counting_waits_for, day_of, day_of_replacement, day_waits_for, deadline_of,
  earlier_of, finish_of, finish_waits_for, first_finish, is_before, later_deadline_of,
  may_count_before, may_finish_before, projected,
}

pub type Due =
  // `assuming` is an unfinished step that this counts from, as if it's done on its last day.
  | on(date: Date, assuming: Id?)
  | awaits(questions: Set<Id>)
  | undated(Obstacle)

pub type Obstacle = step_not_required(Id) | outside_calendar(rule: Id) | out_of_range

pub spec fn Due.day(self) -> Day {
  match self {
    :on(date, assuming) => :on(date, assuming)
    :awaits(_) => :pending
    :undated(obstacle) => :undated(obstacle)
  }
}

pub spec fn Due.waits_for(self, question: Id) -> Bool {
  self is :awaits(questions) and questions.has(question)
}

pub spec fn is_deadline_of(due: Due, rule: Rule, law: Law, job: Job) -> Bool {
  due.day() == deadline_of(rule, law, job) and every question: Id {
    due.waits_for(question) == day_waits_for(rule.due.from, question, law, job, law.steps)
  }
}

spec fn is_day_of(due: Due, event: Event, law: Law, job: Job, steps: [Step]) -> Bool {
  due.day() == day_of(event, law, job, steps) and every question: Id {
    due.waits_for(question) == day_waits_for(event, question, law, job, steps)
  }
}

spec fn is_finish_of(finish: Finish, id: Id, law: Law, job: Job, steps: [Step]) -> Bool {
  finish.sure == finish_of(id, law, job, steps)
    and (every limit: Date {
      is_before(finish.possible, limit) == may_finish_before(id, limit, law, job, steps)
    })
    and every limit: Date {
      every question: Id {
        finish.doubts_before(limit, question)
          == finish_waits_for(id, limit, question, law, job, steps)
      }
    }
}

pub spec fn is_about(known: Knowledge, law: Law, job: Job) -> Bool {
  identical(known.facts, job.facts) and identical(known.definitions, law.definitions)
}

// The day of each step, as the deadlines that count from it see it.
pub type Timeline {
  pub readonly law: read Law,
  pub readonly job: read Job,
  pub readonly steps: ProofOnly<List<Step>>,
  days: Map<Id, Due>,
  finishes: Map<Id, Finish>,
}
  claim every id, due in @days { is_day_of(due, :step(id), @law, @job, @steps) }
  claim every id, finish in @finishes { is_finish_of(finish, id, @law, @job, @steps) }

pub fn Timeline.new(law: Law, job: Job, known: Knowledge) -> Timeline {
  proved require is_about(known, law, job)
  claim identical(result.law, law)
    and identical(result.job, job)
    and identical(result.steps, law.steps)

  var timeline = Timeline { law, job, steps: proof_only([]), days: Map(), finishes: Map() }
  for step in law.steps { timeline.add(step, known) }

  timeline
}

fn Timeline.add(edit self, step: Step, known: Knowledge) {
  proved require is_about(known, @law, @job) and is_step_among(step, @law.rules)
  claim identical(@law, old @law)
    and identical(@job, old @job)
    and identical(@steps, old @steps + [step])

  finish = @finish(step, known)
  @days[step.id] = finished_day(finish) else @unfinished_day(step, known)
  @finishes[step.id] = finish
  @steps = proof_only(@steps + [step])
}

// The rule's deadline, supposing that it applies.
pub fn Timeline.due(self, rule: Rule) -> Due {
  proved require @law.rules.has(rule)
  claim result.day() == counted_from(day_of(rule.due.from, @law, @job, @steps), rule, @law)
  claim every question: Id {
    result.waits_for(question) == day_waits_for(rule.due.from, question, @law, @job, @steps)
  }

  @count_from(@event_day(rule.due.from), rule)
}

fn Timeline.event_day(self, event: Event) -> Due {
  claim is_day_of(result, event, @law, @job, @steps)

  match event {
    :start => :on(@job.facts.start, none)
    :step(id) => @days[id]
    :answer(id) => match @job.facts.answers.get(id) {
      none => :awaits(Set.of([id]))
      some(:date(date)) => :on(date, none)
      some(_) => panic("a deadline's question is answered by a date")
    }
  }
}

fn Timeline.count_from(self, take event: Due, rule: Rule) -> Due {
  proved require @law.rules.has(rule)
  claim result.day() == counted_from(event.day(), rule, @law)
  claim every question: Id { result.waits_for(question) == event.waits_for(question) }

  :on(from, assuming) = event else return event

  match rule.due.plus {
    :days(count) => :on(from.plus_days(count) else return :undated(:out_of_range), assuming)
    :business_days(count) => {
      day = @law.issuer(rule.id).calendar.add_business_days(from.day_number(), count)
        else return :undated(:outside_calendar(rule.id))
      :on(Date.from_day_number(day), assuming)
    }
  }
}

fn Timeline.finish(self, step: Step, known: Knowledge) -> Finish {
  proved require is_about(known, @law, @job)
  claim is_finish_of(result, step.id, @law, @job, @steps + [step])

  done = @job.done.get(step.id)
  replacers = @law.replacers_of(step.id)
  prove replacers == @law.rules.filter(other => other.replaces.has(step.id))
  prove (@steps + [step])[..@steps.size] == @steps
  var finish = Finish(done)
  for at, replacer in replacers {
    invariant finish.sure == first_finish(done, replacers[..at], @law, @job, @steps)
    invariant every limit: Date {
      is_before(finish.possible, limit)
        == (is_before(done, limit)
          or any other in replacers[..at] { may_count_before(other, limit, @law, @job, @steps) })
    }

    invariant every limit: Date {
      every question: Id {
        finish.doubts_before(limit, question) == any other in replacers[..at] {
          counting_waits_for(other, limit, question, @law, @job, @steps)
        }
      }
    }

    replacement = @finishes[replacer.id]
    prove is_finish_of(replacement, replacer.id, @law, @job, @steps)
    if replacement.possible is none { continue }
    prove every limit: Date {
      every question: Id {
        if replacement.doubts_before(limit, question) { is_before(replacement.possible, limit) }
      }
    }

    finish.include(replacement, known.verdict(replacer.when))
  }

  finish
}

// Returns none if the step isn't surely finished.
fn finished_day(finish: Finish) -> Due? {
  day = try finish.sure
  if finish.possible is some(first) and first < day { return :awaits(finish.questions_before(day)) }
  :on(day, none)
}

// This is the day of what replaces the step, or else its deadline.
fn Timeline.unfinished_day(self, step: Step, known: Knowledge) -> Due {
  proved require is_about(known, @law, @job) and is_step_among(step, @law.rules)
  proved require finish_of(step.id, @law, @job, @steps + [step]) is none
  claim result.day() == day_of(:step(step.id), @law, @job, @steps + [step])
  claim every question: Id {
    result.waits_for(question)
      == day_waits_for(:step(step.id), question, @law, @job, @steps + [step])
  }

  replacers = @law.replacers_of(step.id)
  prove replacers == @law.rules.filter(other => other.replaces.has(step.id))
  prove (@steps + [step])[..@steps.size] == @steps
  var earliest: Due? = none, is_replaced = false
  for at, replacer in replacers {
    invariant earliest.map(due => due.day())
      == day_of_replacement(replacers[..at], @law, @job, @steps)
    invariant is_replaced
      == any other in replacers[..at] { truth_of(other.when, @job.facts, @law.definitions) == :yes }
    invariant if earliest is some(due) { is_replaced or due is :awaits(_) } else { not is_replaced }
    invariant every question: Id {
      (earliest is some(due) and due.waits_for(question)) == any other in replacers[..at] {
        if truth_of(other.when, @job.facts, @law.definitions) == :yes {
          day_waits_for(:step(other.id), question, @law, @job, @steps)
        } else {
          condition_waits_for(other, question, @law, @job.facts)
        }
      }
    }

    verdict = known.verdict(replacer.when)
    match verdict.truth {
      :yes => {
        earliest = earlier(earliest, @days[replacer.id])
        is_replaced = true
      }
      :unknown => earliest = earlier(earliest, :awaits(verdict.questions))
      :no => {}
    }
  }

  prove is_replaced == has_replacer(step.id, :yes, @law, @job.facts)
  if is_replaced and earliest is some(due) { return due }
  earlier(earliest, @own_day(step, known))
}

fn Timeline.own_day(self, step: Step, known: Knowledge) -> Due {
  proved require is_about(known, @law, @job) and is_step_among(step, @law.rules)
  claim result.day() == match step.rule {
    some(rule) => projected(rule, day_of(rule.due.from, @law, @job, @steps), @law, @job.facts)
    none => Day.undated(:step_not_required(step.id))
  }

  claim every question: Id {
    result.waits_for(question)
      == (step.rule is some(rule)
        and if truth_of(rule.when, @job.facts, @law.definitions) == :yes {
          day_waits_for(rule.due.from, question, @law, @job, @steps)
        } else {
          condition_waits_for(rule, question, @law, @job.facts)
        })
  }

  rule = step.rule else return :undated(:step_not_required(step.id))
  verdict = known.verdict(rule.when)
  match verdict.truth {
    :no => :undated(:step_not_required(step.id))
    :unknown => :awaits(verdict.questions)
    :yes => {
      due = @due(rule)
      if due is :on(date, _) { :on(date, step.id) } else { due }
    }
  }
}

// The earlier of two days isn't known until both are.
fn earlier(take first: Due?, take second: Due) -> Due {
  claim result.day() == earlier_of(first.map(due => due.day()), second.day())
  claim every question: Id {
    result.waits_for(question)
      == (second.waits_for(question) or first is some(due) and due.waits_for(question))
  }

  var best = first else return second
  if second is :awaits(more) {
    if edit best is :awaits(questions) { questions.add_all(more) } else { return second }
  }

  :on(best_date, _) = best else return best
  :on(date, _) = second else return second
  if date < best_date { second } else { best }
}
