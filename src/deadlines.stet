// When each duty is due. The claims hold it to the definitions in schedule.stet.
import time { Date }
import ./conditions { Knowledge, truth_of }
import ./duties { condition_waits_for, has_replacer }
import ./ids { Id }
import ./job { Job }
import ./law { Law, Step, is_step_among }
import ./records { Event, Rule }
import ./schedule {
  Day, counted_from, day_of, day_of_replacement, day_waits_for, deadline_of, earlier_of, projected,
}

pub type Due =
  // `assuming` is an unfinished step that this counts from, as if it's done on its last day.
  | on(date: Date, assuming: Id?)
  | awaits(questions: Set<Id>)
  | undated(Obstacle)

pub type Obstacle = step_not_required(Id) | outside_calendar(rule: Id) | out_of_range

pub spec fn Due.day(self) -> Day {
  match self {
    :on(date, assuming) => :on(date, assuming)
    :awaits(_) => :pending
    :undated(obstacle) => :undated(obstacle)
  }
}

pub spec fn Due.waits_for(self, question: Id) -> Bool {
  self is :awaits(questions) and questions.has(question)
}

pub spec fn is_deadline_of(due: Due, rule: Rule, law: Law, job: Job) -> Bool {
  due.day() == deadline_of(rule, law, job) and every question: Id {
    due.waits_for(question) == day_waits_for(rule.due.from, question, law, job, law.steps)
  }
}

spec fn is_day_of(due: Due, event: Event, law: Law, job: Job, steps: [Step]) -> Bool {
  due.day() == day_of(event, law, job, steps) and every question: Id {
    due.waits_for(question) == day_waits_for(event, question, law, job, steps)
  }
}

spec fn is_about(known: Knowledge, law: Law, job: Job) -> Bool {
  identical(known.facts, job.facts) and identical(known.definitions, law.definitions)
}

// The day of each step, as the deadlines that count from it see it.
pub type Timeline {
  pub readonly law: read Law,
  pub readonly job: read Job,
  pub readonly steps: ProofOnly<List<Step>>,
  days: Map<Id, Due>,
}
  claim every id, due in @days { is_day_of(due, :step(id), @law, @job, @steps) }

pub fn Timeline.new(law: Law, job: Job, known: Knowledge) -> Timeline {
  proved require is_about(known, law, job)
  claim identical(result.law, law)
    and identical(result.job, job)
    and identical(result.steps, law.steps)

  var timeline = Timeline { law, job, steps: proof_only([]), days: Map() }
  for step in law.steps { timeline.add(step, known) }

  timeline
}

fn Timeline.add(edit self, step: Step, known: Knowledge) {
  proved require is_about(known, @law, @job) and is_step_among(step, @law.rules)
  claim identical(@law, old @law)
    and identical(@job, old @job)
    and identical(@steps, old @steps + [step])

  @days[step.id] = @step_day(step, known)
  @steps = proof_only(@steps + [step])
}

// The rule's deadline, supposing that it applies.
pub fn Timeline.due(self, rule: Rule) -> Due {
  proved require @law.rules.has(rule)
  claim result.day() == counted_from(day_of(rule.due.from, @law, @job, @steps), rule, @law)
  claim every question: Id {
    result.waits_for(question) == day_waits_for(rule.due.from, question, @law, @job, @steps)
  }

  event: Due = match rule.due.from {
    :start => :on(@job.facts.start, none)
    :step(id) => @days[id]
    :answer(id) => match @job.facts.answers.get(id) {
      none => :awaits(Set.of([id]))
      some(:date(date)) => :on(date, none)
      some(_) => panic("a deadline's question is answered by a date")
    }
  }

  prove is_day_of(event, rule.due.from, @law, @job, @steps)
  :on(from, assuming) = event else return event

  match rule.due.plus {
    :days(count) => :on(from.plus_days(count) else return :undated(:out_of_range), assuming)
    :business_days(count) => {
      prove @law.books.first_where(book => book.rules.has(rule)) == @law.issuer(rule.id)
      day = @law.issuer(rule.id).calendar.add_business_days(from.day_number(), count)
        else return :undated(:outside_calendar(rule.id))
      :on(Date.from_day_number(day), assuming)
    }
  }
}

// This is the day that the step was done, or else the day of what replaces it, or else its
// deadline.
fn Timeline.step_day(self, step: Step, known: Knowledge) -> Due {
  proved require is_about(known, @law, @job) and is_step_among(step, @law.rules)
  claim result.day() == day_of(:step(step.id), @law, @job, @steps + [step])
  claim every question: Id {
    result.waits_for(question)
      == day_waits_for(:step(step.id), question, @law, @job, @steps + [step])
  }

  if @job.done.get(step.id) is some(day) { return :on(day, none) }

  replacers = @law.replacers_of(step.id)
  prove replacers == @law.rules.filter(other => other.replaces.has(step.id))
  prove (@steps + [step])[..@steps.size] == @steps
  var earliest: Due? = none, is_replaced = false
  for at, replacer in replacers {
    invariant earliest.map(due => due.day())
      == day_of_replacement(replacers[..at], @law, @job, @steps)
    invariant is_replaced
      == any other in replacers[..at] { truth_of(other.when, @job.facts, @law.definitions) == :yes }
    invariant if earliest is some(due) { is_replaced or due is :awaits(_) } else { not is_replaced }
    invariant every question: Id {
      (earliest is some(due) and due.waits_for(question)) == any other in replacers[..at] {
        if truth_of(other.when, @job.facts, @law.definitions) == :yes {
          day_waits_for(:step(other.id), question, @law, @job, @steps)
        } else {
          condition_waits_for(other, question, @law, @job.facts)
        }
      }
    }

    verdict = known.verdict(replacer.when)
    match verdict.truth {
      :yes => {
        earliest = earlier(earliest, @days[replacer.id])
        is_replaced = true
      }
      :unknown => earliest = earlier(earliest, :awaits(verdict.questions))
      :no => {}
    }
  }

  prove is_replaced == has_replacer(step.id, :yes, @law, @job.facts)
  if is_replaced and earliest is some(due) { return due }
  earlier(earliest, @own_day(step, known))
}

fn Timeline.own_day(self, step: Step, known: Knowledge) -> Due {
  proved require is_about(known, @law, @job) and is_step_among(step, @law.rules)
  claim result.day() == match step.rule {
    some(rule) => projected(rule, day_of(rule.due.from, @law, @job, @steps), @law, @job.facts)
    none => Day.undated(:step_not_required(step.id))
  }

  claim every question: Id {
    result.waits_for(question)
      == (step.rule is some(rule)
        and if truth_of(rule.when, @job.facts, @law.definitions) == :yes {
          day_waits_for(rule.due.from, question, @law, @job, @steps)
        } else {
          condition_waits_for(rule, question, @law, @job.facts)
        })
  }

  rule = step.rule else return :undated(:step_not_required(step.id))
  verdict = known.verdict(rule.when)
  match verdict.truth {
    :no => :undated(:step_not_required(step.id))
    :unknown => :awaits(verdict.questions)
    :yes => {
      due = @due(rule)
      if due is :on(date, _) { :on(date, step.id) } else { due }
    }
  }
}

// The earlier of two days isn't known until both are. In a tie, a finished step comes first.
fn earlier(take first: Due?, take second: Due) -> Due {
  claim result.day() == earlier_of(first.map(due => due.day()), second.day())
  claim every question: Id {
    result.waits_for(question)
      == (second.waits_for(question) or first is some(due) and due.waits_for(question))
  }

  var best = first else return second
  if second is :awaits(more) {
    if edit best is :awaits(questions) { questions.add_all(more) } else { return second }
  }

  :on(best_date, best_assuming) = best else return best
  :on(date, assuming) = second else return second
  if (date, assuming is not none) < (best_date, best_assuming is not none) { second } else { best }
}
