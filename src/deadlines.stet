// When each duty is due.
import time { Date }
import ./conditions { Knowledge, questions_behind }
import ./ids { Id }
import ./job { Job }
import ./law { Law, Step }
import ./records { Rule }

pub type Due =
  // `assuming` is an unfinished step that this counts from, as if it's done on its last day.
  | on(date: Date, assuming: Id?)
  | awaits(questions: Set<Id>)
  | undated(Obstacle)

pub type Obstacle = step_not_required(Id) | outside_calendar(rule: Id) | out_of_range

// The day of each step, as the deadlines that count from it see it.
pub type Timeline { law: read Law, job: read Job, days: Map<Id, Due> }

pub fn Timeline.new(law: Law, job: Job, known: Knowledge) -> Timeline {
  var timeline = Timeline { law, job, days: Map() }
  for step in law.steps { timeline.days[step.id] = timeline.day_of(step, known) }
  timeline
}

// The rule's deadline, supposing that it applies.
pub fn Timeline.due(self, rule: Rule) -> Due {
  event: Due = match rule.due.from {
    :start => :on(@job.facts.start, none)
    :step(id) => @days[id]
    :answer(id) => match @job.facts.answers.get(id) {
      none => :awaits(Set.of([id]))
      some(:date(date)) => :on(date, none)
      some(_) => panic("a deadline's question is answered by a date")
    }
  }

  :on(from, assuming) = event else return event

  match rule.due.plus {
    :days(count) => :on(from.plus_days(count) else return :undated(:out_of_range), assuming)
    :business_days(count) => {
      day = @law.issuer(rule.id).calendar.add_business_days(from.day_number(), count)
        else return :undated(:outside_calendar(rule.id))
      :on(Date.from_day_number(day), assuming)
    }
  }
}

// This is the day that the step was done, or else the day of what replaces it, or else its
// deadline.
fn Timeline.day_of(self, step: Step, known: Knowledge) -> Due {
  if @job.done.get(step.id) is some(day) { return :on(day, none) }

  var candidates = List<Due>(), is_replaced = false
  for replacer in @law.replacers_of(step.id) {
    verdict = known.verdict(replacer.when)
    match verdict.truth {
      :yes => {
        candidates.push(@days[replacer.id])
        is_replaced = true
      }
      :unknown => candidates.push(:awaits(verdict.questions))
      :no => {}
    }
  }

  if not is_replaced { candidates.push(@own_day(step, known)) }
  earliest(candidates)
}

fn Timeline.own_day(self, step: Step, known: Knowledge) -> Due {
  rule = step.rule else return :undated(:step_not_required(step.id))
  verdict = known.verdict(rule.when)
  match verdict.truth {
    :no => :undated(:step_not_required(step.id))
    :unknown => :awaits(verdict.questions)
    :yes => {
      due = @due(rule)
      if due is :on(date, _) { :on(date, step.id) } else { due }
    }
  }
}

// The earliest of several days isn't known until all of them are.
fn earliest(days: [Due]) -> Due {
  var open = Set<Id>()
  for day in days {
    if day is :awaits(questions) { open.add_all(questions) }
  }

  if not open.is_empty() { return :awaits(open) }

  var first = days[0]
  for day in days {
    :on(date, _) = day else return day
    if first is :on(best, _) and date < best { first = day }
  }

  first
}
