// When a change is due. That's a duty or a new version that begins after the start date.
part of deadlines

pub type LaterDue =
  | on(date: Date, Basis)
  // It came out before the change, so it's due on the change's own day.
  | postponed(to: Date)
  | undated(Obstacle, Basis)
  // Its event's day depends on these answers.
  | awaits(questions: Set<Id>)
  // The step isn't surely finished. The questions, if any, decide whether something done counts.
  | after_unfinished(step: Id, questions: Set<Id>)

// What the rule's days are counted from, which is the later of these two.
pub type Basis = event | change

pub spec fn LaterDue.day(self) -> Day {
  match self {
    :on(date, _) | :postponed(date) => :on(date, none)
    :undated(obstacle, _) => :undated(obstacle)
    :awaits(_) | :after_unfinished(_, _) => :pending
  }
}

pub spec fn LaterDue.waits_for(self, question: Id) -> Bool {
  self is :awaits(questions) | :after_unfinished(_, questions) and questions.has(question)
}

pub fn LaterDue.date(self) -> Date? {
  if self is :on(date, _) | :postponed(date) { date } else { none }
}

// The rule's deadline, if its duty or this version of it begins on the day that the timeline's job
// starts. Unlike `due`, it never supposes that a step will be done.
pub fn Timeline.later_due(self, rule: Rule) -> LaterDue {
  proved require @law.rules.has(rule) and identical(@steps, @law.steps)
  claim result.day() == later_deadline_of(rule, @law, @job)

  if rule.due.from is :step(id) and @finishes[id].sure is none {
    return :after_unfinished(id, @finishes[id].questions())
  }

  change_day = @job.facts.start
  (from, basis) = @later_origin(rule.due.from)
  match @count_from(from, rule) {
    :on(date, _) => if date < change_day { :postponed(change_day) } else { :on(date, basis) }
    :undated(obstacle) => :undated(obstacle, basis)
    :awaits(questions) => :awaits(questions)
  }
}

// The day that a change's deadline counts from, and which day that is.
fn Timeline.later_origin(self, event: Event) -> (Due, Basis) {
  change_day = @job.facts.start
  day = @event_day(event)
  is_past = match (event, day) {
    (:start, _) => true
    (_, :on(date, _)) => date < change_day
    // Answers can only make a finish earlier, so they don't matter once it's surely this early.
    (:step(id), :awaits(_)) => @finishes[id].sure is some(sure) and sure <= change_day
    else => false
  }

  if is_past { (:on(change_day, none), :change) } else { (day, :event) }
}
