// How the duties change after the start date. Each day is judged as if the job began then.
import time { Date }
import ./conditions { Knowledge, Truth }
import ./deadlines { LaterDue, Timeline }
import ./duties { Status, status_of }
import ./flaws { Flaw }
import ./ids { Id }
import ./job { Job }
import ./law { Law, have_same_records }
import ./records { Rule, Rulebook }

// A duty that stands differently from the day before, when it stood as `was`. If no version is in
// force, `status` is none and `rule` is the last one that was. It has a `deadline` if it begins, or
// may begin, and isn't done.
pub data Change {
  day: Date,
  rule: Rule,
  was: Truth,
  status: Status?,
  done: Date?,
  deadline: LaterDue?,
}

table standing(status: Status?) -> Truth {
  some(:applies)                                    => :yes
  some(:awaits(_))                                  => :unknown
  some(:ruled_out(_)) or some(:replaced(_)) or none => :no
}

pub table Turn | label: Str {
  begins       | "BEGINS"
  may_begin    | "MAY BEGIN"
  may_end      | "MAY END"
  ends         | "ENDS"
}

// The two have to differ.
table turn(was: Truth, now: Truth) -> Turn {
  _    | :yes     => :begins
  :yes | :unknown => :may_end
  _    | :unknown => :may_begin
  _    | :no      => :ends
}

pub fn Change.turn(self) -> Turn { turn(@was, standing(@status)) }

// The open questions that the duty's standing or its deadline waits for.
pub fn Change.open_questions(self) -> Set<Id> {
  var open = Set<Id>()
  if @done is not none { return open }
  if @status is some(:awaits(questions)) { open.add_all(questions) }
  if @deadline is some(deadline) and deadline.due is :awaits(questions) { open.add_all(questions) }
  open
}

pub data FlawedDay { day: Date, flaw: Flaw }

// The law of one day, and how each duty in force stands under it. `job` starts on that day.
type Snapshot { law: Law, job: Job, known: Knowledge, statuses: Map<Id, Status> }

fn Snapshot.new(day: Date, books: [Rulebook], job: Job) -> Snapshot {
  proved require books.all_distinct(book => book.authority)

  law = Law.on(day, books) catch flaw { fail FlawedDay { day, flaw } }
  moved = job.starting(day)
  known = Knowledge(moved.facts, law.definitions)
  statuses = Map.of(law.rules, rule => (rule.id, status_of(rule, law, known)))
  Snapshot { law, job: moved, known, statuses }
}

// The changes after the start date, in order of day and then of id.
pub fn look_ahead(books: [Rulebook], job: Job, through: Date) -> List<Change> {
  proved require books.all_distinct(book => book.authority)

  var latest = Snapshot(job.facts.start, books, job), changes = List<Change>()
  for day in job.facts.start.through(through) {
    if latest.lasts_until(day) { continue }
    next = Snapshot(day, books, job)
    changes += next.changes_since(latest)
    latest = next
  }

  changes
}

// On most days no record begins or ends and nobody has a birthday, so there's nothing to judge.
fn Snapshot.lasts_until(self, day: Date) -> Bool {
  since = @job.facts.start
  have_same_records(since, day, @law.books)
    and not @job.facts.answers.any((_, answer) => answer.ages_between(since, day))
}

fn Snapshot.changes_since(self, before: Snapshot) -> List<Change> {
  lapsed = before.law.rules.filter(rule => not @statuses.has(rule.id))
  changed = (@law.rules + lapsed)
    .filter(rule => @standing_of(rule.id) != before.standing_of(rule.id))
    .sorted_by(rule => "{rule.id}")
  timeline = Timeline(@law, @job, @known)
  changed.map(rule => {
    was = before.standing_of(rule.id)
    done = @job.done.get(rule.id)
    has_deadline = turn(was, @standing_of(rule.id)) is :begins | :may_begin and done is none
    deadline: LaterDue? = if has_deadline { timeline.later_due(rule) } else { none }
    Change { day: @job.facts.start, rule, was, status: @statuses.get(rule.id), done, deadline }
  })
}

fn Snapshot.standing_of(self, id: Id) -> Truth { standing(@statuses.get(id)) }
