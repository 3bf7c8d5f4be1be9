// How the duties change after the start date. Each day is judged as if the job began then.
part proofs/changes

import time { Date }
import ./answering { like_jobs_have_the_same_duties }
import ./conditions { Knowledge, Truth, World, is_possible }
import ./consistency { records_on }
import ./deadlines { LaterDue, Timeline, is_about }
import ./duties { Status, is_owed, is_right, is_status_of, status_of, truth_of_duty }
import ./flaws { Flaw }
import ./ids { Id }
import ./job { Job }
import ./law { Law, have_same_records, is_law_on }
import ./records { Deadline, Rule, Rulebook }
import ./schedule { later_deadline_of }

// A duty that stands differently from the day before, when it stood as `was`, or whose new version
// has another deadline. If no version is in force, `status` is none and `rule` is the last one that
// was. It has a `deadline` if its kind does and it isn't done.
pub type Change {
  pub readonly day: Date,
  pub readonly kind: ChangeKind,
  pub readonly rule: Rule,
  pub readonly was: Truth,
  pub readonly status: Status?,
  pub readonly done: Date?,
  pub readonly deadline: LaterDue?,
}
  claim kind_of(@was, standing(@status), is_redated: @deadline is not none) == @kind

pub table ChangeKind        | label: Str     | has_deadline: Bool {
  begins                    | "BEGINS"       | true
  begins_at_latest          | "BEGINS"       | true
  may_begin                 | "MAY BEGIN"    | true
  new_deadline              | "NEW DEADLINE" | true
  may_end_with_new_deadline | "MAY END"      | true
  may_end                   | "MAY END"      | false
  ends                      | "ENDS"         | false
}

// How a duty has changed since the day before, or none if it hasn't.
table kind_of(was: Truth, now: Truth, is_redated: Bool) -> ChangeKind? {
  :no              | :yes     | _     => :begins
  :unknown         | :yes     | _     => :begins_at_latest
  :no              | :unknown | _     => :may_begin
  :yes             | :unknown | true  => :may_end_with_new_deadline
  :yes             | :unknown | false => :may_end
  :yes or :unknown | :no      | _     => :ends
  :yes or :unknown | _        | true  => :new_deadline
  _                | _        | _     => none
}

pub table standing(status: Status?) -> Truth {
  some(:applies)                                    => :yes
  some(:awaits(_))                                  => :unknown
  some(:ruled_out(_)) or some(:replaced(_)) or none => :no
}

pub spec fn Change.needs(self, question: Id) -> Bool {
  @done is none
    and ((@status is some(:awaits(questions)) and questions.has(question))
      or (@deadline is some(deadline) and deadline.waits_for(question)))
}

// The open questions that the duty's standing or its deadline waits for.
pub fn Change.open_questions(self) -> Set<Id> {
  claim every question: Id { result.has(question) == @needs(question) }

  var open = Set<Id>()
  if @done is not none { return open }
  if @status is some(:awaits(questions)) { open.add_all(questions) }
  if @deadline is some(:awaits(questions) | :after_unfinished(_, questions)) {
    open.add_all(questions)
  }

  open
}

pub data FlawedDay { day: Date, flaw: Flaw }

// ## What the changes have to say

// A duty that has no rule in force is ruled out.
spec fn standing_under(id: Id, law: Law, job: Job) -> Truth {
  rule = law.rules.first_where(each => each.id == id) else return :no
  truth_of_duty(rule, law, job.facts)
}

// How a duty stands on a day, going by the checklist and the changes up to then.
spec fn told(id: Id, day: Int, changes: [Change], law: Law, job: Job) -> Truth {
  last = changes.last_where(change => change.rule.id == id and time.epoch_day(change.day) <= day)
    else return standing_under(id, law, job)
  standing(last.status)
}

// What's told of every duty is what that day's own law and ages make it.
spec fn tell_truth_on(day: Date, changes: [Change], law: Law, job: Job) -> Bool {
  any then: Law {
    then.books == law.books and is_law_on(then, day) and every id: Id {
      told(id, time.epoch_day(day), changes, law, job)
        == standing_under(id, then, job.starting(day))
    }
  }
}

// Zero days is the event's own day, whichever kind they are.
spec fn count_alike(first: Deadline, second: Deadline) -> Bool {
  first.from == second.from
    and (first.plus == second.plus
      or first.plus is :days(0) | :business_days(0) and second.plus is :days(0) | :business_days(0))
}

spec fn day_before(day: Date) -> Date { time.date_of_epoch_day(time.epoch_day(day) - 1) }

// The day before, the duty had a version that counts from another event or by another offset.
spec fn has_new_deadline(rule: Rule, day: Date, books: [Rulebook]) -> Bool {
  any earlier in records_on(day_before(day), books).rules {
    earlier.id == rule.id and not count_alike(earlier.due, rule.due)
  }
}

// The duty is unfinished, may be owed, and has a new deadline. `law` and `job` are those of the
// day.
spec fn is_redated(rule: Rule, law: Law, job: Job) -> Bool {
  has_new_deadline(rule, job.facts.start, law.books)
    and not job.done.has(rule.id)
    and standing_under(rule.id, law, job) != :no
}

spec fn give_new_deadlines(changes: [Change], law: Law, job: Job) -> Bool {
  every rule in law.rules {
    if is_redated(rule, law, job) {
      any change in changes {
        change.day == job.facts.start and change.rule == rule and change.deadline is not none
      }
    }
  }
}

// Each new deadline of that day's own law is in one of the day's changes.
spec fn tell_deadlines_on(day: Date, changes: [Change], books: [Rulebook], job: Job) -> Bool {
  any then: Law {
    then.books == books
      and is_law_on(then, day)
      and give_new_deadlines(changes, then, job.starting(day))
  }
}

// A duty has at most one change on a day.
spec fn are_by_day(changes: [Change]) -> Bool {
  every at, later in changes {
    every change in changes[..at] {
      time.epoch_day(change.day) < time.epoch_day(later.day)
        or change.day == later.day and change.rule.id != later.rule.id
    }
  }
}

// `law` and `job` are those of the change's day.
spec fn Change.is_under(self, law: Law, job: Job) -> Bool {
  grows = standing(@status) != @was and (standing(@status) == :yes or @was == :no)
  has_deadline = @done is none and grows or is_redated(@rule, law, job)
  @day == job.facts.start
    and @done == job.done.get(@rule.id)
    and standing(@status) == standing_under(@rule.id, law, job)
    and (standing(@status) != @was or is_redated(@rule, law, job))
    and (if @status is some(status) {
      law.rules.has(@rule) and is_status_of(status, @rule, law, job.facts)
    } else {
      every rule in law.rules { rule.id != @rule.id }
    })
    and (@deadline is not none) == has_deadline
    and if @deadline is some(deadline) { deadline.day() == later_deadline_of(@rule, law, job) }
}

// However the open questions are answered, a duty that begins is owed, and one that ends isn't.
spec fn Change.is_safe_under(self, law: Law, job: Job) -> Bool {
  every world: World {
    if is_possible(world, job.facts, law.definitions) {
      is_really_owed = any rule in law.rules { rule.id == @rule.id and is_owed(rule, law, world) }
      (if @kind is :begins | :begins_at_latest { is_really_owed })
        and if @kind is :ends { not is_really_owed }
    }
  }
}

spec fn Change.is_right(self, books: [Rulebook], job: Job) -> Bool {
  any then: Law {
    then.books == books
      and is_law_on(then, @day)
      and @is_under(then, job.starting(@day))
      and @is_safe_under(then, job.starting(@day))
  }
}

// ## Finding them

// The law of one day, and how each duty in force stands under it. `job` starts on that day.
type Snapshot {
  law: Law,
  job: Job,
  known: Knowledge,
  statuses: Map<Id, Status>,
  // The next day looks up each rule's deadline by its id. Searching `law.rules` for every one would
  // make a day's time grow with the square of the number of rules.
  deadlines: Map<Id, Deadline>,
}
  claim is_about(@known, @law, @job)
  claim are_statuses_of(@statuses, @law.rules, @law, @job)
  claim every rule in @law.rules { @deadlines.get(rule.id) == rule.due }
  claim every id, _ in @deadlines { @statuses.has(id) }

spec fn are_statuses_of(statuses: Map<Id, Status>, rules: [Rule], law: Law, job: Job) -> Bool {
  (every id: Id {
    statuses.has(id) == any rule in rules { rule.id == id }
  })
    and every rule in rules {
      statuses.get(rule.id) is some(status)
        and is_status_of(status, rule, law, job.facts)
        and every world: World {
          if is_possible(world, job.facts, law.definitions) { is_right(status, rule, law, world) }
        }
    }
}

fn Snapshot.new(take law: Law, take job: Job) -> Snapshot {
  claim identical(result.law, law) and identical(result.job, job)

  known = Knowledge(job.facts, law.definitions)
  var statuses = Map<Id, Status>()
  for at, rule in law.rules {
    invariant are_statuses_of(statuses, law.rules[..at], law, job)

    statuses[rule.id] = status_of(rule, law, known)
  }

  deadlines = Map.of(law.rules, rule => (rule.id, rule.due))
  Snapshot { law, job, known, statuses, deadlines }
}

// The changes after the start date, in order of day and then of id. `law` is the start date's.
pub fn look_ahead(law: Law, job: Job, through: Date) -> List<Change> {
  proved require is_law_on(law, job.facts.start)
  spec first = time.epoch_day(job.facts.start)
  spec last = time.epoch_day(through)

  // No change is missed.
  claim if succeeds {
    every day: Date {
      if first < time.epoch_day(day) <= last { tell_truth_on(day, result, law, job) }
    }
  }

  // Nor is a new deadline.
  claim if succeeds {
    every day: Date {
      if first < time.epoch_day(day) <= last { tell_deadlines_on(day, result, law.books, job) }
    }
  }

  // None is invented.
  claim if succeeds {
    every change in result {
      first < time.epoch_day(change.day) <= last
        and change.is_right(law.books, job)
        and change.was == told(change.rule.id, time.epoch_day(change.day) - 1, result, law, job)
    }
  }

  claim if succeeds { are_by_day(result) }

  // None is due before its own day.
  claim if succeeds {
    every change in result {
      if change.deadline is some(deadline) and deadline.day() is :on(date, _) {
        time.epoch_day(change.day) <= time.epoch_day(date)
      }
    }
  }

  // A day is blamed only for a flaw that it has, and that no earlier day has, circles aside.
  claim if fails flawed {
    records = records_on(flawed.day, law.books)
    first < time.epoch_day(flawed.day) <= last
      and (if flawed.flaw is :circular(circle) {
        records.have_circle(circle)
      } else {
        not records.are_consistent()
      })
      and every day: Date {
        if first < time.epoch_day(day) < time.epoch_day(flawed.day) {
          records_on(day, law.books).are_consistent()
        }
      }
  }

  var latest = Snapshot(law, job), changes = List<Change>()
  for number in job.facts.start.day_number() + 1..through.day_number() + 1 {
    // The latest snapshot may be many days old, but it gives the standings of the day before.
    invariant latest.law.books == law.books and is_law_on(latest.law, latest.job.facts.start)
    invariant is_law_on(latest.law, time.date_of_epoch_day(number - 1))
    invariant identical(latest.job, job.starting(latest.job.facts.start))
    invariant are_right_before(number, changes, law, job) and are_by_day(changes)
    invariant have_deadlines_before(number, changes, law.books, job)
    invariant every id: Id {
      told(id, number - 1, changes, law, job) == standing_under(id, latest.law, latest.job)
    }

    day = Date.from_day_number(number)
    if latest.lasts_until(day) {
      proof add_a_day(day, changes, [], latest.law, law, job)
      proof same_rules_redate_nothing(latest.law, job.starting(day))
      proof add_deadlines(day, changes, [], latest.law, job)
      continue
    }

    then = Law.on(day, law.books) catch flaw { fail FlawedDay { day, flaw } }
    next = Snapshot(then, job.starting(day))
    found = next.changes_since(latest)
    proof add_a_day(day, changes, found, next.law, law, job)
    proof add_deadlines(day, changes, found, next.law, job)
    proof stay_by_day(day, changes, found)
    changes += found
    latest = next
  }

  changes
}

// On most days no record begins or ends and nobody has a birthday, so there's nothing to judge.
fn Snapshot.lasts_until(self, day: Date) -> Bool {
  claim if result and is_law_on(@law, @job.facts.start) { is_law_on(@law, day) }
  claim if result {
    every id: Id {
      standing_under(id, @law, @job.starting(day)) == standing_under(id, @law, @job)
    }
  } by {
    like_jobs_have_the_same_duties(@law, @job, @job.starting(day))
  }

  since = @job.facts.start
  have_same_records(since, day, @law.books)
    and not @job.facts.answers.any((_, answer) => answer.ages_between(since, day))
}

fn Snapshot.changes_since(self, before: Snapshot) -> List<Change> {
  proved require @follows(before)
  claim give_new_deadlines(result, @law, @job)
  claim result.all_distinct(change => change.rule.id)
  claim every change in result {
    change.is_under(@law, @job)
      and change.is_safe_under(@law, @job)
      and change.was == standing_under(change.rule.id, before.law, before.job)
  }

  claim every id: Id {
    standing_under(id, @law, @job) == standing_under(id, before.law, before.job)
      or any change in result { change.rule.id == id }
  }

  lapsed = before.law.rules.filter(rule => not @statuses.has(rule.id))
  timeline = Timeline(@law, @job, @known)
  var changes = (@law.rules + lapsed).filter_map(rule => @change(rule, before, timeline))
  changes.sort_by(change => "{change.rule.id}")
  changes
}

// `rule` is this day's version, or the day before's if there's none.
fn Snapshot.change(self, rule: Rule, before: Snapshot, timeline: Timeline) -> Change? {
  proved require @follows(before)
  proved require identical(timeline.law, @law)
    and identical(timeline.job, @job)
    and identical(timeline.steps, @law.steps)
  proved require @law.rules.has(rule) or not @statuses.has(rule.id)
  spec stood = standing_under(rule.id, before.law, before.job)
  claim (result is not none)
    == (stood != standing_under(rule.id, @law, @job) or is_redated(rule, @law, @job))
  claim if result is some(change) {
    change.rule == rule
      and change.was == stood
      and change.is_under(@law, @job)
      and change.is_safe_under(@law, @job)
  }

  was = before.standing_of(rule.id)
  kind = try kind_of(was, @standing_of(rule.id), @redates(rule, before))
  done = @job.done.get(rule.id)
  deadline: LaterDue? = if kind.has_deadline and done is none {
    timeline.later_due(rule)
  } else {
    none
  }

  Change { day: @job.facts.start, kind, rule, was, status: @statuses.get(rule.id), done, deadline }
}

// `before` has the rules of the day before this one.
spec fn Snapshot.follows(self, before: Snapshot) -> Bool {
  before.law.rules == records_on(day_before(@job.facts.start), @law.books).rules
}

fn Snapshot.redates(self, rule: Rule, before: Snapshot) -> Bool {
  claim if @follows(before) { result == is_redated(rule, @law, @job) }

  earlier = before.deadlines.get(rule.id) else return false
  not earlier.counts_like(rule.due) and not @job.done.has(rule.id) and @standing_of(rule.id) != :no
}

fn Snapshot.standing_of(self, id: Id) -> Truth {
  claim result == standing_under(id, @law, @job)

  standing(@statuses.get(id))
}
