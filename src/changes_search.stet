// Finding the changes, a day at a time.
part of changes

pub data FlawedDay { day: Date, flaw: Flaw }

// The law of one day, and how each duty in force stands under it. `job` starts on that day.
type Snapshot {
  law: Law,
  job: Job,
  known: Knowledge,
  statuses: Map<Id, Status>,
  // The next day looks up each rule's deadline by its id. Searching `law.rules` for every one would
  // make a day's time grow with the square of the number of rules.
  deadlines: Map<Id, Deadline>,
}
  claim is_about(@known, @law, @job)
  claim are_statuses_of(@statuses, @law.rules, @law, @job)
  claim every rule in @law.rules { @deadlines.get(rule.id) == rule.due }
  claim every id, _ in @deadlines { @statuses.has(id) }

spec fn are_statuses_of(statuses: Map<Id, Status>, rules: [Rule], law: Law, job: Job) -> Bool {
  (every id: Id {
    statuses.has(id) == any rule in rules { rule.id == id }
  })
    and every rule in rules {
      statuses.get(rule.id) is some(status)
        and is_status_of(status, rule, law, job.facts)
        and every world: World {
          if is_possible(world, job.facts, law.definitions) { is_right(status, rule, law, world) }
        }
    }
}

fn Snapshot.new(take law: Law, take job: Job) -> Snapshot {
  claim identical(result.law, law) and identical(result.job, job)

  known = Knowledge(job.facts, law.definitions)
  var statuses = Map<Id, Status>()
  for at, rule in law.rules {
    invariant are_statuses_of(statuses, law.rules[..at], law, job)

    statuses[rule.id] = status_of(rule, law, known)
  }

  deadlines = Map.of(law.rules, rule => (rule.id, rule.due))
  Snapshot { law, job, known, statuses, deadlines }
}

// The changes after the start date, in order of day and then of id. `law` is the start date's.
pub fn find_changes(law: Law, job: Job, through: Date) -> List<Change> {
  proved require is_law_on(law, job.facts.start)
  spec first = time.epoch_day(job.facts.start)
  spec last = time.epoch_day(through)

  // No change is missed.
  claim if succeeds {
    every day: Date {
      if first < time.epoch_day(day) <= last { tell_truth_on(day, result, law, job) }
    }
  }

  // Nor is a new deadline.
  claim if succeeds {
    every day: Date {
      if first < time.epoch_day(day) <= last { tell_deadlines_on(day, result, law.books, job) }
    }
  }

  // None is invented.
  claim if succeeds {
    every change in result {
      first < time.epoch_day(change.day) <= last
        and change.is_right(law.books, job)
        and change.was == told(change.rule.id, time.epoch_day(change.day) - 1, result, law, job)
    }
  }

  claim if succeeds { are_by_day(result) }

  // None is due before its own day.
  claim if succeeds {
    every change in result {
      if change.deadline is some(deadline) and deadline.day() is :on(date, _) {
        time.epoch_day(change.day) <= time.epoch_day(date)
      }
    }
  }

  // A day is blamed only for a flaw that it has, and that no earlier day has, circles aside.
  claim if fails flawed {
    records = records_on(flawed.day, law.books)
    first < time.epoch_day(flawed.day) <= last
      and (if flawed.flaw is :circular(circle) {
        records.have_circle(circle)
      } else {
        not records.are_consistent()
      })
      and every day: Date {
        if first < time.epoch_day(day) < time.epoch_day(flawed.day) {
          records_on(day, law.books).are_consistent()
        }
      }
  }

  var latest = Snapshot(law, job), changes = List<Change>()
  for number in job.facts.start.day_number() + 1..through.day_number() + 1 {
    invariant are_right_before(number, changes, law, job)
    invariant latest.speaks_for(number - 1, changes, law, job)

    day = Date.from_day_number(number)
    if latest.lasts_until(day) {
      proof add_a_day(day, changes, [], latest.law, law, job)
      continue
    }

    then = Law.on(day, law.books) catch flaw { fail FlawedDay { day, flaw } }
    next = Snapshot(then, job.starting(day))
    found = next.changes_since(latest)
    proof add_a_day(day, changes, found, next.law, law, job)
    changes += found
    latest = next
  }

  changes
}

// On most days no record begins or ends and nobody has a birthday, so there's nothing to judge.
fn Snapshot.lasts_until(self, day: Date) -> Bool {
  claim if result and is_law_on(@law, @job.facts.start) { is_law_on(@law, day) }
  claim if result and is_law_on(@law, day_before(day)) {
    give_new_deadlines([], @law, @job.starting(day))
  }

  claim if result {
    every id: Id {
      standing_under(id, @law, @job.starting(day)) == standing_under(id, @law, @job)
    }
  } by {
    like_jobs_have_the_same_duties(@law, @job, @job.starting(day))
  }

  since = @job.facts.start
  have_same_records(since, day, @law.books)
    and not @job.facts.answers.any((_, answer) => answer.ages_between(since, day))
}

fn Snapshot.changes_since(self, before: Snapshot) -> List<Change> {
  proved require @is_day_after(before)
  claim give_new_deadlines(result, @law, @job)
  claim result.all_distinct(change => change.rule.id)
  claim every change in result { @is_true_change(change, before) }
  claim every id: Id {
    standing_under(id, @law, @job) == standing_under(id, before.law, before.job)
      or any change in result { change.rule.id == id }
  }

  rules = @law.rules + before.law.rules.filter(rule => not @statuses.has(rule.id))
  prove rules.all_distinct(rule => rule.id)
  prove every rule in rules { @law.rules.has(rule) or not @statuses.has(rule.id) }
  prove every rule in before.law.rules {
    any other in rules { other.id == rule.id }
  }

  var changes = @changes_among(rules, before)
  changes.sort_by(change => "{change.rule.id}")
  changes
}

fn Snapshot.changes_among(self, rules: [Rule], before: Snapshot) -> List<Change> {
  proved require @is_day_after(before) and rules.all_distinct(rule => rule.id)
  proved require every rule in rules { @law.rules.has(rule) or not @statuses.has(rule.id) }
  claim @are_changes_of(result, rules, before)

  timeline = Timeline(@law, @job, @known)
  var changes = List<Change>()
  for at, rule in rules {
    invariant @are_changes_of(changes, rules[..at], before)

    if @change(rule, before, timeline) is some(change) { changes.push(change) }
  }

  changes
}

// `rule` is this day's version, or the day before's if there's none.
fn Snapshot.change(self, rule: Rule, before: Snapshot, timeline: Timeline) -> Change? {
  proved require @is_day_after(before)
  proved require identical(timeline.law, @law)
    and identical(timeline.job, @job)
    and identical(timeline.steps, @law.steps)
  proved require @law.rules.has(rule) or not @statuses.has(rule.id)
  claim (result is not none) == @has_change(rule, before)
  claim if result is some(change) { change.rule == rule and @is_true_change(change, before) }

  was = before.standing_of(rule.id)
  kind = try kind_of(was, @standing_of(rule.id), @redates(rule, before))
  done = @job.done.get(rule.id)
  deadline: LaterDue? = if kind.has_deadline and done is none {
    timeline.later_due(rule)
  } else {
    none
  }

  Change { day: @job.facts.start, kind, rule, was, status: @statuses.get(rule.id), done, deadline }
}

fn Snapshot.redates(self, rule: Rule, before: Snapshot) -> Bool {
  claim if @is_day_after(before) { result == is_redated(rule, @law, @job) }

  earlier = before.deadlines.get(rule.id) else return false
  not earlier.counts_like(rule.due) and not @job.done.has(rule.id) and @standing_of(rule.id) != :no
}

fn Snapshot.standing_of(self, id: Id) -> Truth {
  claim result == standing_under(id, @law, @job)

  standing(@statuses.get(id))
}
