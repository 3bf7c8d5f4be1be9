// The steps behind the claims of `find_changes`.
part of changes

// ## One day

// `before` has the rules of the day before this one.
spec fn Snapshot.is_day_after(self, before: Snapshot) -> Bool {
  before.law.rules == records_on(day_before(@job.facts.start), @law.books).rules
}

// Each of these rules that has a change has just one, and there are no others.
spec fn Snapshot.are_changes_of(self, changes: [Change], rules: [Rule], before: Snapshot) -> Bool {
  changes.all_distinct(change => change.rule.id)
    and (every change in changes { rules.has(change.rule) and @is_true_change(change, before) })
    and every rule in rules {
      if @has_change(rule, before) {
        any change in changes { change.rule == rule }
      }
    }
}

spec fn Snapshot.has_change(self, rule: Rule, before: Snapshot) -> Bool {
  standing_under(rule.id, before.law, before.job) != standing_under(rule.id, @law, @job)
    or is_redated(rule, @law, @job)
}

spec fn Snapshot.is_true_change(self, change: Change, before: Snapshot) -> Bool {
  change.is_under(@law, @job)
    and change.is_safe_under(@law, @job)
    and change.was == standing_under(change.rule.id, before.law, before.job)
}

// ## The induction over the days

// These are the changes of the days before `end`.
spec fn are_right_before(end: Int, changes: [Change], law: Law, job: Job) -> Bool {
  first = time.epoch_day(job.facts.start)
  (every day: Date {
    if first < time.epoch_day(day) < end {
      tell_truth_on(day, changes, law, job) and tell_deadlines_on(day, changes, law.books, job)
    }
  })
    and are_by_day(changes)
    and every change in changes {
      first < time.epoch_day(change.day) < end
        and change.is_right(law.books, job)
        and change.was == told(change.rule.id, time.epoch_day(change.day) - 1, changes, law, job)
    }
}

// The snapshot may be many days old, but it has this day's law, and the standings told for it.
spec fn Snapshot.speaks_for(self, day: Int, changes: [Change], law: Law, job: Job) -> Bool {
  @law.books == law.books
    and is_law_on(@law, @job.facts.start)
    and is_law_on(@law, time.date_of_epoch_day(day))
    and identical(@job, job.starting(@job.facts.start))
    and every id: Id {
      told(id, day, changes, law, job) == standing_under(id, @law, @job)
    }
}

// Later changes don't alter what was told of an earlier day.
proof fn told_stays(id: Id, day: Int, changes: [Change], more: [Change], law: Law, job: Job) {
  require every change in more { day < time.epoch_day(change.day) }
  claim told(id, day, changes + more, law, job) == told(id, day, changes, law, job)
}

proof fn told_moves(id: Id, day: Int, changes: [Change], more: [Change], law: Law, job: Job) {
  require every change in changes { time.epoch_day(change.day) < day }
  require every change in more { time.epoch_day(change.day) == day }
  claim if any change in more { change.rule.id == id } {
    any change in more {
      change.rule.id == id and told(id, day, changes + more, law, job) == standing(change.status)
    }
  } else {
    told(id, day, changes + more, law, job) == told(id, day - 1, changes, law, job)
  }
}

// `more` are all of this day's changes, and `then` is its law.
proof fn add_a_day(day: Date, changes: [Change], more: [Change], then: Law, law: Law, job: Job) {
  spec number = time.epoch_day(day)
  spec moved = job.starting(day)

  require time.epoch_day(job.facts.start) < number and are_right_before(number, changes, law, job)
  require then.books == law.books and is_law_on(then, day)
  require more.all_distinct(change => change.rule.id) and give_new_deadlines(more, then, moved)
  require every change in more {
    change.is_under(then, moved)
      and change.is_safe_under(then, moved)
      and change.was == told(change.rule.id, number - 1, changes, law, job)
  }

  require every id: Id {
    standing_under(id, then, moved) == told(id, number - 1, changes, law, job)
      or any change in more { change.rule.id == id }
  }

  claim every id: Id {
    told(id, number, changes + more, law, job) == standing_under(id, then, moved)
  }

  claim are_right_before(number + 1, changes + more, law, job)

  prove every id: Id {
    told(id, number, changes + more, law, job) == standing_under(id, then, moved)
  } by {
    told_moves(id, number, changes, more, law, job)
  }

  prove every earlier: Date {
    if time.epoch_day(earlier) < number and tell_truth_on(earlier, changes, law, job) {
      tell_truth_on(earlier, changes + more, law, job)
    }
  } by {
    prove every id: Id {
      told(id, time.epoch_day(earlier), changes + more, law, job)
        == told(id, time.epoch_day(earlier), changes, law, job)
    }
  }

  prove every change in changes + more {
    change.was == told(change.rule.id, time.epoch_day(change.day) - 1, changes + more, law, job)
  } by {
    told_stays(change.rule.id, time.epoch_day(change.day) - 1, changes, more, law, job)
  }

  prove give_new_deadlines(changes + more, then, moved)
  stay_by_day(day, changes, more)
}

proof fn stay_by_day(day: Date, changes: [Change], more: [Change]) {
  require are_by_day(changes) and more.all_distinct(change => change.rule.id)
  require every change in changes { time.epoch_day(change.day) < time.epoch_day(day) }
  require every change in more { change.day == day }
  claim are_by_day(changes + more)
}
