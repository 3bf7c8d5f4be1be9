// The induction behind the claims of changes.stet.
part of changes

// These are the changes of the days before `end`.
spec fn are_right_before(end: Int, changes: [Change], law: Law, job: Job) -> Bool {
  first = time.epoch_day(job.facts.start)
  (every day: Date {
    if first < time.epoch_day(day) < end { tell_truth_on(day, changes, law, job) }
  })
    and every change in changes {
      first < time.epoch_day(change.day) < end
        and change.is_right(law.books, job)
        and change.was == told(change.rule.id, time.epoch_day(change.day) - 1, changes, law, job)
    }
}

// Later changes don't alter what was told of an earlier day.
proof fn told_stays(id: Id, day: Int, changes: [Change], more: [Change], law: Law, job: Job) {
  require every change in more { day < time.epoch_day(change.day) }
  claim told(id, day, changes + more, law, job) == told(id, day, changes, law, job)
}

proof fn told_moves(id: Id, day: Int, changes: [Change], more: [Change], law: Law, job: Job) {
  require every change in changes { time.epoch_day(change.day) < day }
  require every change in more { time.epoch_day(change.day) == day }
  claim if any change in more { change.rule.id == id } {
    any change in more {
      change.rule.id == id and told(id, day, changes + more, law, job) == standing(change.status)
    }
  } else {
    told(id, day, changes + more, law, job) == told(id, day - 1, changes, law, job)
  }
}

proof fn add_a_day(day: Date, changes: [Change], more: [Change], then: Law, law: Law, job: Job) {
  spec number = time.epoch_day(day)
  spec moved = job.starting(day)

  require time.epoch_day(job.facts.start) < number and are_right_before(number, changes, law, job)
  require then.books == law.books and is_law_on(then, day)
  require every change in more {
    change.is_under(then, moved)
      and change.is_safe_under(then, moved)
      and change.was == told(change.rule.id, number - 1, changes, law, job)
  }

  require every id: Id {
    standing_under(id, then, moved) == told(id, number - 1, changes, law, job)
      or any change in more { change.rule.id == id }
  }

  claim every id: Id {
    told(id, number, changes + more, law, job) == standing_under(id, then, moved)
  }

  claim are_right_before(number + 1, changes + more, law, job)

  prove every id: Id {
    told(id, number, changes + more, law, job) == standing_under(id, then, moved)
  } by {
    told_moves(id, number, changes, more, law, job)
  }

  prove every earlier: Date {
    if time.epoch_day(earlier) < number and tell_truth_on(earlier, changes, law, job) {
      tell_truth_on(earlier, changes + more, law, job)
    }
  } by {
    prove every id: Id {
      told(id, time.epoch_day(earlier), changes + more, law, job)
        == told(id, time.epoch_day(earlier), changes, law, job)
    }
  }

  prove every change in changes + more {
    change.was == told(change.rule.id, time.epoch_day(change.day) - 1, changes + more, law, job)
  } by {
    told_stays(change.rule.id, time.epoch_day(change.day) - 1, changes, more, law, job)
  }
}

proof fn stay_by_day(day: Date, changes: [Change], more: [Change]) {
  require are_by_day(changes) and more.all_distinct(change => change.rule.id)
  require every change in changes { time.epoch_day(change.day) < time.epoch_day(day) }
  require every change in more { change.day == day }
  claim are_by_day(changes + more)
}

spec fn have_deadlines_before(end: Int, changes: [Change], books: [Rulebook], job: Job) -> Bool {
  every day: Date {
    if time.epoch_day(job.facts.start) < time.epoch_day(day) < end {
      tell_deadlines_on(day, changes, books, job)
    }
  }
}

proof fn same_rules_redate_nothing(law: Law, job: Job) {
  require is_law_on(law, day_before(job.facts.start))
  claim give_new_deadlines([], law, job)
}

proof fn add_deadlines(day: Date, changes: [Change], more: [Change], then: Law, job: Job) {
  spec number = time.epoch_day(day)

  require have_deadlines_before(number, changes, then.books, job)
  require is_law_on(then, day) and give_new_deadlines(more, then, job.starting(day))

  claim have_deadlines_before(number + 1, changes + more, then.books, job)

  prove give_new_deadlines(changes + more, then, job.starting(day))
}
