// What the changes have to say. Only claims use these definitions.
part of changes

// A duty that has no rule in force is ruled out.
spec fn standing_under(id: Id, law: Law, job: Job) -> Truth {
  rule = law.rules.first_where(each => each.id == id) else return :no
  truth_of_duty(rule, law, job.facts)
}

// How a duty stands on a day, going by the checklist and the changes up to then.
spec fn told(id: Id, day: Int, changes: [Change], law: Law, job: Job) -> Truth {
  last = changes.last_where(change => change.rule.id == id and time.epoch_day(change.day) <= day)
    else return standing_under(id, law, job)
  standing(last.status)
}

// What's told of every duty is what that day's own law and ages make it.
spec fn tell_truth_on(day: Date, changes: [Change], law: Law, job: Job) -> Bool {
  any then: Law {
    then.books == law.books and is_law_on(then, day) and every id: Id {
      told(id, time.epoch_day(day), changes, law, job)
        == standing_under(id, then, job.starting(day))
    }
  }
}

// Zero days is the event's own day, whichever kind they are.
spec fn count_alike(first: Deadline, second: Deadline) -> Bool {
  first.from == second.from
    and (first.plus == second.plus
      or first.plus is :days(0) | :business_days(0) and second.plus is :days(0) | :business_days(0))
}

spec fn day_before(day: Date) -> Date { time.date_of_epoch_day(time.epoch_day(day) - 1) }

// The day before, the duty had a version that counts from another event or by another offset.
spec fn has_new_deadline(rule: Rule, day: Date, books: [Rulebook]) -> Bool {
  any earlier in records_on(day_before(day), books).rules {
    earlier.id == rule.id and not count_alike(earlier.due, rule.due)
  }
}

// The duty is unfinished, may be owed, and has a new deadline. `law` and `job` are those of the
// day.
spec fn is_redated(rule: Rule, law: Law, job: Job) -> Bool {
  has_new_deadline(rule, job.facts.start, law.books)
    and not job.done.has(rule.id)
    and standing_under(rule.id, law, job) != :no
}

spec fn give_new_deadlines(changes: [Change], law: Law, job: Job) -> Bool {
  every rule in law.rules {
    if is_redated(rule, law, job) {
      any change in changes {
        change.day == job.facts.start and change.rule == rule and change.deadline is not none
      }
    }
  }
}

// Each new deadline of that day's own law is in one of the day's changes.
spec fn tell_deadlines_on(day: Date, changes: [Change], books: [Rulebook], job: Job) -> Bool {
  any then: Law {
    then.books == books
      and is_law_on(then, day)
      and give_new_deadlines(changes, then, job.starting(day))
  }
}

// A duty has at most one change on a day.
spec fn are_by_day(changes: [Change]) -> Bool {
  every at, later in changes {
    every change in changes[..at] {
      time.epoch_day(change.day) < time.epoch_day(later.day)
        or change.day == later.day and change.rule.id != later.rule.id
    }
  }
}

// `law` and `job` are those of the change's day.
spec fn Change.is_under(self, law: Law, job: Job) -> Bool {
  grows = standing(@status) != @was and (standing(@status) == :yes or @was == :no)
  has_deadline = @done is none and grows or is_redated(@rule, law, job)
  @day == job.facts.start
    and @done == job.done.get(@rule.id)
    and standing(@status) == standing_under(@rule.id, law, job)
    and (standing(@status) != @was or is_redated(@rule, law, job))
    and (if @status is some(status) {
      law.rules.has(@rule) and is_status_of(status, @rule, law, job.facts)
    } else {
      every rule in law.rules { rule.id != @rule.id }
    })
    and (@deadline is not none) == has_deadline
    and if @deadline is some(deadline) { deadline.day() == later_deadline_of(@rule, law, job) }
}

// However the open questions are answered, a duty that begins is owed, and one that ends isn't.
spec fn Change.is_safe_under(self, law: Law, job: Job) -> Bool {
  every world: World {
    if is_possible(world, job.facts, law.definitions) {
      is_really_owed = any rule in law.rules { rule.id == @rule.id and is_owed(rule, law, world) }
      (if @kind is :begins | :begins_at_latest { is_really_owed })
        and if @kind is :ends { not is_really_owed }
    }
  }
}

spec fn Change.is_right(self, books: [Rulebook], job: Job) -> Bool {
  any then: Law {
    then.books == books
      and is_law_on(then, @day)
      and @is_under(then, job.starting(@day))
      and @is_safe_under(then, job.starting(@day))
  }
}
