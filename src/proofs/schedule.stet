// The inductions behind the claims of schedule.stet.
part of schedule

spec fn is_grounded(event: Event, law: Law, job: Job, steps: [Step]) -> Bool {
  match day_of(event, law, job, steps) {
    :on(_, some(step)) => is_still_to_do(step, law, job)
    :on(date, none) => if event is :step(id) {
      finish_of(id, law, job, steps) == date
        and (job.done.has(id) or has_replacer(id, :yes, law, job.facts))
    } else {
      true
    }
    else => true
  }
}

proof fn replacement_is_a_replacers_day(replacers: [Rule], law: Law, job: Job, steps: [Step]) {
  spec day = day_of_replacement(replacers, law, job, steps)
  claim if day is some(:on(_, _)) {
    any other in replacers {
      truth_of(other.when, job.facts, law.definitions) == :yes
        and day == day_of(:step(other.id), law, job, steps)
    }
  }

  if replacers.size > 0 {
    replacement_is_a_replacers_day(replacers[..replacers.size - 1], law, job, steps)
  }
}

proof fn days_are_grounded(event: Event, law: Law, job: Job, steps: [Step]) {
  require every step in steps { is_step_among(step, law.rules) }
  decreases steps.size
  claim is_grounded(event, law, job, steps)

  if event is :step(id) and steps.last() is some(step) {
    earlier = steps[..steps.size - 1]
    days_are_grounded(event, law, job, earlier)
    replacement_is_a_replacers_day(
      law.rules.filter(other => other.replaces.has(id)),
      law,
      job,
      earlier,
    )
    prove every other in law.rules { is_grounded(:step(other.id), law, job, earlier) } by {
      days_are_grounded(:step(other.id), law, job, earlier)
    }
  }
}

// `later` has lost no finish, and can't have one before `since` that `job` couldn't.
spec fn keeps_finish_after_steps(
  id: Id,
  since: Date,
  law: Law,
  job: Job,
  later: Job,
  steps: [Step],
) -> Bool {
  is_no_later(finish_of(id, law, later, steps), finish_of(id, law, job, steps))
    and may_finish_before(id, since, law, later, steps)
      == may_finish_before(id, since, law, job, steps)
    and if is_before(finish_of(id, law, later, steps), since) {
      may_finish_before(id, since, law, job, steps)
    }
}

proof fn finishes_outlast_later_steps(
  id: Id,
  since: Date,
  law: Law,
  job: Job,
  later: Job,
  steps: [Step],
) {
  require adds_steps_since(later, job, since)
  decreases steps.size
  claim keeps_finish_after_steps(id, since, law, job, later, steps)

  if steps.size > 0 {
    earlier = steps[..steps.size - 1]
    finishes_outlast_later_steps(id, since, law, job, later, earlier)
    prove every other in law.rules {
      keeps_finish_after_steps(other.id, since, law, job, later, earlier)
    } by {
      finishes_outlast_later_steps(other.id, since, law, job, later, earlier)
    }
  }
}
