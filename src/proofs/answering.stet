// The inductions behind the claims of answering.stet.
part of answering

spec fn keeps_truth(condition: Condition, definitions: [Definition], job: Job, later: Job) -> Bool {
  before = truth_of(condition, job.facts, definitions)
  truth_of(condition, later.facts, definitions) == before
    or before == :unknown and any question: Id {
      later.facts.answers.has(question) and rests_on(condition, question, job.facts, definitions)
    }
}

proof fn truth_stays(condition: Condition, definitions: [Definition], job: Job, later: Job) {
  require extends(later, job)
  decreases (definitions.size, part_count(condition))
  claim keeps_truth(condition, definitions, job, later)

  if condition is :all(parts) | :any(parts) {
    prove every part in parts { keeps_truth(part, definitions, job, later) } by {
      truth_stays(part, definitions, job, later)
    }
  }

  if condition is :negation(inner) { truth_stays(inner, definitions, job, later) }
  if condition is :term(id) and definitions.last() is some(last) {
    earlier = definitions[..definitions.size - 1]
    truth_stays(if last.id == id { last.means } else { condition }, earlier, job, later)
  }
}

proof fn truths_stay(law: Law, job: Job, later: Job) {
  require extends(later, job)
  claim every rule in law.rules { keeps_truth(rule.when, law.definitions, job, later) } by {
    truth_stays(rule.when, law.definitions, job, later)
  }
}

proof fn when_replacement_is_pending(replacers: [Rule], law: Law, job: Job, steps: [Step]) {
  spec day = day_of_replacement(replacers, law, job, steps)
  claim (day is none)
    == every other in replacers { truth_of(other.when, job.facts, law.definitions) == :no }
  claim (day is some(:pending)) == any other in replacers { holds_up(other, law, job, steps) }

  if replacers.size > 0 {
    when_replacement_is_pending(replacers[..replacers.size - 1], law, job, steps)
  }
}

// This rule keeps the step that it names from having a day.
spec fn holds_up(replacer: Rule, law: Law, job: Job, steps: [Step]) -> Bool {
  match truth_of(replacer.when, job.facts, law.definitions) {
    :no => false
    :unknown => true
    :yes => day_of(:step(replacer.id), law, job, steps) is :pending
  }
}

// This is `day_of(…) is :pending` for the last of the steps, with no dates in it.
spec fn is_held_up(step: Step, law: Law, job: Job, earlier: [Step]) -> Bool {
  if job.done.has(step.id) { return false }
  if any other in law.rules {
    other.replaces.has(step.id) and holds_up(other, law, job, earlier)
  } {
    return true
  }

  if has_replacer(step.id, :yes, law, job.facts) { return false }
  rule = step.rule else return false
  match truth_of(rule.when, job.facts, law.definitions) {
    :no => false
    :unknown => true
    :yes => day_of(rule.due.from, law, job, earlier) is :pending
  }
}

proof fn when_step_is_pending(law: Law, job: Job, steps: [Step]) {
  require steps.size > 0

  spec step = steps[steps.size - 1]
  spec earlier = steps[..steps.size - 1]
  claim (day_of(:step(step.id), law, job, steps) is :pending) == is_held_up(step, law, job, earlier)

  when_replacement_is_pending(
    law.rules.filter(other => other.replaces.has(step.id)),
    law,
    job,
    earlier,
  )
}

spec fn asks_if_pending(event: Event, law: Law, job: Job, steps: [Step]) -> Bool {
  (day_of(event, law, job, steps) is :pending)
    == any question: Id { day_waits_for(event, question, law, job, steps) }
}

proof fn pending_days_ask(event: Event, law: Law, job: Job, steps: [Step]) {
  decreases steps.size
  claim asks_if_pending(event, law, job, steps)

  if event is :step(id) and steps.last() is some(step) {
    earlier = steps[..steps.size - 1]
    if step.id != id {
      pending_days_ask(event, law, job, earlier)
    } else {
      when_step_is_pending(law, job, steps)
      prove every other in law.rules { asks_if_pending(:step(other.id), law, job, earlier) } by {
        pending_days_ask(:step(other.id), law, job, earlier)
      }

      if law.rules.first_where(
        other => other.replaces.has(id) and holds_up(other, law, job, earlier)
      ) is some(other) {
        unknown_has_a_reason(other.when, job.facts, law.definitions)
      }

      if step.rule is some(rule) {
        unknown_has_a_reason(rule.when, job.facts, law.definitions)
        pending_days_ask(rule.due.from, law, job, earlier)
      }
    }
  }
}

proof fn days_ask_once(event: Event, question: Id, law: Law, job: Job, steps: [Step]) {
  require job.facts.answers.has(question)
  decreases steps.size
  claim not day_waits_for(event, question, law, job, steps)

  if steps.last() is some(step) {
    earlier = steps[..steps.size - 1]
    days_ask_once(event, question, law, job, earlier)
    prove every other in law.rules {
      not condition_waits_for(other, question, law, job.facts)
        and not day_waits_for(:step(other.id), question, law, job, earlier)
    } by {
      reasons_are_real(other.when, question, job.facts, law.definitions)
      days_ask_once(:step(other.id), question, law, job, earlier)
    }

    if step.rule is some(rule) { days_ask_once(rule.due.from, question, law, job, earlier) }
  }
}

spec fn keeps_day(event: Event, law: Law, job: Job, later: Job, steps: [Step]) -> Bool {
  before = day_of(event, law, job, steps)
  day_of(event, law, later, steps) == before
    or before is :pending and any question: Id {
      later.facts.answers.has(question) and day_waits_for(event, question, law, job, steps)
    }
}

proof fn same_replacement(replacers: [Rule], law: Law, job: Job, later: Job, steps: [Step]) {
  require every other in replacers {
    truth = truth_of(other.when, job.facts, law.definitions)
    truth_of(other.when, later.facts, law.definitions) == truth
      and if truth == :yes {
        day_of(:step(other.id), law, later, steps) == day_of(:step(other.id), law, job, steps)
      }
  }

  claim day_of_replacement(replacers, law, later, steps)
    == day_of_replacement(replacers, law, job, steps)

  if replacers.size > 0 {
    same_replacement(replacers[..replacers.size - 1], law, job, later, steps)
  }
}

proof fn day_stays(event: Event, law: Law, job: Job, later: Job, steps: [Step]) {
  require extends(later, job)
  decreases steps.size
  claim keeps_day(event, law, job, later, steps)

  if event is :answer(id) {
    prove day_waits_for(event, id, law, job, steps) == not job.facts.answers.has(id)
  }

  if event is :step(id) and steps.last() is some(step) {
    earlier = steps[..steps.size - 1]
    if step.id != id {
      day_stays(event, law, job, later, earlier)
      prove every question: Id {
        day_waits_for(event, question, law, job, steps)
          == day_waits_for(event, question, law, job, earlier)
      }
    } else if not job.done.has(id) {
      pending_days_ask(event, law, job, steps)
      if every question: Id {
        not (later.facts.answers.has(question) and day_waits_for(event, question, law, job, steps))
      } {
        replacers = law.rules.filter(other => other.replaces.has(id))
        prove every other in replacers {
          truth = truth_of(other.when, job.facts, law.definitions)
          truth_of(other.when, later.facts, law.definitions) == truth
            and if truth == :yes {
              day_of(:step(other.id), law, later, earlier)
                == day_of(:step(other.id), law, job, earlier)
            }
        } by {
          truth_stays(other.when, law.definitions, job, later)
          day_stays(:step(other.id), law, job, later, earlier)
        }

        same_replacement(replacers, law, job, later, earlier)
        when_replacement_is_pending(replacers, law, job, earlier)
        if step.rule is some(rule) {
          truth_stays(rule.when, law.definitions, job, later)
          day_stays(rule.due.from, law, job, later, earlier)
        }

        prove day_of(event, law, later, steps) == day_of(event, law, job, steps)
      }
    }
  }
}

proof fn same_truth(condition: Condition, definitions: [Definition], first: Job, second: Job) {
  require every id: Id { first.facts.answers.has(id) == second.facts.answers.has(id) }
  require sees_no_difference(condition, first, second)
  require every definition in definitions { sees_no_difference(definition.means, first, second) }
  decreases (definitions.size, part_count(condition))
  claim truth_of(condition, first.facts, definitions)
    == truth_of(condition, second.facts, definitions)

  if condition is :all(parts) | :any(parts) {
    prove every part in parts {
      truth_of(part, first.facts, definitions) == truth_of(part, second.facts, definitions)
    } by {
      same_truth(part, definitions, first, second)
    }
  }

  if condition is :negation(inner) { same_truth(inner, definitions, first, second) }
  if condition is :term(id) and definitions.last() is some(last) {
    earlier = definitions[..definitions.size - 1]
    same_truth(if last.id == id { last.means } else { condition }, earlier, first, second)
  }
}

spec fn have_same_truths(law: Law, first: Job, second: Job) -> Bool {
  every rule in law.rules {
    truth_of(rule.when, first.facts, law.definitions)
      == truth_of(rule.when, second.facts, law.definitions)
  }
}

proof fn same_truths(law: Law, first: Job, second: Job) {
  require look_the_same(first, second, law)
  claim have_same_truths(law, first, second)
  prove every rule in law.rules {
    truth_of(rule.when, first.facts, law.definitions)
      == truth_of(rule.when, second.facts, law.definitions)
  } by {
    same_truth(rule.when, law.definitions, first, second)
  }
}

proof fn same_pending(event: Event, law: Law, first: Job, second: Job, steps: [Step]) {
  require first.done == second.done, have_same_truths(law, first, second)
  require every id: Id { first.facts.answers.has(id) == second.facts.answers.has(id) }
  require every step in steps { is_step_among(step, law.rules) }
  decreases steps.size
  claim (day_of(event, law, first, steps) is :pending)
    == (day_of(event, law, second, steps) is :pending)

  if event is :step(id) and steps.last() is some(step) {
    earlier = steps[..steps.size - 1]
    if step.id != id {
      same_pending(event, law, first, second, earlier)
    } else {
      when_step_is_pending(law, first, steps)
      when_step_is_pending(law, second, steps)
      prove every other in law.rules {
        holds_up(other, law, first, earlier) == holds_up(other, law, second, earlier)
      } by {
        same_pending(:step(other.id), law, first, second, earlier)
      }

      if step.rule is some(rule) { same_pending(rule.due.from, law, first, second, earlier) }
    }
  }
}
