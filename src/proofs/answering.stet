// The inductions behind the claims of answering.stet.
part of answering

spec fn keeps_truth(condition: Condition, definitions: [Definition], job: Job, later: Job) -> Bool {
  before = truth_of(condition, job.facts, definitions)
  truth_of(condition, later.facts, definitions) == before
    or before == :unknown and any question: Id {
      later.facts.answers.has(question) and rests_on(condition, question, job.facts, definitions)
    }
}

proof fn truth_stays(condition: Condition, definitions: [Definition], job: Job, later: Job) {
  require extends(later, job)
  decreases (definitions.size, part_count(condition))
  claim keeps_truth(condition, definitions, job, later)

  if condition is :all(parts) | :any(parts) {
    prove every part in parts { keeps_truth(part, definitions, job, later) } by {
      truth_stays(part, definitions, job, later)
    }
  }

  if condition is :negation(inner) { truth_stays(inner, definitions, job, later) }
  if condition is :term(id) and definitions.last() is some(last) {
    earlier = definitions[..definitions.size - 1]
    truth_stays(if last.id == id { last.means } else { condition }, earlier, job, later)
  }
}

proof fn truths_stay(law: Law, job: Job, later: Job) {
  require extends(later, job)
  claim every rule in law.rules { keeps_truth(rule.when, law.definitions, job, later) } by {
    truth_stays(rule.when, law.definitions, job, later)
  }
}

proof fn when_replacement_is_pending(replacers: [Rule], law: Law, job: Job, steps: [Step]) {
  spec day = day_of_replacement(replacers, law, job, steps)
  claim (day is some(:pending)) == any other in replacers { holds_up(other, law, job, steps) }

  if replacers.size > 0 {
    when_replacement_is_pending(replacers[..replacers.size - 1], law, job, steps)
  }
}

// This rule keeps the step that it names from having a day.
spec fn holds_up(replacer: Rule, law: Law, job: Job, steps: [Step]) -> Bool {
  match truth_of(replacer.when, job.facts, law.definitions) {
    :no => false
    :unknown => true
    :yes => day_of(:step(replacer.id), law, job, steps) is :pending
  }
}

// This is `day_of(…) is :pending` for the last of the steps, if it isn't finished.
spec fn is_held_up(step: Step, law: Law, job: Job, earlier: [Step]) -> Bool {
  if any other in law.rules {
    other.replaces.has(step.id) and holds_up(other, law, job, earlier)
  } {
    return true
  }

  if has_replacer(step.id, :yes, law, job.facts) { return false }
  rule = step.rule else return false
  match truth_of(rule.when, job.facts, law.definitions) {
    :no => false
    :unknown => true
    :yes => day_of(rule.due.from, law, job, earlier) is :pending
  }
}

proof fn when_step_is_pending(law: Law, job: Job, steps: [Step]) {
  require steps.size > 0

  spec step = steps[steps.size - 1]
  spec earlier = steps[..steps.size - 1]
  claim if finish_of(step.id, law, job, steps) is none {
    (day_of(:step(step.id), law, job, steps) is :pending) == is_held_up(step, law, job, earlier)
  }

  when_replacement_is_pending(
    law.rules.filter(other => other.replaces.has(step.id)),
    law,
    job,
    earlier,
  )
}

spec fn asks_if_pending(event: Event, law: Law, job: Job, steps: [Step]) -> Bool {
  (day_of(event, law, job, steps) is :pending)
    == any question: Id { day_waits_for(event, question, law, job, steps) }
}

spec fn asks_if_unsure(id: Id, limit: Date, law: Law, job: Job, steps: [Step]) -> Bool {
  is_before(finish_of(id, law, job, steps), limit)
    or may_finish_before(id, limit, law, job, steps)
      == any question: Id { finish_waits_for(id, limit, question, law, job, steps) }
}

proof fn unsure_finishes_ask(id: Id, limit: Date, law: Law, job: Job, steps: [Step]) {
  decreases steps.size
  claim asks_if_unsure(id, limit, law, job, steps)

  if steps.last() is some(step) {
    earlier = steps[..steps.size - 1]
    if step.id != id {
      unsure_finishes_ask(id, limit, law, job, earlier)
    } else if law.rules.first_where(
      other => other.replaces.has(id) and may_count_before(other, limit, law, job, earlier)
    ) is some(other) {
      unknown_has_a_reason(other.when, job.facts, law.definitions)
      unsure_finishes_ask(other.id, limit, law, job, earlier)
    }
  }
}

proof fn pending_days_ask(event: Event, law: Law, job: Job, steps: [Step]) {
  decreases steps.size
  claim asks_if_pending(event, law, job, steps)

  if event is :step(id) and finish_of(id, law, job, steps) is some(date) {
    unsure_finishes_ask(id, date, law, job, steps)
  } else if event is :step(id) and steps.last() is some(step) {
    earlier = steps[..steps.size - 1]
    if step.id != id {
      pending_days_ask(event, law, job, earlier)
    } else {
      when_step_is_pending(law, job, steps)
      prove every other in law.rules { asks_if_pending(:step(other.id), law, job, earlier) } by {
        pending_days_ask(:step(other.id), law, job, earlier)
      }

      if law.rules.first_where(
        other => other.replaces.has(id) and holds_up(other, law, job, earlier)
      ) is some(other) {
        unknown_has_a_reason(other.when, job.facts, law.definitions)
      }

      if step.rule is some(rule) {
        unknown_has_a_reason(rule.when, job.facts, law.definitions)
        pending_days_ask(rule.due.from, law, job, earlier)
      }
    }
  }
}

proof fn finishes_ask_once(id: Id, limit: Date, question: Id, law: Law, job: Job, steps: [Step]) {
  require job.facts.answers.has(question)
  decreases steps.size
  claim not finish_waits_for(id, limit, question, law, job, steps)

  if steps.size > 0 {
    earlier = steps[..steps.size - 1]
    finishes_ask_once(id, limit, question, law, job, earlier)
    prove every other in law.rules {
      not condition_waits_for(other, question, law, job.facts)
        and not finish_waits_for(other.id, limit, question, law, job, earlier)
    } by {
      reasons_are_real(other.when, question, job.facts, law.definitions)
      finishes_ask_once(other.id, limit, question, law, job, earlier)
    }
  }
}

proof fn days_ask_once(event: Event, question: Id, law: Law, job: Job, steps: [Step]) {
  require job.facts.answers.has(question)
  decreases steps.size
  claim not day_waits_for(event, question, law, job, steps)

  if event is :step(id) and finish_of(id, law, job, steps) is some(date) {
    finishes_ask_once(id, date, question, law, job, steps)
  } else if steps.last() is some(step) {
    earlier = steps[..steps.size - 1]
    days_ask_once(event, question, law, job, earlier)
    prove every other in law.rules {
      not condition_waits_for(other, question, law, job.facts)
        and not day_waits_for(:step(other.id), question, law, job, earlier)
    } by {
      reasons_are_real(other.when, question, job.facts, law.definitions)
      days_ask_once(:step(other.id), question, law, job, earlier)
    }

    if step.rule is some(rule) { days_ask_once(rule.due.from, question, law, job, earlier) }
  }
}

proof fn answers_lose_no_finish(id: Id, law: Law, job: Job, later: Job, steps: [Step]) {
  require extends(later, job)
  decreases steps.size
  claim is_no_later(finish_of(id, law, later, steps), finish_of(id, law, job, steps))

  if steps.last() is some(step) {
    earlier = steps[..steps.size - 1]
    if step.id != id {
      answers_lose_no_finish(id, law, job, later, earlier)
    } else {
      prove every other in law.rules {
        keeps_truth(other.when, law.definitions, job, later)
          and is_no_later(
            finish_of(other.id, law, later, earlier),
            finish_of(other.id, law, job, earlier),
          )
      } by {
        truth_stays(other.when, law.definitions, job, later)
        answers_lose_no_finish(other.id, law, job, later, earlier)
      }
    }
  }
}

proof fn sure_finishes_are_possible(id: Id, limit: Date, law: Law, job: Job, steps: [Step]) {
  decreases steps.size
  claim if is_before(finish_of(id, law, job, steps), limit) {
    may_finish_before(id, limit, law, job, steps)
  }

  if steps.size > 0 {
    earlier = steps[..steps.size - 1]
    sure_finishes_are_possible(id, limit, law, job, earlier)
    prove every other in law.rules {
      if is_before(finish_of(other.id, law, job, earlier), limit) {
        may_finish_before(other.id, limit, law, job, earlier)
      }
    } by {
      sure_finishes_are_possible(other.id, limit, law, job, earlier)
    }
  }
}

// The answers in `later` change nothing about whether the step was finished before `limit`.
spec fn keeps_finish_after_answers(
  id: Id,
  limit: Date,
  law: Law,
  job: Job,
  later: Job,
  steps: [Step],
) -> Bool {
  may_finish_before(id, limit, law, later, steps) == may_finish_before(id, limit, law, job, steps)
    and is_before(finish_of(id, law, later, steps), limit)
      == is_before(finish_of(id, law, job, steps), limit)
}

// Only an answer that's waited for can add a finish before `limit`, or rule one out.
proof fn finish_stays(id: Id, limit: Date, law: Law, job: Job, later: Job, steps: [Step]) {
  require extends(later, job)
  require every question: Id {
    not (later.facts.answers.has(question)
      and finish_waits_for(id, limit, question, law, job, steps))
  }

  decreases steps.size
  claim keeps_finish_after_answers(id, limit, law, job, later, steps)

  if steps.last() is some(step) {
    earlier = steps[..steps.size - 1]
    if step.id != id {
      finish_stays(id, limit, law, job, later, earlier)
    } else {
      prove every other in law.rules {
        if other.replaces.has(id) {
          may_count_before(other, limit, law, later, earlier)
              == may_count_before(other, limit, law, job, earlier)
            and (truth_of(other.when, later.facts, law.definitions) == :yes
                and is_before(finish_of(other.id, law, later, earlier), limit))
              == (truth_of(other.when, job.facts, law.definitions) == :yes
                and is_before(finish_of(other.id, law, job, earlier), limit))
        }
      } by {
        truth_stays(other.when, law.definitions, job, later)
        if other.replaces.has(id) and truth_of(other.when, job.facts, law.definitions) != :no {
          sure_finishes_are_possible(other.id, limit, law, job, earlier)
          doubted_finishes_are_possible(other.id, limit, law, job, earlier)
          finish_stays(other.id, limit, law, job, later, earlier)
        }
      }
    }
  }
}

proof fn doubted_finishes_are_possible(id: Id, limit: Date, law: Law, job: Job, steps: [Step]) {
  decreases steps.size
  claim every question: Id {
    if finish_waits_for(id, limit, question, law, job, steps) {
      may_finish_before(id, limit, law, job, steps)
    }
  }

  if steps.size > 0 {
    doubted_finishes_are_possible(id, limit, law, job, steps[..steps.size - 1])
  }
}

// Only an answer that an unfinished step waits for can show that it's finished.
spec fn stays_unfinished(id: Id, law: Law, job: Job, later: Job, steps: [Step]) -> Bool {
  finish_of(id, law, job, steps) is not none
    or finish_of(id, law, later, steps) is none
    or any question: Id {
      later.facts.answers.has(question) and day_waits_for(:step(id), question, law, job, steps)
    }
}

proof fn other_answers_finish_nothing(id: Id, law: Law, job: Job, later: Job, steps: [Step]) {
  require extends(later, job)
  decreases steps.size
  claim stays_unfinished(id, law, job, later, steps)

  if steps.last() is some(step) {
    earlier = steps[..steps.size - 1]
    if step.id != id {
      other_answers_finish_nothing(id, law, job, later, earlier)
    } else if law.rules.first_where(
      other => other.replaces.has(id)
        and truth_of(other.when, later.facts, law.definitions) == :yes
        and finish_of(other.id, law, later, earlier) is not none
    ) is some(other) {
      truth_stays(other.when, law.definitions, job, later)
      other_answers_finish_nothing(other.id, law, job, later, earlier)
    }
  }
}

spec fn keeps_day(event: Event, law: Law, job: Job, later: Job, steps: [Step]) -> Bool {
  before = day_of(event, law, job, steps)
  day_of(event, law, later, steps) == before
    or before is :pending and any question: Id {
      later.facts.answers.has(question) and day_waits_for(event, question, law, job, steps)
    }
}

proof fn same_replacement(replacers: [Rule], law: Law, job: Job, later: Job, steps: [Step]) {
  require every other in replacers {
    truth = truth_of(other.when, job.facts, law.definitions)
    truth_of(other.when, later.facts, law.definitions) == truth
      and if truth == :yes {
        day_of(:step(other.id), law, later, steps) == day_of(:step(other.id), law, job, steps)
      }
  }

  claim day_of_replacement(replacers, law, later, steps)
    == day_of_replacement(replacers, law, job, steps)

  if replacers.size > 0 {
    same_replacement(replacers[..replacers.size - 1], law, job, later, steps)
  }
}

proof fn day_stays(event: Event, law: Law, job: Job, later: Job, steps: [Step]) {
  require extends(later, job)
  decreases steps.size
  claim keeps_day(event, law, job, later, steps)

  if event is :step(id) and finish_of(id, law, job, steps) is some(date) {
    answers_lose_no_finish(id, law, job, later, steps)
    doubted_finishes_are_possible(id, date, law, job, steps)
    if every question: Id {
      not (later.facts.answers.has(question)
        and finish_waits_for(id, date, question, law, job, steps))
    } {
      finish_stays(id, date, law, job, later, steps)
    }
  } else if event is :step(id) and steps.last() is some(step) {
    earlier = steps[..steps.size - 1]
    other_answers_finish_nothing(id, law, job, later, steps)
    if step.id != id {
      day_stays(event, law, job, later, earlier)
    } else {
      pending_days_ask(event, law, job, steps)
      if every question: Id {
        not (later.facts.answers.has(question) and day_waits_for(event, question, law, job, steps))
      } {
        replacers = law.rules.filter(other => other.replaces.has(id))
        prove every other in replacers {
          truth = truth_of(other.when, job.facts, law.definitions)
          truth_of(other.when, later.facts, law.definitions) == truth
            and if truth == :yes {
              day_of(:step(other.id), law, later, earlier)
                == day_of(:step(other.id), law, job, earlier)
            }
        } by {
          truth_stays(other.when, law.definitions, job, later)
          day_stays(:step(other.id), law, job, later, earlier)
        }

        same_replacement(replacers, law, job, later, earlier)
        if step.rule is some(rule) {
          truth_stays(rule.when, law.definitions, job, later)
          day_stays(rule.due.from, law, job, later, earlier)
        }

        prove day_of(event, law, later, steps) == day_of(event, law, job, steps)
      }
    }
  }
}

proof fn same_truth(condition: Condition, definitions: [Definition], first: Job, second: Job) {
  require every id: Id { first.facts.answers.has(id) == second.facts.answers.has(id) }
  require sees_no_difference(condition, first, second)
  require every definition in definitions { sees_no_difference(definition.means, first, second) }
  decreases (definitions.size, part_count(condition))
  claim truth_of(condition, first.facts, definitions)
    == truth_of(condition, second.facts, definitions)

  if condition is :all(parts) | :any(parts) {
    prove every part in parts {
      truth_of(part, first.facts, definitions) == truth_of(part, second.facts, definitions)
    } by {
      same_truth(part, definitions, first, second)
    }
  }

  if condition is :negation(inner) { same_truth(inner, definitions, first, second) }
  if condition is :term(id) and definitions.last() is some(last) {
    earlier = definitions[..definitions.size - 1]
    same_truth(if last.id == id { last.means } else { condition }, earlier, first, second)
  }
}

spec fn have_same_truths(law: Law, first: Job, second: Job) -> Bool {
  every rule in law.rules {
    truth_of(rule.when, first.facts, law.definitions)
      == truth_of(rule.when, second.facts, law.definitions)
  }
}

proof fn same_truths(law: Law, first: Job, second: Job) {
  require look_the_same(first, second, law)
  claim have_same_truths(law, first, second)
  prove every rule in law.rules {
    truth_of(rule.when, first.facts, law.definitions)
      == truth_of(rule.when, second.facts, law.definitions)
  } by {
    same_truth(rule.when, law.definitions, first, second)
  }
}

spec fn have_same_finish(id: Id, law: Law, first: Job, second: Job, steps: [Step]) -> Bool {
  finish_of(id, law, first, steps) == finish_of(id, law, second, steps) and every limit: Date {
    may_finish_before(id, limit, law, first, steps)
      == may_finish_before(id, limit, law, second, steps)
  }
}

proof fn same_finish(id: Id, law: Law, first: Job, second: Job, steps: [Step]) {
  require first.done == second.done, have_same_truths(law, first, second)
  decreases steps.size
  claim have_same_finish(id, law, first, second, steps)

  if steps.size > 0 {
    earlier = steps[..steps.size - 1]
    same_finish(id, law, first, second, earlier)
    prove every other in law.rules { have_same_finish(other.id, law, first, second, earlier) } by {
      same_finish(other.id, law, first, second, earlier)
    }
  }
}

proof fn same_pending(event: Event, law: Law, first: Job, second: Job, steps: [Step]) {
  require first.done == second.done, have_same_truths(law, first, second)
  require every id: Id { first.facts.answers.has(id) == second.facts.answers.has(id) }
  require every step in steps { is_step_among(step, law.rules) }
  decreases steps.size
  claim (day_of(event, law, first, steps) is :pending)
    == (day_of(event, law, second, steps) is :pending)

  if event is :step(id) and steps.last() is some(step) {
    earlier = steps[..steps.size - 1]
    same_finish(id, law, first, second, steps)
    if step.id != id {
      same_pending(event, law, first, second, earlier)
    } else {
      when_step_is_pending(law, first, steps)
      when_step_is_pending(law, second, steps)
      prove every other in law.rules {
        holds_up(other, law, first, earlier) == holds_up(other, law, second, earlier)
      } by {
        same_pending(:step(other.id), law, first, second, earlier)
      }

      if step.rule is some(rule) { same_pending(rule.due.from, law, first, second, earlier) }
    }
  }
}
