// Which duties apply, which are left off, and which wait for an answer.
import ./conditions { Facts, Knowledge, Truth, World, holds, questions_behind, rests_on, truth_of }
import ./ids { Id }
import ./law { Law }
import ./records { Rule }

pub type Status =
  | applies
  | awaits(questions: Set<Id>)
  | ruled_out(by_questions: Set<Id>)
  | replaced(by_rule: Id)

pub table is_left_off(status: Status) -> Bool {
  :applies or :awaits(_)        => false
  :ruled_out(_) or :replaced(_) => true
}

// The employer really has this duty: its condition holds, and that of no rule that replaces it
// does.
pub spec fn is_owed(rule: Rule, law: Law, world: World) -> Bool {
  holds(rule.when, world) and every other in law.rules {
    if other.replaces.has(rule.id) { not holds(other.when, world) }
  }
}

// Acting on this status does the employer no harm, if that's how things really are.
pub spec fn is_right(status: Status, rule: Rule, law: Law, world: World) -> Bool {
  match status {
    :applies => is_owed(rule, law, world)
    :awaits(_) => true
    :ruled_out(_) => not holds(rule.when, world)
    :replaced(id) => any other in law.rules {
      other.id == id and other.replaces.has(rule.id) and holds(other.when, world)
    }
  }
}

// Whether the duty is owed, as far as these facts say.
pub spec fn truth_of_duty(rule: Rule, law: Law, facts: Facts) -> Truth {
  own = truth_of(rule.when, facts, law.definitions)
  if own == :no or has_replacer(rule.id, :yes, law, facts) { return :no }
  if own == :unknown or has_replacer(rule.id, :unknown, law, facts) { :unknown } else { :yes }
}

// Some rule in force names this one as replaced, and its condition has this truth.
pub spec fn has_replacer(id: Id, truth: Truth, law: Law, facts: Facts) -> Bool {
  any other in law.rules {
    other.replaces.has(id) and truth_of(other.when, facts, law.definitions) == truth
  }
}

// The rule's condition is unknown, and this question is a reason for that.
pub spec fn condition_waits_for(rule: Rule, question: Id, law: Law, facts: Facts) -> Bool {
  truth_of(rule.when, facts, law.definitions) == :unknown
    and rests_on(rule.when, question, facts, law.definitions)
}

pub spec fn duty_waits_for(rule: Rule, question: Id, law: Law, facts: Facts) -> Bool {
  truth_of_duty(rule, law, facts) == :unknown
    and (condition_waits_for(rule, question, law, facts) or any other in law.rules {
      other.replaces.has(rule.id) and condition_waits_for(other, question, law, facts)
    })
}

// The status says all that these facts settle, and names just the questions behind it.
pub spec fn is_status_of(status: Status, rule: Rule, law: Law, facts: Facts) -> Bool {
  match status {
    :applies => truth_of_duty(rule, law, facts) == :yes
    :awaits(questions) => truth_of_duty(rule, law, facts) == :unknown and every question: Id {
      questions.has(question) == duty_waits_for(rule, question, law, facts)
    }
    :ruled_out(questions) => truth_of(rule.when, facts, law.definitions) == :no
      and every question: Id {
        questions.has(question) == rests_on(rule.when, question, facts, law.definitions)
      }
    :replaced(id) => any other in law.rules {
      other.id == id
        and other.replaces.has(rule.id)
        and truth_of(other.when, facts, law.definitions) == :yes
    }
  }
}

pub fn status_of(rule: Rule, law: Law, known: Knowledge) -> Status {
  proved require identical(known.definitions, law.definitions)
  claim is_status_of(result, rule, law, known.facts)
  claim every world: World {
    if known.allows(world) { is_right(result, rule, law, world) }
  }

  own = known.verdict(rule.when)
  if own.truth == :no { return :ruled_out(own.questions) }

  replacers = law.replacers_of(rule.id)
  var verdicts = replacers.map(replacer => known.verdict(replacer.when))
  if verdicts.find_where(verdict => verdict.truth == :yes) is some(at) {
    return :replaced(replacers[at].id)
  }

  verdicts.push(own)
  if verdicts.all(verdict => verdict.truth != :unknown) { return :applies }
  :awaits(questions_behind(verdicts, :unknown))
}
