// Which duties apply, which are left off, and which wait for an answer.
import ./conditions { Knowledge, World, holds, questions_behind }
import ./ids { Id }
import ./law { Law }
import ./records { Rule }

pub type Status =
  | applies
  | awaits(questions: Set<Id>)
  | ruled_out(by_questions: Set<Id>)
  | replaced(by_rule: Id)

pub table is_left_off(status: Status) -> Bool {
  :applies or :awaits(_)        => false
  :ruled_out(_) or :replaced(_) => true
}

// The employer really has this duty: its condition holds, and that of no rule that replaces it
// does.
pub spec fn is_owed(rule: Rule, law: Law, world: World) -> Bool {
  holds(rule.when, world) and every other in law.rules {
    if other.replaces.has(rule.id) { not holds(other.when, world) }
  }
}

// Acting on this status does the employer no harm, if that's how things really are.
pub spec fn is_right(status: Status, rule: Rule, law: Law, world: World) -> Bool {
  match status {
    :applies => is_owed(rule, law, world)
    :awaits(_) => true
    :ruled_out(_) => not holds(rule.when, world)
    :replaced(id) => any other in law.rules {
      other.id == id and other.replaces.has(rule.id) and holds(other.when, world)
    }
  }
}

pub fn status_of(rule: Rule, law: Law, known: Knowledge) -> Status {
  claim every world: World {
    if known.allows(world) { is_right(result, rule, law, world) }
  }

  own = known.verdict(rule.when)
  if own.truth == :no { return :ruled_out(own.questions) }

  replacers = law.replacers_of(rule.id)
  var verdicts = replacers.map(replacer => known.verdict(replacer.when))
  if verdicts.find_where(verdict => verdict.truth == :yes) is some(at) {
    return :replaced(replacers[at].id)
  }

  verdicts.push(own)
  if verdicts.all(verdict => verdict.truth != :unknown) { return :applies }
  :awaits(questions_behind(verdicts, :unknown))
}
