// Conditions, and what can be said of them while some questions have no answer.
import json { Json }
import time { Date }
import ./calendar { Period }
import ./ids { Id }
import ./questions { Answer, Criterion, meets }

pub type Condition =
  | all(List<Condition>)
  | any(List<Condition>)
  | negation(Condition)
  | term(Id)
  | answer(Id, Criterion)

pub Condition is Json { negation as "not" }

pub const always = Condition.all([])

// Gives a term its meaning.
pub data Definition { id: Id, in_force: Period = Period {}, means: Condition }
pub Definition is Json

// What the employer has said about the job.
pub data Facts { start: Date, answers: Map<Id, Answer> }

pub type Truth = yes | no | unknown

// `questions` are those whose answers decided it, or if it's unknown, those that it waits for.
pub data Verdict { truth: Truth, questions: Set<Id> }

// ## What conditions refer to

pub spec fn uses_term(condition: Condition, term: Id) -> Bool {
  match condition {
    :all(parts) | :any(parts) => any part in parts { uses_term(part, term) }
    :negation(inner) => uses_term(inner, term)
    :term(id) => id == term
    :answer(_, _) => false
  }
}

// This doesn't look into the terms that it uses.
pub spec fn uses_criterion(condition: Condition, question: Id, criterion: Criterion) -> Bool {
  match condition {
    :all(parts) | :any(parts) => any part in parts { uses_criterion(part, question, criterion) }
    :negation(inner) => uses_criterion(inner, question, criterion)
    :term(_) => false
    :answer(id, wanted) => id == question and wanted == criterion
  }
}

pub spec fn asks_age(condition: Condition, question: Id) -> Bool {
  any criterion: Criterion {
    criterion is :years_ago_at_least(_) and uses_criterion(condition, question, criterion)
  }
}

// Whether it asks how many years ago this question's answer was, leaving aside the terms it uses.
pub fn Condition.counts_years_since(self, question: Id) -> Bool {
  claim result == asks_age(self, question)

  match self {
    :all(parts) | :any(parts) => parts.any(part => part.counts_years_since(question))
    :negation(inner) => inner.counts_years_since(question)
    :term(_) => false
    :answer(id, criterion) => id == question and criterion is :years_ago_at_least(_)
  }
}

// ## What conditions mean

// One way that things might really be, with nothing unknown. `terms` are those that hold.
pub data World { start: Date, answers: Map<Id, Answer>, terms: Set<Id> }

pub spec fn holds(condition: Condition, world: World) -> Bool {
  match condition {
    :all(parts) => every part in parts { holds(part, world) }
    :any(parts) => any part in parts { holds(part, world) }
    :negation(inner) => not holds(inner, world)
    :term(id) => world.terms.has(id)
    :answer(id, criterion) =>
      world.answers.get(id) is some(answer) and meets(answer, criterion, world.start)
  }
}

spec fn has_facts(world: World, facts: Facts) -> Bool {
  world.start == facts.start
    and every id, answer in facts.answers { world.answers.get(id) == answer }
}

// The world has the known facts, and each term in it means what its definition says.
pub spec fn is_possible(world: World, facts: Facts, definitions: [Definition]) -> Bool {
  has_facts(world, facts) and every definition in definitions {
    world.terms.has(definition.id) == holds(definition.means, world)
  }
}

pub spec fn agrees(truth: Truth, actual: Bool) -> Bool {
  match truth {
    :yes => actual
    :no => not actual
    :unknown => true
  }
}

// ## What can be said while some questions are open

// This only shows that the recursions below end.
pub spec fn part_count(condition: Condition) -> Int {
  claim result >= 1

  match condition {
    :all(parts) | :any(parts) => 1 + parts.sum(part => part_count(part))
    :negation(inner) => 1 + part_count(inner)
    :term(_) | :answer(_, _) => 1
  }
}

// Each part is judged alone. A term has the meaning that `definitions` gives it, and that may use
// only the definitions before its own.
pub spec fn truth_of(condition: Condition, facts: Facts, definitions: [Definition]) -> Truth {
  decreases (definitions.size, part_count(condition))

  match condition {
    :all(parts) => {
      if any part in parts { truth_of(part, facts, definitions) == :no } { return :no }
      if any part in parts { truth_of(part, facts, definitions) == :unknown } { return :unknown }
      :yes
    }
    :any(parts) => {
      if any part in parts { truth_of(part, facts, definitions) == :yes } { return :yes }
      if any part in parts { truth_of(part, facts, definitions) == :unknown } { return :unknown }
      :no
    }
    :negation(inner) => match truth_of(inner, facts, definitions) {
      :yes => :no
      :no => :yes
      :unknown => :unknown
    }
    :term(id) => {
      last = definitions.last() else return :no  // The code panics at a term that isn't defined.
      earlier = definitions[..definitions.size - 1]
      truth_of(if last.id == id { last.means } else { condition }, facts, earlier)
    }
    :answer(id, criterion) => {
      answer = facts.answers.get(id) else return :unknown
      if meets(answer, criterion, facts.start) { :yes } else { :no }
    }
  }
}

// The question is a reason for the condition's truth: its answer decided it, or its lack of one
// leaves it unknown.
pub spec fn rests_on(
  condition: Condition,
  question: Id,
  facts: Facts,
  definitions: [Definition],
) -> Bool {
  decreases (definitions.size, part_count(condition))

  match condition {
    :all(parts) | :any(parts) => any part in parts {
      truth_of(part, facts, definitions) == truth_of(condition, facts, definitions)
        and rests_on(part, question, facts, definitions)
    }
    :negation(inner) => rests_on(inner, question, facts, definitions)
    :term(id) => {
      last = definitions.last() else return false
      earlier = definitions[..definitions.size - 1]
      rests_on(if last.id == id { last.means } else { condition }, question, facts, earlier)
    }
    :answer(id, _) => id == question
  }
}

pub spec fn is_verdict_on(
  verdict: Verdict,
  condition: Condition,
  facts: Facts,
  definitions: [Definition],
) -> Bool {
  verdict.truth == truth_of(condition, facts, definitions)
    and (every question: Id {
      verdict.questions.has(question) == rests_on(condition, question, facts, definitions)
    })
}

// A condition waits only for questions that have no answer, and is decided only by those that do.
pub proof fn reasons_are_real(
  condition: Condition,
  question: Id,
  facts: Facts,
  definitions: [Definition],
) {
  decreases (definitions.size, part_count(condition))
  claim if rests_on(condition, question, facts, definitions) {
    facts.answers.has(question) == (truth_of(condition, facts, definitions) != :unknown)
  }

  if condition is :all(parts) | :any(parts) {
    prove every part in parts {
      if rests_on(part, question, facts, definitions) {
        facts.answers.has(question) == (truth_of(part, facts, definitions) != :unknown)
      }
    } by {
      reasons_are_real(part, question, facts, definitions)
    }
  }

  if condition is :negation(inner) { reasons_are_real(inner, question, facts, definitions) }
  if condition is :term(id) and definitions.last() is some(last) {
    earlier = definitions[..definitions.size - 1]
    reasons_are_real(if last.id == id { last.means } else { condition }, question, facts, earlier)
  }
}

// No condition is unknown with nothing to wait for.
pub proof fn unknown_has_a_reason(condition: Condition, facts: Facts, definitions: [Definition]) {
  decreases (definitions.size, part_count(condition))
  claim if truth_of(condition, facts, definitions) == :unknown {
    any question: Id { rests_on(condition, question, facts, definitions) }
  }
}

// ## Working them out

// The facts, and what follows from them for each defined term.
pub type Knowledge {
  pub readonly facts: Facts,
  pub readonly definitions: ProofOnly<List<Definition>>,
  terms: Map<Id, Verdict>,
}
  claim every id, verdict in @terms { is_verdict_on(verdict, :term(id), @facts, @definitions) }

pub spec fn Knowledge.allows(self, world: World) -> Bool {
  has_facts(world, @facts)
    and every id, verdict in @terms { agrees(verdict.truth, world.terms.has(id)) }
}

// Each definition has to come after those that it uses.
pub fn Knowledge.new(facts: Facts, definitions: [Definition]) -> Knowledge {
  claim every world: World {
    if is_possible(world, facts, definitions) { result.allows(world) }
  }

  claim identical(result.facts, facts) and identical(result.definitions, definitions)

  var known = Knowledge { facts, definitions: proof_only([]), terms: Map() }
  for at, definition in definitions {
    invariant identical(known.facts, facts) and identical(known.definitions, definitions[..at])

    known.define(definition)
  }

  known
}

fn Knowledge.define(edit self, definition: Definition) {
  @terms[definition.id] = @verdict(definition.means)
  @definitions = proof_only(@definitions + [definition])
}

pub fn Knowledge.verdict(self, condition: Condition) -> Verdict {
  claim result.truth == truth_of(condition, @facts, @definitions)

  claim every question: Id {
    result.questions.has(question) == rests_on(condition, question, @facts, @definitions)
  }

  // A yes or a no is right however the open questions are answered.
  claim every world: World {
    if @allows(world) { agrees(result.truth, holds(condition, world)) }
  }

  match condition {
    :all(parts) | :any(parts) => {
      verdicts = parts.map(part => @verdict(part))
      prove every at, part in parts { verdicts[at].truth == truth_of(part, @facts, @definitions) }
      prove every truth: Truth {
        (any verdict in verdicts { verdict.truth == truth })
          == any part in parts { truth_of(part, @facts, @definitions) == truth }
      }

      combine(verdicts, decisive: if condition is :all(_) { :no } else { :yes })
    }
    :negation(inner) => {
      verdict = @verdict(inner)
      Verdict { ..verdict, truth: opposite(verdict.truth) }
    }
    :term(id) => @terms.get(id) else panic("a term is defined before it's used")
    :answer(id, criterion) => Verdict {
      truth: @facts.truth(id, criterion),
      questions: Set.of([id]),
    }
  }
}

fn Facts.truth(self, question: Id, criterion: Criterion) -> Truth {
  answer = @answers.get(question) else return :unknown
  if criterion.is_met_by(answer, @start) { :yes } else { :no }
}

table opposite(truth: Truth) -> Truth {
  :yes     => :no
  :no      => :yes
  :unknown => :unknown
}

// One part with the decisive truth settles the whole, whatever the other parts are.
fn combine(parts: [Verdict], decisive: Truth) -> Verdict {
  claim every question: Id {
    result.questions.has(question)
      == any part in parts { part.truth == result.truth and part.questions.has(question) }
  }

  truth = if parts.any(part => part.truth == decisive) {
    decisive
  } else if parts.any(part => part.truth == :unknown) {
    Truth.unknown
  } else {
    opposite(decisive)
  }

  Verdict { truth, questions: questions_behind(parts, truth) }
}

// The questions of all the verdicts that have this truth.
pub fn questions_behind(verdicts: [Verdict], truth: Truth) -> Set<Id> {
  claim every question: Id {
    result.has(question)
      == any verdict in verdicts { verdict.truth == truth and verdict.questions.has(question) }
  }

  var found = Set<Id>()
  for verdict in verdicts {
    if verdict.truth == truth { found.add_all(verdict.questions) }
  }

  found
}
