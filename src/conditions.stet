// Conditions, and what can be said of them while some questions have no answer.
import json { Json }
import time { Date }
import ./calendar { Period }
import ./ids { Id }
import ./questions { Answer, Criterion, meets }

pub type Condition =
  | all(List<Condition>)
  | any(List<Condition>)
  | negation(Condition)
  | term(Id)
  | answer(Id, Criterion)

pub Condition is Json { negation as "not" }

pub const always = Condition.all([])

// Gives a term its meaning.
pub data Definition { id: Id, in_force: Period = Period {}, means: Condition }
pub Definition is Json

// What the employer has said about the job.
pub data Facts { start: Date, answers: Map<Id, Answer> }

pub type Truth = yes | no | unknown

// `questions` are those whose answers decided it, or if it's unknown, those that it waits for.
pub data Verdict { truth: Truth, questions: Set<Id> }

// ## What conditions mean

// One way that things might really be, with nothing unknown. `terms` are those that hold.
pub data World { start: Date, answers: Map<Id, Answer>, terms: Set<Id> }

pub spec fn holds(condition: Condition, world: World) -> Bool {
  match condition {
    :all(parts) => every part in parts { holds(part, world) }
    :any(parts) => any part in parts { holds(part, world) }
    :negation(inner) => not holds(inner, world)
    :term(id) => world.terms.has(id)
    :answer(id, criterion) =>
      world.answers.get(id) is some(answer) and meets(answer, criterion, world.start)
  }
}

spec fn has_facts(world: World, facts: Facts) -> Bool {
  world.start == facts.start
    and every id, answer in facts.answers { world.answers.get(id) == answer }
}

// The world has the known facts, and each term in it means what its definition says.
pub spec fn is_possible(world: World, facts: Facts, definitions: [Definition]) -> Bool {
  has_facts(world, facts) and every definition in definitions {
    world.terms.has(definition.id) == holds(definition.means, world)
  }
}

pub spec fn agrees(truth: Truth, actual: Bool) -> Bool {
  match truth {
    :yes => actual
    :no => not actual
    :unknown => true
  }
}

// ## Working them out

// The facts, and what follows from them for each defined term.
pub type Knowledge { facts: Facts, terms: Map<Id, Verdict> }

pub spec fn Knowledge.allows(self, world: World) -> Bool {
  has_facts(world, @facts)
    and every id, verdict in @terms { agrees(verdict.truth, world.terms.has(id)) }
}

// Each definition has to come after those that it uses.
pub fn Knowledge.new(facts: Facts, definitions: [Definition]) -> Knowledge {
  claim every world: World {
    if is_possible(world, facts, definitions) { result.allows(world) }
  }

  var known = Knowledge { facts, terms: Map() }
  for definition in definitions { known.terms[definition.id] = known.verdict(definition.means) }

  known
}

pub fn Knowledge.verdict(self, condition: Condition) -> Verdict {
  // A yes or a no is right however the open questions are answered.
  claim every world: World {
    if @allows(world) { agrees(result.truth, holds(condition, world)) }
  }

  match condition {
    :all(parts) => combine(parts.map(part => @verdict(part)), decisive: :no)
    :any(parts) => combine(parts.map(part => @verdict(part)), decisive: :yes)
    :negation(inner) => {
      verdict = @verdict(inner)
      Verdict { ..verdict, truth: opposite(verdict.truth) }
    }
    :term(id) => @terms.get(id) else panic("a term is defined before it's used")
    :answer(id, criterion) => Verdict {
      truth: @facts.truth(id, criterion),
      questions: Set.of([id]),
    }
  }
}

fn Facts.truth(self, question: Id, criterion: Criterion) -> Truth {
  answer = @answers.get(question) else return :unknown
  if criterion.is_met_by(answer, @start) { :yes } else { :no }
}

table opposite(truth: Truth) -> Truth {
  :yes     => :no
  :no      => :yes
  :unknown => :unknown
}

// One part with the decisive truth settles the whole, whatever the other parts are.
fn combine(parts: [Verdict], decisive: Truth) -> Verdict {
  truth = if parts.any(part => part.truth == decisive) {
    decisive
  } else if parts.any(part => part.truth == :unknown) {
    Truth.unknown
  } else {
    opposite(decisive)
  }

  Verdict { truth, questions: questions_behind(parts, truth) }
}

// The questions of all the verdicts that have this truth.
pub fn questions_behind(verdicts: [Verdict], truth: Truth) -> Set<Id> {
  var found = Set<Id>()
  for verdict in verdicts {
    if verdict.truth == truth { found.add_all(verdict.questions) }
  }

  found
}
