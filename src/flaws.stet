// Mistakes in the published records. Any reading of such records would be a guess, so they're
// refused.
import graph
import ./conditions { Condition }
import ./ids { Id, Name }
import ./questions { Question }
import ./records { Event, Rulebook }

pub type Flaw =
  | foreign(record: Id, publisher: Name)
  | repeated(record: Id)
  | missing(record: Id, needed: Id)
  | misused(record: Id, question: Id)
  | circular(List<Id>)

pub fn Flaw.message(self) -> Text {
  match self {
    :foreign(record, publisher) => "{publisher} publishes {record}, which isn't its own"
    :repeated(record) => "two versions of {record} are in force"
    :missing(record, needed) => "{record} refers to {needed}, which isn't in force here"
    :misused(record, question) => "{record} expects an answer that {question} can't have"
    :circular(records) =>
      "these depend on themselves: {records.map(record => "{record}").join(", ")}"
  }
}

// An authority that could publish under another's id could replace a rule without saying so.
pub fn check_ownership(book: Rulebook) {
  published = book.questions.map(question => question.id)
    + book.definitions.map(definition => definition.id)
    + book.rules.map(rule => rule.id)
  for id in published {
    if id.authority != book.authority { fail Flaw.foreign(id, book.authority) }
  }
}

pub fn check_unique(ids: [Id]) {
  var seen = Set<Id>()
  for id in ids {
    if seen.has(id) { fail Flaw.repeated(id) }
    seen.add(id)
  }
}

// Orders the ids so that the first of each pair comes after the second.
pub fn in_order(ids: [Id], needs: [(Id, Id)]) -> List<Id> {
  match graph.dependency_order(ids, needs) {
    :sorted(order) => order
    :cycle(cycle) => fail Flaw.circular(cycle)
  }
}

// What a record may refer to.
pub data Scope { questions: Map<Id, Question>, terms: Set<Id>, steps: Set<Id> }

// Checks all that the condition refers to, and returns the terms among them.
pub fn Scope.check_condition(self, record: Id, condition: Condition) -> List<Id> fails Flaw {
  var used = List<Id>()
  match condition {
    :all(parts) | :any(parts) => for part in parts { used += @check_condition(record, part) }
    :negation(inner) => used += @check_condition(record, inner)
    :term(id) => {
      if not @terms.has(id) { fail Flaw.missing(record, id) }
      used.push(id)
    }
    :answer(id, criterion) => {
      question = @questions.get(id) else fail Flaw.missing(record, id)
      if not criterion.suits(question.kind) { fail Flaw.misused(record, id) }
    }
  }

  used
}

pub fn Scope.check_event(self, record: Id, event: Event) {
  match event {
    :start => {}
    :step(id) => if not @steps.has(id) { fail Flaw.missing(record, id) }
    :answer(id) => {
      question = @questions.get(id) else fail Flaw.missing(record, id)
      if question.kind is not :date { fail Flaw.misused(record, id) }
    }
  }
}
