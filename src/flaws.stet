// Mistakes in the published records. Any reading of such records would be a guess, so they're
// refused.
import graph
import ./conditions { Condition, uses_criterion, uses_term }
import ./ids { Id, Name }
import ./questions { Criterion, Question, can_be_asked_of }
import ./records { Event, Rulebook }

pub type Flaw =
  | foreign(record: Id, publisher: Name)
  | repeated(record: Id)
  | missing(record: Id, needed: Id)
  | misused(record: Id, question: Id)
  | circular(List<Id>)

pub fn Flaw.message(self) -> Text {
  match self {
    :foreign(record, publisher) => "{publisher} publishes {record}, which isn't its own"
    :repeated(record) => "two versions of {record} are in force"
    :missing(record, needed) => "{record} refers to {needed}, which isn't in force here"
    :misused(record, question) => "{record} expects an answer that {question} can't have"
    :circular(records) =>
      "these depend on themselves: {records.map(record => "{record}").join(", ")}"
  }
}

pub spec fn owns_its_records(book: Rulebook) -> Bool {
  (every question in book.questions { question.id.authority == book.authority })
    and (every definition in book.definitions { definition.id.authority == book.authority })
    and every rule in book.rules { rule.id.authority == book.authority }
}

// An authority that could publish under another's id could replace a rule without saying so.
pub fn check_ownership(book: Rulebook) {
  claim succeeds == owns_its_records(book)
  claim never fails :circular(_)

  published = book.questions.map(question => question.id)
    + book.definitions.map(definition => definition.id)
    + book.rules.map(rule => rule.id)
  for id in published {
    if id.authority != book.authority { fail Flaw.foreign(id, book.authority) }
  }
}

pub fn check_unique(ids: [Id]) {
  claim succeeds == ids.all_distinct(id => id)
  claim never fails :circular(_)

  var seen = Set<Id>()
  for at, id in ids {
    invariant every other: Id { seen.has(other) == ids[..at].has(other) }

    if seen.has(id) { fail Flaw.repeated(id) }
    seen.add(id)
  }
}

// Orders the ids so that the first of each pair comes after the second.
pub fn in_order(ids: [Id], needs: [(Id, Id)]) -> List<Id> {
  claim if fails flaw {
    flaw is :circular(circle)
      and circle.size > 0
      and every at, id in circle { needs.has((id, circle[(at + 1) % circle.size])) }
  }

  match graph.dependency_order(ids, needs) {
    :sorted(order) => order
    :cycle(cycle) => {
      // The library's search isn't proved, so its answer is checked.
      if cycle.is_empty() { panic("a circle has a record on it") }
      pairs = Set.of(needs)
      for at, id in cycle {
        if not pairs.has((id, cycle[(at + 1) % cycle.size])) {
          panic("each record on a circle needs the next")
        }
      }

      fail Flaw.circular(cycle)
    }
  }
}

// What a record may refer to.
pub data Scope { questions: Map<Id, Question>, terms: Set<Id>, steps: Set<Id> }

pub spec fn Scope.covers(self, condition: Condition) -> Bool {
  (every term: Id {
    if uses_term(condition, term) { @terms.has(term) }
  })
    and every id: Id {
      every criterion: Criterion {
        if uses_criterion(condition, id, criterion) {
          @questions.get(id) is some(question) and can_be_asked_of(criterion, question.kind)
        }
      }
    }
}

pub spec fn Scope.covers_event(self, event: Event) -> Bool {
  match event {
    :start => true
    :step(id) => @steps.has(id)
    :answer(id) => @questions.get(id) is some(question) and question.kind is :date
  }
}

// Checks all that the condition refers to, and returns the terms among them.
pub fn Scope.check_condition(self, record: Id, condition: Condition) -> List<Id> fails Flaw {
  claim succeeds == @covers(condition)
  claim never fails :circular(_)
  claim if succeeds {
    every term: Id { result.has(term) == uses_term(condition, term) }
  }

  var used = List<Id>()
  match condition {
    :all(parts) | :any(parts) => for part in parts { used += @check_condition(record, part) }
    :negation(inner) => used += @check_condition(record, inner)
    :term(id) => {
      if not @terms.has(id) { fail Flaw.missing(record, id) }
      used.push(id)
    }
    :answer(id, criterion) => {
      question = @questions.get(id) else fail Flaw.missing(record, id)
      if not criterion.suits(question.kind) { fail Flaw.misused(record, id) }
    }
  }

  used
}

pub fn Scope.check_event(self, record: Id, event: Event) {
  claim succeeds == @covers_event(event)
  claim never fails :circular(_)

  match event {
    :start => {}
    :step(id) => if not @steps.has(id) { fail Flaw.missing(record, id) }
    :answer(id) => {
      question = @questions.get(id) else fail Flaw.missing(record, id)
      if question.kind is not :date { fail Flaw.misused(record, id) }
    }
  }
}
