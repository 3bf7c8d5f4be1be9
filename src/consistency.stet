// Which sets of records make sense. Only claims use these definitions.
import time { Date }
import ./calendar { is_during }
import ./conditions { Condition, Definition, uses_criterion, uses_term }
import ./ids { Id }
import ./questions { Criterion, Question, can_be_asked_of }
import ./records { Event, Rule, Rulebook }

// What's in force on a day, and the rules of every day.
pub spec data Records {
  questions: List<Question>,
  definitions: List<Definition>,
  rules: List<Rule>,
  published: List<Rule>,
}

pub spec fn records_on(date: Date, books: [Rulebook]) -> Records {
  published = books.flat_map(book => book.rules)
  Records {
    questions: books.flat_map(book => book.questions),
    definitions: books
      .flat_map(book => book.definitions)
      .filter(definition => is_during(date, definition.in_force)),
    rules: published.filter(rule => is_during(date, rule.in_force)),
    published,
  }
}

pub spec fn Records.explain(self, condition: Condition) -> Bool {
  (every term: Id {
    if uses_term(condition, term) {
      any definition in @definitions { definition.id == term }
    }
  })
    and every id: Id {
      every criterion: Criterion {
        if uses_criterion(condition, id, criterion) {
          any question in @questions {
            question.id == id and can_be_asked_of(criterion, question.kind)
          }
        }
      }
    }
}

pub spec fn Records.explain_event(self, event: Event) -> Bool {
  match event {
    :start => true
    :step(id) => any rule in @published { rule.id == id }
    :answer(id) => any question in @questions { question.id == id and question.kind is :date }
  }
}

pub spec fn Records.explain_rules(self) -> Bool {
  every rule in @rules { @explain(rule.when) and @explain_event(rule.due.from) }
}

pub spec fn Records.have_unique_ids(self) -> Bool {
  @questions.all_distinct(question => question.id)
    and @definitions.all_distinct(definition => definition.id)
    and @rules.all_distinct(rule => rule.id)
}

// Each id has one meaning, and all that's referred to is there. This says nothing of circles.
pub spec fn Records.are_consistent(self) -> Bool {
  @have_unique_ids()
    and @explain_rules()
    and every definition in @definitions { @explain(definition.means) }
}

pub spec fn defines_by(definitions: [Definition], id: Id, other: Id) -> Bool {
  any definition in definitions { definition.id == id and uses_term(definition.means, other) }
}

// The step counts from the other, or is replaced by it.
pub spec fn step_depends_on(rules: [Rule], id: Id, other: Id) -> Bool {
  any rule in rules {
    (rule.id == id and rule.due.from == :step(other))
      or (rule.id == other and rule.replaces.has(id))
  }
}

pub spec fn Records.have_circle(self, circle: [Id]) -> Bool {
  circle.size > 0
    and ((every at, id in circle { defines_by(@definitions, id, circle[(at + 1) % circle.size]) })
      or every at, id in circle { step_depends_on(@rules, id, circle[(at + 1) % circle.size]) })
}
