// The records of all the authorities over a workplace, as they stand on one day.
import time { Date }
import ./calendar { is_during }
import ./conditions { Condition, Definition }
import ./consistency { Records, defines_by, step_depends_on, records_on }
import ./flaws { Scope, check_ownership, check_unique, in_order, owns_its_records }
import ./ids { Id }
import ./questions { Question }
import ./records { Event, Rule, Rulebook }

// A deadline can count from a step that has no rule in force, if another rule replaces it.
pub data Step { id: Id, rule: Rule? }

pub type Law {
  pub readonly books: List<Rulebook>,
  pub readonly questions: Map<Id, Question>,
  // Each comes after those that it uses.
  pub readonly definitions: List<Definition>,
  pub readonly rules: List<Rule>,
  // Each comes after those that replace it, and the one that its deadline counts from.
  pub readonly steps: List<Step>,
  replacers: Map<Id, List<Rule>>,
}
  claim is_index_of(@replacers, @rules)
  claim @rules.all_distinct(rule => rule.id)
  claim @books.all_distinct(book => book.authority)
    and every book in @books { owns_its_records(book) }
  claim every rule in @rules {
    any book in @books { book.rules.has(rule) }
  }
  claim every id, question in @questions { question.id == id }
  claim every step in @steps { is_step_among(step, @rules) }

// The step has the rule with its id, if there is one.
pub spec fn is_step_among(step: Step, rules: [Rule]) -> Bool {
  match step.rule {
    some(rule) => rule.id == step.id and rules.has(rule)
    none => every rule in rules { rule.id != step.id }
  }
}

spec fn is_index_of(replacers: Map<Id, List<Rule>>, rules: [Rule]) -> Bool {
  (every id, found in replacers { found == rules.filter(rule => rule.replaces.has(id)) })
    and every rule in rules {
      every id in rule.replaces { replacers.has(id) }
    }
}

// The law has the rules that are in force on this day, and only definitions that are. Leaving aside
// circles, that day's records have no flaw.
pub spec fn is_law_on(law: Law, date: Date) -> Bool {
  records = records_on(date, law.books)
  records.are_consistent()
    and law.rules == records.rules
    and every definition in law.definitions { records.definitions.has(definition) }
}

pub fn Law.on(date: Date, books: [Rulebook]) -> Law {
  proved require books.all_distinct(book => book.authority)
  spec records = records_on(date, books)
  spec are_sound = (every book in books { owns_its_records(book) }) and records.are_consistent()
  claim if succeeds {
    are_sound and result.books == books and is_law_on(result, date)
  }

  // Sound records are refused only for a circle that's really there.
  claim if fails flaw {
    if flaw is :circular(circle) { records.have_circle(circle) } else { not are_sound }
  }

  claim if succeeds {
    every question in records.questions { result.questions.get(question.id) == question }
  }

  // The rules are exactly the published ones that are in force.
  claim if succeeds {
    every book in books {
      every rule in book.rules {
        if is_during(date, rule.in_force) { result.rules.has(rule) }
      }
    }
  }

  claim if succeeds {
    every rule in result.rules {
      is_during(date, rule.in_force) and any book in books { book.rules.has(rule) }
    }
  }

  claim if succeeds {
    every definition in result.definitions {
      is_during(date, definition.in_force)
        and any book in books { book.definitions.has(definition) }
    }
  }

  for book in books { check_ownership(book) }

  published = books.flat_map(book => book.rules)
  rules = published.filter(rule => rule.in_force.has(date))
  definitions =
    books.flat_map(book => book.definitions).filter(definition => definition.in_force.has(date))
  questions = books.flat_map(book => book.questions)
  prove every definition in definitions {
    is_during(date, definition.in_force) and any book in books { book.definitions.has(definition) }
  }

  prove identical(records, Records { questions, definitions, rules, published })
  scope = checked_scope(questions, definitions, rules, published)

  Law {
    books,
    questions: scope.questions,
    definitions: ordered_definitions(definitions, scope),
    rules,
    steps: ordered_steps(rules, scope),
    replacers: index_replacers(rules),
  }
}

// Whether the same rules and definitions are in force on both days.
pub fn have_same_records(first: Date, second: Date, books: [Rulebook]) -> Bool {
  claim if result {
    identical(records_on(first, books), records_on(second, books))
  } by {
    filter_same(
      books.flat_map(book => book.rules),
      rule => is_during(first, rule.in_force),
      rule => is_during(second, rule.in_force),
    )
    filter_same(
      books.flat_map(book => book.definitions),
      term => is_during(first, term.in_force),
      term => is_during(second, term.in_force),
    )
  }

  books.all(
    book => book.rules.all(rule => rule.in_force.has(first) == rule.in_force.has(second))
      and book.definitions.all(term => term.in_force.has(first) == term.in_force.has(second))
  )
}

// The rules in force that say they replace this one, whether or not their conditions are met.
pub fn Law.replacers_of(self, id: Id) -> [Rule] { @replacers.get(id) else return [] }

pub fn Law.issuer(self, id: Id) -> read Rulebook {
  claim @books.has(result) and result.authority == id.authority

  @books.first_where(book => book.authority == id.authority)
    else panic("a record is its publisher's own")
}

// The rule's version that's in force on a day, or else the last one that was, or else any.
pub fn Law.version_on(self, day: Date, id: Id) -> Rule {
  var versions = List<Rule>()
  for rule in @issuer(id).rules {
    if rule.id != id { continue }
    if rule.in_force.has(day) { return rule }
    versions.push(rule)
  }

  versions
      .filter(rule => rule.in_force.through is some(last) and last < day)
      .max_by(rule => rule.in_force.through else day)
    else versions[0]
}

// One version of each rule that has none in force.
pub fn Law.rules_out_of_force(self) -> List<Rule> {
  claim result.all_distinct(lapsed => lapsed.id)
  claim every lapsed in result {
    every rule in @rules { rule.id != lapsed.id }
  }

  claim every lapsed in result {
    any book in @books { book.rules.has(lapsed) }
  }

  claim every book in @books {
    every published in book.rules {
      any rule in @rules + result { rule.id == published.id }
    }
  }

  var seen = Set.of(@rules.map(rule => rule.id)), found = List<Rule>()
  published = @books.flat_map(book => book.rules)
  for at, rule in published {
    invariant every id: Id {
      seen.has(id)
        == ((any other in @rules { other.id == id }) or any other in found { other.id == id })
    }

    invariant every earlier in published[..at] { seen.has(earlier.id) }

    invariant found.all_distinct(lapsed => lapsed.id)

    if not seen.has(rule.id) { found.push(rule) }
    seen.add(rule.id)
  }

  found
}

// Checks all but the conditions of the definitions, and returns what those may refer to.
fn checked_scope(
  questions: [Question],
  definitions: [Definition],
  rules: [Rule],
  published: [Rule],
) -> Scope {
  spec records = Records { questions, definitions, rules, published }
  claim succeeds == (records.have_unique_ids() and records.explain_rules())
  claim never fails :circular(_)
  claim if succeeds {
    every question in questions { result.questions.get(question.id) == question }
  }

  claim if succeeds {
    every id, question in result.questions { question.id == id }
  }

  claim if succeeds {
    every condition: Condition { result.covers(condition) == records.explain(condition) }
  }

  check_unique(rules.map(rule => rule.id))
  check_unique(definitions.map(definition => definition.id))
  check_unique(questions.map(question => question.id))

  scope = Scope {
    questions: Map.of(questions, question => (question.id, question)),
    terms: Set.of(definitions.map(definition => definition.id)),
    steps: Set.of(published.map(rule => rule.id)),
  }

  prove records.have_unique_ids()
  prove every term: Id {
    scope.terms.has(term) == any definition in definitions { definition.id == term }
  }

  prove every condition: Condition { scope.covers(condition) == records.explain(condition) }
  prove every event: Event { scope.covers_event(event) == records.explain_event(event) }
  for rule in rules {
    _ = scope.check_condition(rule.id, rule.when)
    scope.check_event(rule.id, rule.due.from)
  }

  scope
}

fn index_replacers(rules: [Rule]) -> Map<Id, List<Rule>> {
  claim is_index_of(result, rules)

  var index = Map<Id, List<Rule>>()
  replaced = rules.flat_map(rule => rule.replaces)
  for at, id in replaced {
    invariant every earlier in replaced[..at] { index.has(earlier) }

    index[id] = rules.filter(rule => rule.replaces.has(id))
  }

  index
}

fn ordered_definitions(definitions: [Definition], scope: Scope) -> List<Definition> {
  claim if succeeds {
    every definition in definitions { scope.covers(definition.means) }
  }

  claim if fails flaw {
    if flaw is :circular(circle) {
      circle.size > 0
        and every at, id in circle { defines_by(definitions, id, circle[(at + 1) % circle.size]) }
    } else {
      any definition in definitions { not scope.covers(definition.means) }
    }
  }

  claim if succeeds {
    every definition in result { definitions.has(definition) }
  }

  var needs = List<(Id, Id)>()
  for definition in definitions {
    for term in scope.check_condition(definition.id, definition.means) {
      needs.push((definition.id, term))
    }
  }

  by_id = Map.of(definitions, definition => (definition.id, definition))
  in_order(by_id.keys(), needs).map(id => by_id[id])
}

// This also refuses rules that replace each other, which would leave them all off.
fn ordered_steps(rules: [Rule], scope: Scope) -> List<Step> {
  claim if succeeds {
    every step in result { is_step_among(step, rules) }
  }

  claim if fails flaw {
    flaw is :circular(circle)
      and circle.size > 0
      and every at, id in circle { step_depends_on(rules, id, circle[(at + 1) % circle.size]) }
  }

  var needs = List<(Id, Id)>()
  for rule in rules {
    if rule.due.from is :step(earlier) { needs.push((rule.id, earlier)) }
    for replaced in rule.replaces {
      if scope.steps.has(replaced) { needs.push((replaced, rule.id)) }
    }
  }

  by_id = Map.of(rules, rule => (rule.id, rule))
  in_order(scope.steps.keys(), needs).map(id => Step { id, rule: by_id.get(id) })
}
