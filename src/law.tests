import ./calendar { Period }
import ./conditions { always }
import ./flaws { Flaw }
import ./helpers { asks, books, date, day, expired, id, rule, start }

fn flaw_in(rules: [Rule], definitions: [Definition] = []) -> Flaw? {
  _ = Law.on(start, books(rules, definitions)) catch flaw { return flaw }
  none
}

test "the versions that are in force on the day are chosen" {
  earlier = rule("tax", in_force: expired)
  later = rule("tax", when: :term(id("staff")), in_force: Period { from: start })
  old_staff = Definition { id: id("staff"), in_force: expired, means: always }
  new_staff = Definition { id: id("staff"), in_force: Period { from: start }, means: asks("food") }
  published = books([earlier, later], [old_staff, new_staff])

  before = Law.on(date("2027-02-28"), published)
  expect before.rules == [earlier] and before.definitions == [old_staff]
  after = Law.on(start, published)
  expect after.rules == [later] and after.definitions == [new_staff]
  expect after.rules_out_of_force().is_empty()
}

test "a rule with no version in force is reported once" {
  earlier = rule("tax", in_force: expired)
  later = rule("tax", in_force: Period { from: date("2027-03-02") })
  expect Law.on(start, books([earlier, later])).rules_out_of_force() == [earlier]
}

test "a day's version is the one in force, or else the last that was" {
  versions = [
    rule("tax", in_force: Period { from: day(7), through: day(8) }),
    rule("tax", in_force: Period { from: day(1), through: day(2) }),
    rule("tax", in_force: Period { from: day(4), through: day(4) }),
  ]
  law = Law.on(start, books(versions))
  for offset, at in [0, 1, 1, 1, 2, 2, 2, 0, 0, 0] {
    expect law.version_on(day(offset), id("tax")) == versions[at]
  }
}

test "a definition comes after those that it uses" {
  outer = Definition { id: id("outer"), means: :negation(:any([:term(id("town/inner"))])) }
  inner = Definition { id: id("town/inner"), means: always }
  expect Law.on(start, books([], [outer, inner])).definitions == [inner, outer]
}

test "two versions can't be in force at once" {
  staff = Definition { id: id("staff"), means: always }
  expect flaw_in([rule("tax"), rule("tax", asks("food"))]) == :repeated(id("tax"))
  expect flaw_in([], [staff, staff]) == :repeated(id("staff"))
}

test "two questions can't share an id" {
  var published = books([])
  published[0].questions.push(Question { id: id("food"), text: "Meals?", kind: :yes_no })
  expect Law.on(start, published) fails Flaw.repeated(_)
}

test "each flaw is put into words" {
  (flaw, words) = each(
    (Flaw.foreign(id("tax"), "town"), "town publishes national/tax, which isn't its own"),
    (Flaw.repeated(id("tax")), "two versions of national/tax are in force"),
    (
      Flaw.misused(id("tax"), id("food")),
      "national/tax expects an answer that national/food can't have",
    ),
    (Flaw.circular([id("a"), id("b")]), "these depend on themselves: national/a, national/b"),
  )
  expect flaw.message() == words
}

test "a town can't publish a national rule" {
  var published = books([])
  published[1].rules.push(rule("tax"))
  expect Law.on(start, published) fails :foreign(_, "town")
}

test "what a record refers to has to be there" {
  missing = Flaw.missing(id("tax"), id("x"))
  lapsed = Definition { id: id("x"), in_force: expired, means: always }
  expect flaw_in([rule("tax", :all([asks("x")]))]) == missing
  expect flaw_in([rule("tax", :term(id("x")))], [lapsed]) == missing
  expect flaw_in([rule("tax", from: :step(id("x")))]) == missing
  expect flaw_in([rule("tax", from: :answer(id("x")))]) == missing
  expect flaw_in([], [Definition { id: id("tax"), means: asks("x") }]) == missing
}

test "a rule may replace one from somewhere else" {
  expect flaw_in([rule("town/tax", replaces: ["village/tax", "repealed"])]) is none
}

test "a question has to be of the kind that a record expects" {
  expect flaw_in([rule("tax", asks("hours"))]) == :misused(id("tax"), id("hours"))
  expect flaw_in([rule("tax", from: :answer(id("food")))]) == :misused(id("tax"), id("food"))
}

test "circles of definitions, replacements and deadlines are refused" {
  expect flaw_in([], [Definition { id: id("a"), means: :term(id("a")) }]) == :circular([id("a")])
  expect flaw_in([rule("a", replaces: ["a"])]) == :circular([id("a")])
  expect flaw_in([rule("a", replaces: ["town/b"]), rule("town/b", replaces: ["a"])])
    is some(:circular(_))
  expect flaw_in([rule("a", from: :step(id("b"))), rule("b", from: :step(id("a")))])
    is some(:circular(_))
  expect flaw_in([rule("a"), rule("b", from: :step(id("a")), replaces: ["a"])])
    is some(:circular(_))
}

test "definitions are all kept and put in order, unless they form a circle" {
  names = ["a", "b", "c"]
  links = each(0..512)
  uses = List.filled_by(3, at => [0, 1, 2].filter(other => (links >> (3 * at + other)) & 1 == 1))
  definitions = List.filled_by(3, at => Definition {
    id: id(names[at]),
    means: :all(uses[at].map(other => Condition.term(id(names[other])))),
  })

  // Three steps among three definitions have to visit one of them twice.
  if uses.any(first => first.any(second => uses[second].any(third => not uses[third].is_empty()))) {
    expect flaw_in([], definitions) is some(:circular(_))
  } else {
    ordered = Law.on(start, books([], definitions)).definitions
    places = definitions.map(definition => ordered.find(definition) else panic("none is dropped"))
    for at in 0..3 { expect uses[at].all(other => places[other] < places[at]) }
  }
}
