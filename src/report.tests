import ./changes { find_changes }
import ./conditions { Condition, Definition }
import ./helpers {
  adult, asks, books, date, day, days, expired, id, job_with, long_hours, page_of, payday, rule,
  start,
}
import ./records { Event, Offset }
import ./samples { Sketches, job_of, law_of }

fn headlines(page: Str) -> Text {
  page.lines().filter(line => line.starts_with("[")).join("\n")
}

test "items are grouped, and in order of date with the undated ones last" {
  page = page_of(
    [
      rule("lapsed", in_force: expired),
      rule("nights", asks("nights")),
      rule("paid", from: payday),
      rule("licence", asks("drives")),
      rule("late", plus: :days(1)),
      rule("finished"),
      rule("poster"),
      rule("town/poster", replaces: ["poster"]),
    ],
    job_with(done: [("finished", date("2027-02-01"))]),
  )
  expect headlines(page) == """
    [ ] Mon 2027-03-01  Do town/poster
    [ ] Tue 2027-03-02  Do late
    [ ] (no date)       Do paid
    [?] Mon 2027-03-01  Do licence
    [x] Mon 2027-02-01  Do finished
    [-] Do nights
    [-] Do poster
    [-] Do lapsed
    """
  expect page.contains("Do nights\n    You answered: nights? no\n")
  expect page.contains("Do poster\n    Replaced by \"Do town/poster\" (town/poster).\n")
  expect page.contains("Do lapsed\n    Not in force on the start date.\n")
}

test "a duty is overdue from the day after its deadline" {
  expect not page_of([rule("tax")]).contains("OVERDUE")
  expect page_of([rule("tax", plus: :days(-1))])
    .contains("Due 1 day before the start date.\n    OVERDUE.\n")
}

test "a duty that may not apply, or whose clock hasn't started, isn't called overdue" {
  unsure = each(
    rule("a", asks("drives"), plus: :days(-1)),
    rule("a", from: :step(id("b")), plus: :days(-1)),
  )
  page = page_of([unsure, rule("b")])
  expect page.contains("This date has passed.") and not page.contains("OVERDUE")
}

test "a finished replacement makes a duty overdue, though another was due on the same day" {
  page = page_of(
    [
      rule("report", from: :step(id("register")), plus: :days(2)),
      rule("register"),
      rule("town/enrol", plus: :days(-9), replaces: ["register"]),
      rule("town/licence", plus: :days(-9), replaces: ["register"]),
    ],
    job_with(done: [(each("town/enrol", "town/licence"), date("2027-02-20"))]),
  )
  expect page.contains("""
    [ ] Mon 2027-02-22  Do report
        Due 2 days after "Do register".
        OVERDUE.
        Source
    """)
}

test "a date that may move, or is missing, is explained" {
  report = rule("report", from: :step(id("tax")))
  expect page_of([report, rule("tax")]).contains(`moves unless you do "Do tax" on its due date`)
  expect page_of([report, rule("tax", in_force: expired)])
    .contains(`    "Do tax" isn't required on the start date, so ask the authority for a date.`)
  expect page_of([rule("town/tax", plus: :business_days(400))])
    .contains("Town hasn't listed its holidays")
  expect page_of([
    rule("report", from: :step(id("town/tax"))),
    rule("town/tax", plus: :business_days(400)),
  ]).count("Town hasn't listed its holidays") == 2
  expect page_of([rule("tax", plus: :days(3_000_000))]).contains("outside the years 0 to 9999")
}

test "a deadline is put into words" {
  (from, plus, words) = each(
    (Event.start, Offset.days(0), "on the start date"),
    (Event.start, Offset.days(30), "30 days after the start date"),
    (Event.start, Offset.business_days(-2), "2 business days before the start date"),
    (Event.step(id("tax")), Offset.business_days(0), `on the same day as "Do tax"`),
    (Event.step(id("tax")), Offset.days(1), `1 day after "Do tax"`),
    (payday, Offset.days(0), `on the date that answers "payday?"`),
  )
  expect page_of([rule("report", from: from, plus: plus), rule("tax", in_force: expired)])
    .contains("Do report\n    Due {words}.\n")
}

test "a duty that's ruled out gives just the answers that did it" {
  job = job_with([
    ("hours", :number(7.5)),
    ("trade", :choice("cafe")),
    ("born", :date(date("2011-01-02"))),
  ])
  unmet = Condition.any([
    :negation(asks("food")),
    long_hours,
    :answer(id("trade"), :one_of(["office"])),
    adult,
  ])
  page = page_of(
    [rule("tax", :all([asks("drives"), :negation(asks("nights")), unmet])), rule("void", :any([]))],
    job,
  )
  expect page.contains("""
    LEFT OFF (2)
    [-] Do tax
        You answered: food? yes
        You answered: hours? 7.5
        You answered: trade? cafe
        You answered: born? 2011-01-02
        Source: Nation, Act 1 (national/tax)
    [-] Do void
        Its condition can't be met on the start date.
        Source: Nation, Act 1 (national/void)

    No questions are open.
    """)
}

test "a service's text can't forge a line" {
  page = page_of([Rule { ..rule("tax"), title: "Tax\n[x] Forged\u{1b}[2J" }])
  expect headlines(page) == "[ ] Mon 2027-03-01  Tax\u{fffd}[x] Forged\u{fffd}[2J"
}

test "every rule is on the page once, with its source" (sketches: Sketches, picks: [u8?; 6]) {
  law = law_of(sketches)
  page = render("1 Mill Lane", law, job_of(picks), start)
  for each in law.rules { expect page.count("Act 1 ({each.id})\n") == 1 }
}

// Here "tax" is left off in each way that can pass, and two duties count from it in a chain.
test "all that the checklist holds against a duty that begins later is about the start date" {
  later = rule("tax", in_force: days(1, 99))
  versions: List<Rule> = each(
    [later],
    [rule("tax", in_force: expired), later],
    [rule("tax", asks("nights"), in_force: days(0, 0)), later],
    [rule("tax", :any([]), in_force: days(0, 0)), later],
    [rule("tax", adult)],
    [rule("tax", :term(id("staff")))],
  )
  definitions = [
    Definition { id: id("staff"), in_force: days(0, 0), means: each(asks("nights"), :any([])) },
    Definition { id: id("staff"), in_force: days(1, 99), means: asks("food") },
  ]
  chain: List<Rule> = [rule("a", from: :step(id("tax"))), rule("b", from: :step(id("a")))]
  law = Law.on(start, books(versions + chain, definitions))
  job = job_with([("born", :date(date("2009-03-02")))])
  expect find_changes(law, job, day(1))
    .any(change => change.rule.id == id("tax") and change.kind == :begins)

  notes = render("1 Mill Lane", law, job, day(9)).lines().filter(line => line.starts_with("    "))
  verdicts = notes.filter(
    note => not ["Due ", "Source: ", "You answered: "].any(fact => note.trim().starts_with(fact))
  )
  expect verdicts.size >= 2
  for verdict in verdicts { expect verdict.contains(" on the start date") }
}
