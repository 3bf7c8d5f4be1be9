import ./changes { look_ahead }
import ./conditions { Condition }
import ./helpers { asks, books, date, day, days, expired, facts, id, rule, start }
import ./records { Event, Offset }
import ./samples { Sketches, job_of, law_of }

fn page_of(rules: [Rule], job: Job = Job { facts: facts() }) -> Text {
  render("1 Mill Lane", Law.on(start, books(rules)), job, today: start)
}

fn headlines(page: Str) -> Text {
  page.lines().filter(line => line.starts_with("[")).join("\n")
}

test "items are grouped, and in order of date with the undated ones last" {
  page = page_of(
    [
      rule("lapsed", in_force: expired),
      rule("nights", asks("nights")),
      rule("paid", from: :answer(id("payday"))),
      rule("licence", asks("drives")),
      rule("late", plus: :days(1)),
      rule("finished"),
      rule("poster"),
      rule("town/poster", replaces: ["poster"]),
    ],
    Job { facts: facts(), done: Map.of_pairs([(id("finished"), date("2027-02-01"))]) },
  )
  expect headlines(page) == """
    [ ] Mon 2027-03-01  Do town/poster
    [ ] Tue 2027-03-02  Do late
    [ ] (no date)       Do paid
    [?] Mon 2027-03-01  Do licence
    [x] Mon 2027-02-01  Do finished
    [-] Do nights
    [-] Do poster
    [-] Do lapsed
    """
  expect page.contains("Do nights\n    You answered: nights? no\n")
  expect page.contains("Do poster\n    Replaced by \"Do town/poster\" (town/poster).\n")
  expect page.contains("Do lapsed\n    Not in force on the start date.\n")
}

test "a duty is overdue from the day after its deadline" {
  expect not page_of([rule("tax")]).contains("OVERDUE")
  expect page_of([rule("tax", plus: :days(-1))])
    .contains("Due 1 day before the start date.\n    OVERDUE.\n")
}

test "a duty that may not apply, or whose clock hasn't started, isn't called overdue" {
  unsure = each(
    rule("a", asks("drives"), plus: :days(-1)),
    rule("a", from: :step(id("b")), plus: :days(-1)),
  )
  page = page_of([unsure, rule("b")])
  expect page.contains("This date has passed.") and not page.contains("OVERDUE")
}

test "a finished replacement makes a duty overdue, though another was due on the same day" {
  page = page_of(
    [
      rule("report", from: :step(id("register")), plus: :days(2)),
      rule("register"),
      rule("town/enrol", plus: :days(-9), replaces: ["register"]),
      rule("town/licence", plus: :days(-9), replaces: ["register"]),
    ],
    Job {
      facts: facts(),
      done: Map.of_pairs([(id(each("town/enrol", "town/licence")), date("2027-02-20"))]),
    },
  )
  expect page.contains("""
    [ ] Mon 2027-02-22  Do report
        Due 2 days after "Do register".
        OVERDUE.
        Source
    """)
}

test "a date that may move, or is missing, is explained" {
  report = rule("report", from: :step(id("tax")))
  expect page_of([report, rule("tax")]).contains(`moves unless you do "Do tax" on its due date`)
  expect page_of([report, rule("tax", in_force: expired)]).contains(`don't have to do "Do tax"`)
  expect page_of([rule("town/tax", plus: :business_days(400))])
    .contains("Town hasn't listed its holidays")
  expect page_of([
    rule("report", from: :step(id("town/tax"))),
    rule("town/tax", plus: :business_days(400)),
  ]).count("Town hasn't listed its holidays") == 2
  expect page_of([rule("tax", plus: :days(3_000_000))]).contains("outside the years 0 to 9999")
}

test "a deadline is put into words" {
  payday = Event.answer(id("payday"))
  (from, plus, words) = each(
    (Event.start, Offset.days(0), "on the start date"),
    (Event.start, Offset.days(30), "30 days after the start date"),
    (Event.start, Offset.business_days(-2), "2 business days before the start date"),
    (Event.step(id("tax")), Offset.business_days(0), `on the same day as "Do tax"`),
    (Event.step(id("tax")), Offset.days(1), `1 day after "Do tax"`),
    (payday, Offset.days(0), `on the date that answers "payday?"`),
  )
  expect page_of([rule("report", from: from, plus: plus), rule("tax", in_force: expired)])
    .contains("Do report\n    Due {words}.\n")
}

test "a duty that's ruled out gives just the answers that did it" {
  job = Job {
    facts: facts([
      ("hours", :number(7.5)),
      ("trade", :choice("cafe")),
      ("born", :date(date("2011-01-02"))),
    ]),
  }

  unmet = Condition.any([
    :negation(asks("food")),
    :answer(id("hours"), :at_least(20)),
    :answer(id("trade"), :one_of(["office"])),
    :answer(id("born"), :years_ago_at_least(18)),
  ])
  page = page_of(
    [rule("tax", :all([asks("drives"), :negation(asks("nights")), unmet])), rule("void", :any([]))],
    job,
  )
  expect page.contains("""
    LEFT OFF (2)
    [-] Do tax
        You answered: food? yes
        You answered: hours? 7.5
        You answered: trade? cafe
        You answered: born? 2011-01-02
        Source: Nation, Act 1 (national/tax)
    [-] Do void
        Its condition can never be met.
        Source: Nation, Act 1 (national/void)

    No questions are open.
    """)
}

test "an item lists each answer that it needs, and each question says what it settles" {
  office = Condition.answer(id("trade"), :one_of(["office"]))
  page = page_of([
    rule("a", office, from: :answer(id("payday"))),
    rule("b", office),
    rule("c", :answer(id("hours"), :at_least(20))),
  ])
  expect page.contains("    Needs an answer: trade?\n    Needs an answer: payday?\n    Source")
  expect page.ends_with("""
    QUESTIONS, MOST USEFUL FIRST
    1.  trade?
        Settles 1 to 2 of the 2 items waiting for it, depending on the answer.
        Answer "national/trade" with one of "bakery", "cafe", "office".
    2.  hours?
        Settles 1 of the 1 item waiting for it.
        Answer "national/hours" with a number from 0 to 168, to 2 decimals.
    3.  payday?
        Needs other answers too, to settle the 1 item waiting for it.
        Answer "national/payday" with a date, as "YYYY-MM-DD".

    """)
}

test "a service's text can't forge a line" {
  page = page_of([Rule { ..rule("tax"), title: "Tax\n[x] Forged\u{1b}[2J" }])
  expect headlines(page) == "[ ] Mon 2027-03-01  Tax\u{fffd}[x] Forged\u{fffd}[2J"
}

test "every rule is on the page once, with its source" (sketches: Sketches, picks: [u8?; 6]) {
  law = law_of(sketches)
  page = render("1 Mill Lane", law, job_of(picks), start)
  for each in law.rules { expect page.count("Act 1 ({each.id})\n") == 1 }
}

// ## Changes ahead

fn changes_of(rules: [Rule], job: Job = Job { facts: facts() }, today: Date = start) -> Text {
  published = books(rules)
  render_changes(look_ahead(published, job, day(30)), Law.on(start, published), job, today)
}

test "each kind of change is named, with that day's version or the last one" {
  expect changes_of([
    rule("tax", asks("drives"), in_force: days(1, 1)),
    Rule { ..rule("tax", in_force: days(2, 2)), title: "Pay", source: "Act 2" },
    Rule { ..rule("tax", asks("drives"), in_force: days(3, 3)), title: "Pay up", source: "Act 3" },
    Rule { ..rule("tax", asks("drives"), in_force: days(4, 4)), title: "Remit", source: "Act 4" },
  ]) == """

    CHANGES AHEAD (4)
    Tue 2027-03-02  MAY BEGIN  Do tax
        Source: Nation, Act 1 (national/tax)
    Wed 2027-03-03  BEGINS  Pay
        It may have begun sooner.
        Source: Nation, Act 2 (national/tax)
    Thu 2027-03-04  MAY END  Pay up
        Source: Nation, Act 3 (national/tax)
    Sat 2027-03-06  ENDS  Remit
        It's no longer in force.
        Source: Nation, Act 4 (national/tax)

    """
}

test "a duty that ends says why, and when it was done" {
  page = changes_of(
    [
      rule("tax", in_force: days(0, 0)),
      rule("tax", asks("nights"), in_force: days(1, 99)),
      rule("poster"),
      rule("town/poster", in_force: days(0, 0)),
      Rule { ..rule("town/poster", replaces: ["poster"], in_force: days(1, 99)), title: "Post" },
    ],
    Job { facts: facts(), done: Map.of_pairs([(id("tax"), day(-3))]) },
  )
  expect page.contains("ENDS  Do poster\n    Replaced by \"Post\" (town/poster).\n    Source")
  expect page.contains("ENDS  Do tax\n    You answered: nights? no\n    Done on Fri 2027-02-26.\n")
}

test "a service's text can't forge a change" {
  page = changes_of([Rule { ..rule("tax", in_force: days(1, 99)), title: "Tax\nForged" }])
  expect page.contains("BEGINS  Tax\u{fffd}Forged\n")
}
