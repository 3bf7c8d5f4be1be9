import ./changes { find_changes }
import ./conditions { Condition, Definition }
import ./helpers {
  adult, asks, books, date, day, days, expired, id, job_with, long_hours, payday, rule, start,
}
import ./questions { Answer }
import ./ranking { rank_questions }
import ./records { Event, Offset }
import ./samples { Sketches, job_of, law_of }

fn page_of(rules: [Rule], job: Job = job_with()) -> Text {
  render("1 Mill Lane", Law.on(start, books(rules)), job, today: start)
}

fn headlines(page: Str) -> Text {
  page.lines().filter(line => line.starts_with("[")).join("\n")
}

test "items are grouped, and in order of date with the undated ones last" {
  page = page_of(
    [
      rule("lapsed", in_force: expired),
      rule("nights", asks("nights")),
      rule("paid", from: payday),
      rule("licence", asks("drives")),
      rule("late", plus: :days(1)),
      rule("finished"),
      rule("poster"),
      rule("town/poster", replaces: ["poster"]),
    ],
    job_with(done: [("finished", date("2027-02-01"))]),
  )
  expect headlines(page) == """
    [ ] Mon 2027-03-01  Do town/poster
    [ ] Tue 2027-03-02  Do late
    [ ] (no date)       Do paid
    [?] Mon 2027-03-01  Do licence
    [x] Mon 2027-02-01  Do finished
    [-] Do nights
    [-] Do poster
    [-] Do lapsed
    """
  expect page.contains("Do nights\n    You answered: nights? no\n")
  expect page.contains("Do poster\n    Replaced by \"Do town/poster\" (town/poster).\n")
  expect page.contains("Do lapsed\n    Not in force on the start date.\n")
}

test "a duty is overdue from the day after its deadline" {
  expect not page_of([rule("tax")]).contains("OVERDUE")
  expect page_of([rule("tax", plus: :days(-1))])
    .contains("Due 1 day before the start date.\n    OVERDUE.\n")
}

test "a duty that may not apply, or whose clock hasn't started, isn't called overdue" {
  unsure = each(
    rule("a", asks("drives"), plus: :days(-1)),
    rule("a", from: :step(id("b")), plus: :days(-1)),
  )
  page = page_of([unsure, rule("b")])
  expect page.contains("This date has passed.") and not page.contains("OVERDUE")
}

test "a finished replacement makes a duty overdue, though another was due on the same day" {
  page = page_of(
    [
      rule("report", from: :step(id("register")), plus: :days(2)),
      rule("register"),
      rule("town/enrol", plus: :days(-9), replaces: ["register"]),
      rule("town/licence", plus: :days(-9), replaces: ["register"]),
    ],
    job_with(done: [(each("town/enrol", "town/licence"), date("2027-02-20"))]),
  )
  expect page.contains("""
    [ ] Mon 2027-02-22  Do report
        Due 2 days after "Do register".
        OVERDUE.
        Source
    """)
}

test "a date that may move, or is missing, is explained" {
  report = rule("report", from: :step(id("tax")))
  expect page_of([report, rule("tax")]).contains(`moves unless you do "Do tax" on its due date`)
  expect page_of([report, rule("tax", in_force: expired)])
    .contains(`    "Do tax" isn't required on the start date, so ask the authority for a date.`)
  expect page_of([rule("town/tax", plus: :business_days(400))])
    .contains("Town hasn't listed its holidays")
  expect page_of([
    rule("report", from: :step(id("town/tax"))),
    rule("town/tax", plus: :business_days(400)),
  ]).count("Town hasn't listed its holidays") == 2
  expect page_of([rule("tax", plus: :days(3_000_000))]).contains("outside the years 0 to 9999")
}

test "a deadline is put into words" {
  (from, plus, words) = each(
    (Event.start, Offset.days(0), "on the start date"),
    (Event.start, Offset.days(30), "30 days after the start date"),
    (Event.start, Offset.business_days(-2), "2 business days before the start date"),
    (Event.step(id("tax")), Offset.business_days(0), `on the same day as "Do tax"`),
    (Event.step(id("tax")), Offset.days(1), `1 day after "Do tax"`),
    (payday, Offset.days(0), `on the date that answers "payday?"`),
  )
  expect page_of([rule("report", from: from, plus: plus), rule("tax", in_force: expired)])
    .contains("Do report\n    Due {words}.\n")
}

test "a duty that's ruled out gives just the answers that did it" {
  job = job_with([
    ("hours", :number(7.5)),
    ("trade", :choice("cafe")),
    ("born", :date(date("2011-01-02"))),
  ])
  unmet = Condition.any([
    :negation(asks("food")),
    long_hours,
    :answer(id("trade"), :one_of(["office"])),
    adult,
  ])
  page = page_of(
    [rule("tax", :all([asks("drives"), :negation(asks("nights")), unmet])), rule("void", :any([]))],
    job,
  )
  expect page.contains("""
    LEFT OFF (2)
    [-] Do tax
        You answered: food? yes
        You answered: hours? 7.5
        You answered: trade? cafe
        You answered: born? 2011-01-02
        Source: Nation, Act 1 (national/tax)
    [-] Do void
        Its condition can't be met on the start date.
        Source: Nation, Act 1 (national/void)

    No questions are open.
    """)
}

test "an item lists each answer that it needs, and each question says what it settles" {
  office = Condition.answer(id("trade"), :one_of(["office"]))
  page = page_of([rule("a", office, from: payday), rule("b", office), rule("c", long_hours)])
  expect page.contains("    Needs an answer: trade?\n    Needs an answer: payday?\n    Source")
  expect page.ends_with("""
    QUESTIONS, MOST USEFUL FIRST
    1.  trade?
        Urgent: "Do b" may be due Mon 2027-03-01.
        Settles 1 to 2 of the 2 items waiting for it, depending on the answer.
        Answer "national/trade" with one of "bakery", "cafe", "office".
    2.  hours?
        Urgent: "Do c" may be due Mon 2027-03-01.
        Settles 1 of the 1 item waiting for it.
        Answer "national/hours" with a number from 0 to 168, to 2 decimals.
    3.  payday?
        Needs other answers too, to settle the 1 item waiting for it.
        Answer "national/payday" with a date, as "YYYY-MM-DD".

    """)
}

test "a service's text can't forge a line" {
  page = page_of([Rule { ..rule("tax"), title: "Tax\n[x] Forged\u{1b}[2J" }])
  expect headlines(page) == "[ ] Mon 2027-03-01  Tax\u{fffd}[x] Forged\u{fffd}[2J"
}

test "nor can the title in an urgent line" {
  expect page_of([Rule { ..rule("tax", asks("drives")), title: "Tax\n2.  Forged" }])
    .contains("    Urgent: \"Tax\u{fffd}2.  Forged\" may be due Mon 2027-03-01.\n")
}

test "every rule is on the page once, with its source" (sketches: Sketches, picks: [u8?; 6]) {
  law = law_of(sketches)
  page = render("1 Mill Lane", law, job_of(picks), start)
  for each in law.rules { expect page.count("Act 1 ({each.id})\n") == 1 }
}

test "future dates are pointed out in published order, whichever record asks for their age" {
  paid = Condition.answer(id("payday"), :years_ago_at_least(1))
  in_force = each(expired, days(0, 0), days(9, 9))
  nested = Condition.all([asks("nights"), :negation(:any([paid, adult]))])
  published = each(
    books([rule("a", paid, in_force: in_force), rule("town/b", adult)]),
    books([rule("town/a", nested, in_force: in_force)]),
    books([], [Definition { id: id("town/unused"), in_force, means: nested }]),
  )
  job = job_with([("payday", :date(day(2))), ("born", :date(day(1)))])
  expect render("1 Mill Lane", Law.on(start, published), job, day(9)).contains("""
    Rules from: Nation; Town
    Check this: born? 2027-03-02 is after the start date.
    Check this: payday? 2027-03-03 is after the start date.


    """)
}

test "a future date isn't pointed out unless its age is asked" {
  page = page_of(
    [
      rule("a", adult, payday),
      rule("b", :all([asks("payday"), :term(id("gone"))]), in_force: expired),
    ],
    job_with([("payday", :date(day(30))), ("born", :date(start))]),
  )
  expect not page.contains("Check this")
}

// ## Urgent questions

// Reads the page for the earliest dated entry that needs this answer, and returns its date and the
// line that would name it.
fn earliest_need(page: Str, question: Str) -> (Date, Text)? {
  var headline = "", earliest: (Date, Text)? = none
  for line in page.lines() {
    if line.starts_with("[") { headline = line }
    if line != "    Needs an answer: {question}" { continue }
    due = Date.parse(headline[8..18]) else continue
    if earliest is some((sooner, _)) and sooner <= due { continue }
    earliest = (due, "    Urgent: \"{headline[20..]}\" may be due {headline[4..18]}.\n")
  }

  earliest
}

test "the urgent questions and their order follow from the page's entries" (
  sketches: Sketches,
  picks: [u8?; 6],
  delays: [u8; 5],
) {
  sketched = law_of(sketches)
  var rules = copy sketched.rules
  for at in 0..rules.size { rules[at].due.plus = :days(delays[at] % 4) }
  law = Law.on(start, books(rules, sketched.definitions))
  job = job_of(picks)

  // Nothing is urgent this early, so each question is one numbered line and two more.
  ranked = rank_questions(law, job)
  calm = render("1 Mill Lane", law, job, day(-8)).lines().map(line => "{line}\n")
  calm_questions = calm.last_items(3 * ranked.size)

  for offset in -8..=-3 {
    page = render("1 Mill Lane", law, job, day(offset))
    needs = ranked.map(open => earliest_need(page, open.question.text))
    var urgent = List<Int>()
    for due in 0..=offset + 7 {
      for at, need in needs {
        if need?.0 == day(due) { urgent.push(at) }
      }
    }

    var order = copy urgent
    for at in 0..ranked.size { order.push_unique(at) }
    if order.find_where(at => ranked.all(other => other.most <= ranked[at].most)) is some(best) {
      order = [order[best]] + order[..best] + order[best + 1..]
    }

    var expected: Text = if ranked.is_empty() { "are open.\n" } else { "MOST USEFUL FIRST\n" }
    for place, at in order {
      expected += "{place + 1}.  {ranked[at].question.text}\n"
      if urgent.has(at) and needs[at] is some((_, line)) { expected += line }
      expected += calm_questions[3 * at + 1] + calm_questions[3 * at + 2]
    }

    expect page.ends_with(expected)
  }
}

// ## Changes ahead

fn changes_of(rules: [Rule], job: Job = job_with(), today: Date = start) -> Text {
  law = Law.on(start, books(rules))
  render_changes(:ahead, find_changes(law, job, day(30)), law, job, today)
}

test "each kind of change is named, with that day's version or the last one" {
  expect changes_of([
    rule("tax", asks("drives"), in_force: days(1, 1)),
    Rule { ..rule("tax", in_force: days(2, 2)), title: "Pay", source: "Act 2" },
    Rule { ..rule("tax", asks("drives"), in_force: days(3, 3)), title: "Pay up", source: "Act 3" },
    Rule { ..rule("tax", asks("drives"), in_force: days(4, 4)), title: "Remit", source: "Act 4" },
  ]) == """

    CHANGES AHEAD (4)
    Tue 2027-03-02  MAY BEGIN  Do tax
        Due Tue 2027-03-02, on the day it begins.
        Needs an answer: drives?
        Source: Nation, Act 1 (national/tax)
    Wed 2027-03-03  BEGINS  Pay
        Due Wed 2027-03-03, on the day it begins.
        It may have begun sooner.
        Source: Nation, Act 2 (national/tax)
    Thu 2027-03-04  MAY END  Pay up
        Needs an answer: drives?
        Source: Nation, Act 3 (national/tax)
    Sat 2027-03-06  ENDS  Remit
        It's no longer in force.
        Source: Nation, Act 4 (national/tax)

    QUESTIONS FOR LATER
    -   drives?
        Answer "national/drives" with true or false.

    """
}

test "a duty that ends says why, and when it was done" {
  page = changes_of(
    [
      rule("tax", in_force: days(0, 0)),
      rule("tax", asks("nights"), in_force: days(1, 99)),
      rule("fee", in_force: days(0, 0)),
      rule("fee", :any([]), in_force: days(1, 99)),
      rule("poster"),
      rule("town/poster", in_force: days(0, 0)),
      Rule { ..rule("town/poster", replaces: ["poster"], in_force: days(1, 99)), title: "Post" },
    ],
    job_with(done: [("tax", day(-3))]),
  )
  expect page.contains("ENDS  Do fee\n    Its condition can't be met on this day.\n    Source")
  expect page.contains("ENDS  Do poster\n    Replaced by \"Post\" (town/poster).\n    Source")
  expect page.contains("ENDS  Do tax\n    You answered: nights? no\n    Done on Fri 2027-02-26.\n")
}

// Here "tax" is left off in each way that can pass, and two duties count from it in a chain.
test "all that the checklist holds against a duty that begins later is about the start date" {
  later = rule("tax", in_force: days(1, 99))
  versions: List<Rule> = each(
    [later],
    [rule("tax", in_force: expired), later],
    [rule("tax", asks("nights"), in_force: days(0, 0)), later],
    [rule("tax", :any([]), in_force: days(0, 0)), later],
    [rule("tax", adult)],
    [rule("tax", :term(id("staff")))],
  )
  definitions = [
    Definition { id: id("staff"), in_force: days(0, 0), means: each(asks("nights"), :any([])) },
    Definition { id: id("staff"), in_force: days(1, 99), means: asks("food") },
  ]
  chain: List<Rule> = [rule("a", from: tax), rule("b", from: :step(id("a")))]
  law = Law.on(start, books(versions + chain, definitions))
  job = job_with([("born", :date(date("2009-03-02")))])
  expect find_changes(law, job, day(1))
    .any(change => change.rule.id == id("tax") and change.kind == :begins)

  notes = render("1 Mill Lane", law, job, day(9)).lines().filter(line => line.starts_with("    "))
  verdicts = notes.filter(
    note => not ["Due ", "Source: ", "You answered: "].any(fact => note.trim().starts_with(fact))
  )
  expect verdicts.size >= 2
  for verdict in verdicts { expect verdict.contains(" on the start date") }
}

test "a service's text can't forge a change" {
  page = changes_of([Rule { ..rule("tax", in_force: days(1, 99)), title: "Tax\nForged" }])
  expect page.contains("BEGINS  Tax\u{fffd}Forged\n")
}

// The notes on a duty that begins on Monday 8 March. It may count from "tax", which the levy
// replaces if the worker drives.
fn notes_on(
  from: Event,
  plus: Offset = :days(2),
  done: [(Str, Int)] = [],
  answers: [(Str, Answer)] = [],
) -> List<Text> {
  rules = [
    rule("town/log", from: from, plus: plus, in_force: days(7, 99)),
    rule("tax", in_force: days(0, 3)),
    Rule { ..rule("tax", in_force: days(4, 99)), title: "Pay" },
    rule("levy", asks("drives"), replaces: ["tax"], in_force: days(7, 99)),
  ]
  job = job_with(answers, done.map(((name, at)) => (name, day(at))))
  (_, some(entry)) = changes_of(rules, job).cut_text("Mon 2027-03-08  BEGINS  Do town/log\n")
    else panic("the log begins")
  entry.cut_text("    Source").0.lines().map(line => "{line.trim()}")
}

const tax = Event.step(id("tax"))

test "a deadline counts from its event, or from the change if that's later" {
  from_change: List<Text> = ["Due Wed 2027-03-10, 2 days after it begins."]
  expect notes_on(:start) == from_change
  expect notes_on(tax, done: [("tax", 6)]) == from_change
  expect notes_on(tax, done: [("tax", 7)]) == [`Due Wed 2027-03-10, 2 days after "Pay".`]
  expect notes_on(tax, done: [("tax", 8)]) == [`Due Thu 2027-03-11, 2 days after "Pay".`]
  expect notes_on(payday, answers: [("payday", :date(day(6)))]) == from_change
  expect notes_on(payday, answers: [("payday", :date(day(40)))])
    == [`Due Mon 2027-04-12, 2 days after the date that answers "payday?".`]
}

test "a deadline that comes out before the change is due on its day, if it has a date at all" {
  that_day: List<Text> = ["Due Mon 2027-03-08, on the day it begins."]
  expect notes_on(:start, each(Offset.days(-1), Offset.business_days(-1))) == that_day
  expect notes_on(tax, :days(-2), done: [("tax", each(6, 8))]) == that_day
  expect notes_on(tax, :days(-2), done: [("tax", 9)])
    == [`Due Mon 2027-03-08, 2 days before "Pay".`]
  expect notes_on(:start, :business_days(-400)) == [
    "Due 400 business days before it begins.",
    "Town hasn't listed its holidays for those days.",
  ]
}

test "a change's business days are its issuer's, as far as the calendar goes" {
  expect notes_on(:start, :business_days(3))
    == ["Due Sun 2027-03-14, 3 business days after it begins."]
  expect notes_on(:start, :business_days(400))
    == ["Due 400 business days after it begins.", "Town hasn't listed its holidays for those days."]
}

const after_tax = `Due 2 days after "Pay", or counting from the day it begins if that's later.`
const needs_drives = "Needs an answer: drives?"
const unfinished = `It has no date until "Pay" (national/tax) is surely finished.`

test "a change has no date until its step is surely finished, by that day's rules" {
  expect notes_on(tax) == [after_tax, unfinished]
  expect notes_on(tax, done: [("levy", 9)]) == [after_tax, unfinished, needs_drives]
  expect notes_on(tax, done: [("levy", 9)], answers: [("drives", :yes_no(false))])
    == [after_tax, unfinished]
  expect notes_on(tax, done: [("levy", 9), ("tax", 12)], answers: [("drives", :yes_no(true))])
    == [`Due Fri 2027-03-12, 2 days after "Pay".`]
}

test "a finish that may have been earlier holds up the date only if it could move it" {
  expect notes_on(tax, done: [("levy", 1), ("tax", 8)]) == [after_tax, needs_drives]
  expect notes_on(tax, done: [("levy", 1), ("tax", each(6, 7))])
    == ["Due Wed 2027-03-10, 2 days after it begins."]
}

test "a change is overdue once its date has passed, even after the duty ends, unless it's done" {
  rules = [rule("tax", in_force: days(1, 1)), rule("fee", asks("drives"), in_force: days(1, 1))]
  expect not changes_of(rules, today: day(1)).contains("OVERDUE")
  page = changes_of(rules, today: day(each(2, 9)))
  expect page.contains("Do tax\n    Due Tue 2027-03-02, on the day it begins.\n    OVERDUE.\n")
  expect page.count("OVERDUE") == 1 and page.count("This date has passed.") == 1

  finished = changes_of(rules, job_with(done: [("tax", day(5)), ("fee", day(5))]), day(9))
  expect finished.count("    Done on Sat 2027-03-06.\n") == 4
  expect not finished.contains("Due") and not finished.contains("OVERDUE")
  expect not finished.contains("Needs an answer") and not finished.contains("QUESTIONS")
}

const meet_sooner = "The records don't say which deadline binds you, so meet the sooner."

test "a new deadline is never overdue, and says to meet the sooner" {
  (old_when, new_when, label, needs) = each(
    (asks("food"), asks("food"), "NEW DEADLINE", ""),
    (asks("drives"), asks("drives"), "NEW DEADLINE", "    {needs_drives}\n"),
    (asks("food"), asks("drives"), "MAY END", "    {needs_drives}\n"),
  )
  rules = [
    rule("tax", old_when, plus: :days(30), in_force: days(0, 0)),
    rule("tax", new_when, :step(id("fee")), :days(1), in_force: days(1, 99)),
    rule("fee"),
  ]
  var job = job_with(done: [("fee", day(2))])
  expect changes_of(rules, job, day(9)).contains("""
    CHANGES AHEAD (1)
    Tue 2027-03-02  {label}  Do tax
        Due Thu 2027-03-04, 1 day after "Do fee".
        This date has passed.
        {meet_sooner}
    {needs}    Source
    """)

  job.done[id("tax")] = day(5)
  finished = changes_of(rules, job, day(9))
  expect finished.count("Do tax") == finished.count("MAY END  Do tax\n    Done on")
  expect finished.contains("Do tax") == (label == "MAY END") and not finished.contains(meet_sooner)
}

test "a change needs the answers for its standing, and for its deadline if it has one" {
  page = changes_of([
    rule("a", from: payday, in_force: days(1, 99)),
    rule("b", asks("drives"), payday, in_force: days(1, 99)),
    rule("c", from: payday, in_force: days(0, 0)),
    rule("c", asks("drives"), payday, in_force: days(1, 99)),
  ])
  due =
    `Due on the date that answers "payday?", or counting from the day it begins if that's later.`
  expect page.contains("BEGINS  Do a\n    {due}\n    Needs an answer: payday?\n    Source")
  expect page.contains(
    "Do b\n    {due}\n    {needs_drives}\n    Needs an answer: payday?\n    Source"
  )
  expect page.contains("MAY END  Do c\n    {needs_drives}\n    Source")
}

test "the questions for later are those that aren't ranked, once each and in published order" {
  expect changes_of([
    rule("now", long_hours),
    rule("a", long_hours, payday, in_force: days(1, 99)),
    rule("b", asks("drives"), payday, in_force: days(2, 99)),
    rule("c", :answer(id("trade"), :one_of(["cafe"])), in_force: days(31, 99)),
  ])
    .ends_with("""
      (national/b)

      QUESTIONS FOR LATER
      -   drives?
          Answer "national/drives" with true or false.
      -   payday?
          Answer "national/payday" with a date, as "YYYY-MM-DD".

      """)
  expect changes_of([rule("now", long_hours), rule("a", long_hours, in_force: days(1, 99))])
    .ends_with("    Needs an answer: hours?\n    Source: Nation, Act 1 (national/a)\n")
}
