import ./changes { find_changes }
import ./helpers { asks, books, day, days, id, job_with, long_hours, payday, rule, start }
import ./questions { Answer }
import ./records { Event, Offset, Rule }

fn changes_of(rules: [Rule], job: Job = job_with(), today: Date = start) -> Text {
  law = Law.on(start, books(rules))
  render_changes(:ahead, find_changes(law, job, day(30)), law, job, today)
}

test "each kind of change is named, with that day's version or the last one" {
  expect changes_of([
    rule("tax", asks("drives"), in_force: days(1, 1)),
    Rule { ..rule("tax", in_force: days(2, 2)), title: "Pay", source: "Act 2" },
    Rule { ..rule("tax", asks("drives"), in_force: days(3, 3)), title: "Pay up", source: "Act 3" },
    Rule { ..rule("tax", asks("drives"), in_force: days(4, 4)), title: "Remit", source: "Act 4" },
  ]) == """

    CHANGES AHEAD (4)
    Tue 2027-03-02  MAY BEGIN  Do tax
        Due Tue 2027-03-02, on the day it begins.
        Needs an answer: drives?
        Source: Nation, Act 1 (national/tax)
    Wed 2027-03-03  BEGINS  Pay
        Due Wed 2027-03-03, on the day it begins.
        It may have begun sooner.
        Source: Nation, Act 2 (national/tax)
    Thu 2027-03-04  MAY END  Pay up
        Needs an answer: drives?
        Source: Nation, Act 3 (national/tax)
    Sat 2027-03-06  ENDS  Remit
        It's no longer in force.
        Source: Nation, Act 4 (national/tax)

    QUESTIONS FOR LATER
    -   drives?
        Answer "national/drives" with true or false.

    """
}

test "a duty that ends says why, and when it was done" {
  page = changes_of(
    [
      rule("tax", in_force: days(0, 0)),
      rule("tax", asks("nights"), in_force: days(1, 99)),
      rule("fee", in_force: days(0, 0)),
      rule("fee", :any([]), in_force: days(1, 99)),
      rule("poster"),
      rule("town/poster", in_force: days(0, 0)),
      Rule { ..rule("town/poster", replaces: ["poster"], in_force: days(1, 99)), title: "Post" },
    ],
    job_with(done: [("tax", day(-3))]),
  )
  expect page.contains("ENDS  Do fee\n    Its condition can't be met on this day.\n    Source")
  expect page.contains("ENDS  Do poster\n    Replaced by \"Post\" (town/poster).\n    Source")
  expect page.contains("ENDS  Do tax\n    You answered: nights? no\n    Done on Fri 2027-02-26.\n")
}

test "a service's text can't forge a change" {
  page = changes_of([Rule { ..rule("tax", in_force: days(1, 99)), title: "Tax\nForged" }])
  expect page.contains("BEGINS  Tax\u{fffd}Forged\n")
}

// The notes on a duty that begins on Monday 8 March. It may count from "tax", which the levy
// replaces if the worker drives.
fn notes_on(
  from: Event,
  plus: Offset = :days(2),
  done: [(Str, Int)] = [],
  answers: [(Str, Answer)] = [],
) -> List<Text> {
  rules = [
    rule("town/log", from: from, plus: plus, in_force: days(7, 99)),
    rule("tax", in_force: days(0, 3)),
    Rule { ..rule("tax", in_force: days(4, 99)), title: "Pay" },
    rule("levy", asks("drives"), replaces: ["tax"], in_force: days(7, 99)),
  ]
  job = job_with(answers, done.map(((name, at)) => (name, day(at))))
  (_, some(entry)) = changes_of(rules, job).cut_text("Mon 2027-03-08  BEGINS  Do town/log\n")
    else panic("the log begins")
  entry.cut_text("    Source").0.lines().map(line => "{line.trim()}")
}

const tax = Event.step(id("tax"))

test "a deadline counts from its event, or from the change if that's later" {
  from_change: List<Text> = ["Due Wed 2027-03-10, 2 days after it begins."]
  expect notes_on(:start) == from_change
  expect notes_on(tax, done: [("tax", 6)]) == from_change
  expect notes_on(tax, done: [("tax", 7)]) == [`Due Wed 2027-03-10, 2 days after "Pay".`]
  expect notes_on(tax, done: [("tax", 8)]) == [`Due Thu 2027-03-11, 2 days after "Pay".`]
  expect notes_on(payday, answers: [("payday", :date(day(6)))]) == from_change
  expect notes_on(payday, answers: [("payday", :date(day(40)))])
    == [`Due Mon 2027-04-12, 2 days after the date that answers "payday?".`]
}

test "a deadline that comes out before the change is due on its day, if it has a date at all" {
  that_day: List<Text> = ["Due Mon 2027-03-08, on the day it begins."]
  expect notes_on(:start, each(Offset.days(-1), Offset.business_days(-1))) == that_day
  expect notes_on(tax, :days(-2), done: [("tax", each(6, 8))]) == that_day
  expect notes_on(tax, :days(-2), done: [("tax", 9)])
    == [`Due Mon 2027-03-08, 2 days before "Pay".`]
  expect notes_on(:start, :business_days(-400)) == [
    "Due 400 business days before it begins.",
    "Town hasn't listed its holidays for those days.",
  ]
}

test "a change's business days are its issuer's, as far as the calendar goes" {
  expect notes_on(:start, :business_days(3))
    == ["Due Sun 2027-03-14, 3 business days after it begins."]
  expect notes_on(:start, :business_days(400))
    == ["Due 400 business days after it begins.", "Town hasn't listed its holidays for those days."]
}

const after_tax = `Due 2 days after "Pay", or counting from the day it begins if that's later.`
const needs_drives = "Needs an answer: drives?"
const unfinished = `It has no date until "Pay" (national/tax) is surely finished.`

test "a change has no date until its step is surely finished, by that day's rules" {
  expect notes_on(tax) == [after_tax, unfinished]
  expect notes_on(tax, done: [("levy", 9)]) == [after_tax, unfinished, needs_drives]
  expect notes_on(tax, done: [("levy", 9)], answers: [("drives", :yes_no(false))])
    == [after_tax, unfinished]
  expect notes_on(tax, done: [("levy", 9), ("tax", 12)], answers: [("drives", :yes_no(true))])
    == [`Due Fri 2027-03-12, 2 days after "Pay".`]
}

test "a finish that may have been earlier holds up the date only if it could move it" {
  expect notes_on(tax, done: [("levy", 1), ("tax", 8)]) == [after_tax, needs_drives]
  expect notes_on(tax, done: [("levy", 1), ("tax", each(6, 7))])
    == ["Due Wed 2027-03-10, 2 days after it begins."]
}

test "a change is overdue once its date has passed, even after the duty ends, unless it's done" {
  rules = [rule("tax", in_force: days(1, 1)), rule("fee", asks("drives"), in_force: days(1, 1))]
  expect not changes_of(rules, today: day(1)).contains("OVERDUE")
  page = changes_of(rules, today: day(each(2, 9)))
  expect page.contains("Do tax\n    Due Tue 2027-03-02, on the day it begins.\n    OVERDUE.\n")
  expect page.count("OVERDUE") == 1 and page.count("This date has passed.") == 1

  finished = changes_of(rules, job_with(done: [("tax", day(5)), ("fee", day(5))]), day(9))
  expect finished.count("    Done on Sat 2027-03-06.\n") == 4
  expect not finished.contains("Due") and not finished.contains("OVERDUE")
  expect not finished.contains("Needs an answer") and not finished.contains("QUESTIONS")
}

const meet_sooner = "The records don't say which deadline binds you, so meet the sooner."

test "a new deadline is never overdue, and says to meet the sooner" {
  (old_when, new_when, label, needs) = each(
    (asks("food"), asks("food"), "NEW DEADLINE", ""),
    (asks("drives"), asks("drives"), "NEW DEADLINE", "    {needs_drives}\n"),
    (asks("food"), asks("drives"), "MAY END", "    {needs_drives}\n"),
  )
  rules = [
    rule("tax", old_when, plus: :days(30), in_force: days(0, 0)),
    rule("tax", new_when, :step(id("fee")), :days(1), in_force: days(1, 99)),
    rule("fee"),
  ]
  var job = job_with(done: [("fee", day(2))])
  expect changes_of(rules, job, day(9)).contains("""
    CHANGES AHEAD (1)
    Tue 2027-03-02  {label}  Do tax
        Due Thu 2027-03-04, 1 day after "Do fee".
        This date has passed.
        {meet_sooner}
    {needs}    Source
    """)

  job.done[id("tax")] = day(5)
  finished = changes_of(rules, job, day(9))
  expect finished.count("Do tax") == finished.count("MAY END  Do tax\n    Done on")
  expect finished.contains("Do tax") == (label == "MAY END") and not finished.contains(meet_sooner)
}

test "a change needs the answers for its standing, and for its deadline if it has one" {
  page = changes_of([
    rule("a", from: payday, in_force: days(1, 99)),
    rule("b", asks("drives"), payday, in_force: days(1, 99)),
    rule("c", from: payday, in_force: days(0, 0)),
    rule("c", asks("drives"), payday, in_force: days(1, 99)),
  ])
  due =
    `Due on the date that answers "payday?", or counting from the day it begins if that's later.`
  expect page.contains("BEGINS  Do a\n    {due}\n    Needs an answer: payday?\n    Source")
  expect page.contains(
    "Do b\n    {due}\n    {needs_drives}\n    Needs an answer: payday?\n    Source"
  )
  expect page.contains("MAY END  Do c\n    {needs_drives}\n    Source")
}

test "the questions for later are those that aren't ranked, once each and in published order" {
  expect changes_of([
    rule("now", long_hours),
    rule("a", long_hours, payday, in_force: days(1, 99)),
    rule("b", asks("drives"), payday, in_force: days(2, 99)),
    rule("c", :answer(id("trade"), :one_of(["cafe"])), in_force: days(31, 99)),
  ])
    .ends_with("""
      (national/b)

      QUESTIONS FOR LATER
      -   drives?
          Answer "national/drives" with true or false.
      -   payday?
          Answer "national/payday" with a date, as "YYYY-MM-DD".

      """)
  expect changes_of([rule("now", long_hours), rule("a", long_hours, in_force: days(1, 99))])
    .ends_with("    Needs an answer: hours?\n    Source: Nation, Act 1 (national/a)\n")
}
