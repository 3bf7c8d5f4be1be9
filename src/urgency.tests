import ./conditions { Condition }
import ./helpers {
  adult, asks, books, date, day, expired, id, job_with, long_hours, payday, rule, start,
}
import ./records { Rule }

// The questions in order. An urgent one has its entry, and that entry's days from the start.
fn listing_of(rules: [Rule], today: Date = start, job: Job = job_with()) -> Text {
  list_questions(Law.on(start, books(rules)), job, today)
    .map(listed => match listed.urgency {
      none => "{listed.open.question.id.name}"
      some(entry) =>
        "{listed.open.question.id.name} ({entry.title}, {time.days_between(start, entry.date)})"
    })
    .join(", ")
}

test "a question is urgent from 7 plain days before its entry's date, and stays so" {
  rules = [rule("a", asks("drives"))]
  expect listing_of(rules, each(date("0000-01-01"), day(-8))) == "drives"
  expect listing_of(rules, each(day(-7), start, day(1), date("9999-12-31"))) == "drives (Do a, 0)"
}

test "the earliest entry is named, or in a tie the first" {
  expect listing_of([
    rule("late", asks("drives"), plus: :days(2)),
    rule("z", asks("drives"), plus: :days(1)),
    rule("a", asks("drives"), plus: :days(1)),
    rule("settled", plus: :days(-1)),
  ]) == "drives (Do z, 1)"
}

test "a date that may move counts" {
  expect listing_of([rule("a", asks("drives"), :step(id("b")), :days(2)), rule("b")])
    == "drives (Do a, 2)"
}

test "a duty that might be replaced makes its replacement's question urgent" {
  expect listing_of([rule("a"), rule("town/a", asks("drives"), plus: :days(30), replaces: ["a"])])
    == "drives (Do a, 0)"
}

test "an entry with no date makes nothing urgent" {
  expect listing_of([rule("a", asks("drives"), payday)]) == "drives, payday"
  expect listing_of([rule("a", asks("drives"), plus: :business_days(-400))]) == "drives"
  expect listing_of([rule("a", asks("drives"), :step(id("b"))), rule("b", in_force: expired)])
    == "drives"
}

test "nor does one that's done, left off or settled without the answer" {
  rules = [
    rule("far", long_hours, plus: :days(30)),
    rule("finished", long_hours),
    rule("ruled-out", :all([long_hours, asks("nights")])),
    rule("applies", :any([long_hours, asks("food")])),
    rule("replaced", long_hours),
    rule("town/new", replaces: ["replaced"]),
    rule("lapsed", long_hours, in_force: expired),
  ]
  job = job_with(done: [("finished", start)])
  expect listing_of(rules, job: job) == "hours"
}

const baker = Condition.answer(id("trade"), :one_of(["bakery"]))

test "urgent questions move up, soonest first, and ties keep their ranked order" {
  rules = [
    rule("a", adult, plus: :days(5)),
    rule("b", baker, plus: :days(5)),
    rule("c", long_hours, plus: :days(6)),
    rule("d", asks("drives"), plus: :days(7)),
  ]
  expect listing_of(rules, day(-3)) == "drives, hours, trade, born"
  expect listing_of(rules, day(-2)) == "trade (Do b, 5), born (Do a, 5), drives, hours"
  expect listing_of(rules) == "trade (Do b, 5), born (Do a, 5), hours (Do c, 6), drives (Do d, 7)"
}

test "the question that could settle the most stays first, however urgent the others are" {
  rules = [
    rule("a", adult, plus: :days(9)),
    rule("b", adult, plus: :days(9)),
    rule("c", asks("drives"), plus: :days(30)),
    rule("d", long_hours, plus: :days(1)),
    rule("e", baker),
  ]
  expect listing_of(rules) == "born, trade (Do e, 0), hours (Do d, 1), drives"
  expect listing_of(rules, day(2)) == "born (Do a, 9), trade (Do e, 0), hours (Do d, 1), drives"
}

test "of those that could settle the most, the most urgent is first" {
  expect listing_of([
    rule("a", asks("drives"), plus: :days(30)),
    rule("b", asks("drives"), plus: :days(30)),
    rule("c", adult, plus: :days(2)),
    rule("d", adult, payday),
    rule("e", baker),
  ]) == "born (Do c, 2), trade (Do e, 0), drives, payday"
}
