import ./helpers { asks, books, date, expired, facts, id, rule, start }
import ./samples { Sketches, job_of, law_of }

fn page_of(rules: [Rule], job: Job = Job { facts: facts() }) -> Text {
  render("1 Mill Lane", Law.on(start, books(rules)), job, today: start)
}

fn headlines(page: Str) -> Text {
  page.lines().filter(line => line.starts_with("[")).join("\n")
}

test "items are grouped, and in order of date with the undated ones last" {
  page = page_of(
    [
      rule("lapsed", in_force: expired),
      rule("nights", asks("nights")),
      rule("paid", from: :answer(id("payday"))),
      rule("licence", asks("drives")),
      rule("late", plus: :days(1)),
      rule("finished"),
      rule("poster"),
      rule("town/poster", replaces: ["poster"]),
    ],
    Job { facts: facts(), done: Map.of_pairs([(id("finished"), date("2027-02-01"))]) },
  )
  expect headlines(page) == """
    [ ] Mon 2027-03-01  Do town/poster
    [ ] Tue 2027-03-02  Do late
    [ ] (no date)       Do paid
    [?] Mon 2027-03-01  Do licence
    [x] Mon 2027-02-01  Do finished
    [-] Do nights
    [-] Do poster
    [-] Do lapsed
    """
  expect page.contains("Do nights\n    You answered: nights? no\n")
  expect page.contains("Do poster\n    Replaced by \"Do town/poster\" (town/poster).\n")
  expect page.contains("Do lapsed\n    Not in force on the start date.\n")
}

test "a duty is overdue from the day after its deadline" {
  expect not page_of([rule("tax")]).contains("OVERDUE")
  expect page_of([rule("tax", plus: :days(-1))])
    .contains("Due 1 day before the start date.\n    OVERDUE.\n")
}

test "a duty that may not apply, or whose clock hasn't started, isn't called overdue" {
  unsure = each(
    rule("a", asks("drives"), plus: :days(-1)),
    rule("a", from: :step(id("b")), plus: :days(-1)),
  )
  page = page_of([unsure, rule("b")])
  expect page.contains("This date has passed.") and not page.contains("OVERDUE")
}

test "a date that may move, or is missing, is explained" {
  report = rule("report", from: :step(id("tax")))
  expect page_of([report, rule("tax")]).contains(`moves unless you do "Do tax" on its due date`)
  expect page_of([report, rule("tax", in_force: expired)]).contains(`don't have to do "Do tax"`)
  expect page_of([rule("town/tax", plus: :business_days(400))])
    .contains("Town hasn't listed its holidays")
}

test "a service's text can't forge a line" {
  page = page_of([Rule { ..rule("tax"), title: "Tax\n[x] Forged\u{1b}[2J" }])
  expect headlines(page) == "[ ] Mon 2027-03-01  Tax\u{fffd}[x] Forged\u{fffd}[2J"
}

test "every rule is on the page once, with its source" (sketches: Sketches, picks: [u8?; 6]) {
  law = law_of(sketches)
  page = render("1 Mill Lane", law, job_of(picks), start)
  for each in law.rules { expect page.count("Act 1 ({each.id})\n") == 1 }
}
