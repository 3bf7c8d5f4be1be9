import ./helpers { asks, books, date, expired, id, id_set, job_with, payday, rule, start }

// The deadline of the first rule.
fn due_among(rules: [Rule], job: Job = job_with()) -> Due {
  law = Law.on(start, books(rules))
  Timeline(law, job, Knowledge(job.facts, law.definitions)).due(rules[0])
}

fn firm(day: Str) -> Due { :on(date(day), none) }
fn assuming(step: Str, day: Str) -> Due { :on(date(day), id(step)) }

const report = rule("report", from: :step(id("register")), plus: :days(10))

test "calendar days skip nothing" {
  expect due_among([rule("tax", plus: :days(5))]) == firm("2027-03-06")
  expect due_among([rule("tax", plus: :days(-1))]) == firm("2027-02-28")
}

test "business days go by the issuer's calendar alone" {
  expect due_among([rule("tax", plus: :business_days(2))]) == firm("2027-03-04")
  expect due_among([rule("tax", plus: :business_days(5))]) == firm("2027-03-09")
  expect due_among([rule("town/tax", plus: :business_days(2))]) == firm("2027-03-03")
  expect due_among([rule("town/tax", plus: :business_days(4))]) == firm("2027-03-07")
  expect due_among([rule("town/tax", plus: :business_days(6))]) == firm("2027-03-10")
}

test "each link of a chain uses its own issuer's calendar" {
  notice = rule("town/notice", from: :step(id("register")), plus: :business_days(1))
  expect due_among([notice, rule("register", plus: :business_days(2))])
    == assuming("register", "2027-03-07")
}

test "a deadline counts from the day that a step was really done" {
  rules = [report, rule("register", asks("drives"))]
  expect due_among(rules, job_with(done: [("register", date("2027-02-01"))])) == firm("2027-02-11")
  expect due_among(rules, job_with(done: [("register", date("2027-03-15"))])) == firm("2027-03-25")
}

test "a deadline may count from an answer" {
  payslip = rule("payslip", from: payday, plus: :days(-1))
  expect due_among([payslip]) == :awaits(id_set(["payday"]))
  expect due_among([payslip], job_with([("payday", :date(date("2027-03-31")))]))
    == firm("2027-03-30")
  expect due_among([rule("file", from: :step(id("payslip"))), payslip])
    == :awaits(id_set(["payday"]))
}

test "a step that may not be required gives no date" {
  not_required = Due.undated(:step_not_required(id("register")))
  expect due_among([report, rule("register", asks("drives"))]) == :awaits(id_set(["drives"]))
  expect due_among([report, rule("register", asks("nights"))]) == not_required
  expect due_among([report, rule("register", in_force: expired)]) == not_required
}

test "a deadline follows its step's replacement" {
  register =
    each(rule("register"), rule("register", asks("nights")), rule("register", in_force: expired))
  rules = [report, register, rule("town/enrol", plus: :days(3), replaces: ["register"])]
  expect due_among(rules) == assuming("town/enrol", "2027-03-14")
  expect due_among(rules, job_with(done: [("town/enrol", date("2027-02-01"))]))
    == firm("2027-02-11")

  latest = rule("town/online", plus: :days(4), replaces: ["town/enrol"])
  expect due_among([rules[0], rules[1], rules[2], latest]) == assuming("town/online", "2027-03-15")
}

test "a replacement that isn't sure to apply doesn't set the date" {
  unmet = rule("town/enrol", asks("nights"), plus: :days(3), replaces: ["register"])
  open = Rule { ..unmet, when: asks("drives") }
  expect due_among([report, rule("register"), unmet]) == assuming("register", "2027-03-11")
  expect due_among([report, rule("register"), open]) == :awaits(id_set(["drives"]))
}

test "of several replacements, the earliest counts" {
  late = rule("town/late", plus: :days(9), replaces: ["register"])
  early = rule("town/early", plus: :days(2), replaces: ["register"])
  far = rule("town/far", plus: :business_days(-999), replaces: ["register"])
  expect due_among([report, rule("register"), late, early]) == assuming("town/early", "2027-03-13")
  expect due_among([report, rule("register"), late, far])
    == :undated(:outside_calendar(id("town/far")))
}

test "a date waits for all that any replacement waits for" {
  dated = rule("town/dated", replaces: ["register"])
  unsure = rule("town/unsure", asks("drives"), replaces: ["register"])
  paid = rule("town/paid", from: payday, replaces: ["register"])
  expect due_among([report, rule("register"), dated, unsure, paid])
    == :awaits(id_set(["drives", "payday"]))
}

test "of two unfinished replacements on one day, the first that was published counts" {
  rules = [
    report,
    rule("register"),
    rule("town/b", replaces: ["register"]),
    rule("town/a", replaces: ["register"]),
  ]
  expect due_among(rules) == assuming("town/b", "2027-03-11")
}

test "a date that can't be worked out isn't made up" {
  expect due_among([rule("tax", plus: :business_days(300))])
    == :undated(:outside_calendar(id("tax")))
  expect due_among([rule("tax", plus: :days(each(3_652_424, -3_652_424)))])
    == :undated(:out_of_range)
}
