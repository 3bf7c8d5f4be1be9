import ./helpers { date }

// 2027-03-01 is a Monday.
fn march(weekend: [Weekday], holidays: [Str] = []) -> Calendar {
  Calendar {
    from: date("2027-03-01"),
    through: date("2027-03-31"),
    weekend,
    holidays: holidays.map(holiday => date(holiday)),
  }
}

fn Calendar.due(self, start: Str, count: Int) -> Text? {
  day = try @add_business_days(date(start).day_number(), count)
  "{Date.from_day_number(day)}"
}

test "weekends and holidays are skipped in both directions" {
  calendar = march([:saturday, :sunday], ["2027-03-08"])
  expect calendar.due("2027-03-05", 1) == "2027-03-09"
  expect calendar.due("2027-03-09", -1) == "2027-03-05"
  expect calendar.due("2027-03-01", 10) == "2027-03-16"
}

test "only the listed weekend is skipped" {
  expect march([:friday, :saturday]).due("2027-03-04", 1) == "2027-03-07"
  expect march([]).due("2027-03-05", 1) == "2027-03-06"
}

test "each name in a weekend closes that day of the week" {
  names = ["monday", "tuesday", "wednesday", "thursday", "friday", "saturday", "sunday"]
  at = each(0..7)
  calendar = march([Weekday.from_name(names[at]) else panic("that's a weekday")])
  expect calendar.due("2027-03-{14 + at}", 1) == "2027-03-{16 + at}"
}

test "a holiday that's repeated, out of order or on a weekend is skipped once" {
  calendar = march([:saturday, :sunday], ["2027-03-08", "2027-03-06", "2027-03-08"])
  expect calendar.due("2027-03-05", 1) == "2027-03-09"
}

test "a count may start on a closed day" {
  calendar = march([:saturday, :sunday])
  expect calendar.due("2027-03-06", 1) == "2027-03-08"
  expect calendar.due("2027-03-06", -1) == "2027-03-05"
  expect calendar.due("2027-03-06", 0) == "2027-03-06"
}

test "no day outside the calendar is guessed at" {
  calendar = march([:saturday, :sunday])
  expect calendar.due("2027-03-30", 1) == "2027-03-31"
  expect calendar.due("2027-03-30", 2) is none
  expect calendar.due("2027-02-28", 1) == "2027-03-01"
  expect calendar.due("2027-02-25", 3) is none
  expect calendar.due("2027-03-01", -1) is none
  expect calendar.due("9999-12-31", 1) is none
  expect calendar.due("2027-03-15", each(Int.min_value(), Int.max_value())) is none
}

test "an office that never opens has no business days" {
  expect march(Weekday.all).due("2027-03-15", each(1, -1)) is none
}

test "a period includes its first and last days" {
  period = Period { from: date("2027-03-01"), through: date("2027-03-31") }
  expect period.has(date(each("2027-03-01", "2027-03-31")))
  expect not period.has(date(each("2027-02-28", "2027-04-01")))
  expect Period {}.has(date(each("0000-01-01", "9999-12-31")))
  expect json.try_decode<Period>(`{"from": "2027-03-02", "through": "2027-03-01"}`) is none
}
