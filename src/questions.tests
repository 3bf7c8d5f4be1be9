import ./helpers { date }

const hours = Kind.number(Range { min: 0, max: 168 })
const trade = Kind.choice(["bakery", "office"])

fn Kind.answer_from(self, text: Str) -> Answer? { @read_answer(json.decode<json.Tree>(text)) }

test "an answer is read as its question's kind" {
  expect Kind.yes_no.answer_from("false") == :yes_no(false)
  expect hours.answer_from("37.5") == :number(37.5)
  expect hours.answer_from("168") == :number(168)
  expect trade.answer_from(`"bakery"`) == :choice("bakery")
  expect Kind.date.answer_from(`"2009-03-01"`) == :date(date("2009-03-01"))
}

test "every number in range is read exactly" (hundredths: u16) {
  text = "{hundredths / 100}.{Int(hundredths % 100).zero_pad(2)}"
  expect hours.answer_from(text)
    == if hundredths <= 16_800 { some(Answer.number(Number.units(hundredths))) } else { none }
}

test "an answer that doesn't fit is refused" {
  expect Kind.yes_no.answer_from(each(`"no"`, "0", "[]")) is none
  expect hours.answer_from(
    each("-1", "168.01", "19.999", "19.99999999999999999999", `"30"`, "1e99", "true")
  ) is none
  expect trade.answer_from(each(`"bakry"`, `"Bakery"`, `""`, "1")) is none
  expect Kind.date.answer_from(each(`"2027-02-30"`, "20270301")) is none
}

test "a limit includes its own value" {
  start = date("2027-03-01")
  expect Criterion.at_least(20).is_met_by(:number(20), start)
  expect not Criterion.at_least(20).is_met_by(:number(19.99), start)
  expect Criterion.at_most(20).is_met_by(:number(20), start)
  expect not Criterion.at_most(20).is_met_by(:number(20.01), start)
}

fn is_adult(born: Str, start: Str) -> Bool {
  Criterion.years_ago_at_least(18).is_met_by(:date(date(born)), date(start))
}

test is_adult {
  "2009-03-01", "2027-03-01" => true
  "2009-03-02", "2027-03-01" => false
  "2008-02-29", "2026-02-28" => false
  "2008-02-29", "2026-03-01" => true
  "9999-12-31", "2027-03-01" => false
}

test "a criterion has to suit its question" {
  expect Criterion.one_of(["bakery"]).suits(trade) and Criterion.at_most(8).suits(hours)
  expect not Criterion.one_of(["bakery", "cafe"]).suits(trade)
  expect not Criterion.yes.suits(hours) and not Criterion.years_ago_at_least(18).suits(hours)
}
