import ./helpers { books, date, facts, id, rule, start }

fn job_from(members: Str) -> Job {
  file = JobFile.parse(`{"address": "1 Mill Lane", "start_date": "2027-03-01", ` + members + `}`)
  file.checked(Law.on(start, books([rule("tax")])), today: date("2027-02-10"))
}

test "answers are read, and a null is no answer" {
  job = job_from(
    `"answers": {"national/food": true, "national/nights": false, "national/drives": null}`
  )
  expect job == Job { facts: facts() }
}

test "an answer has to fit a question" {
  expect job_from(`"answers": {"national/fod": true}`) fails Mistake.no_such_question(_)
  expect job_from(`"answers": {"national/trade": "bakry"}`) fails Mistake.wrong_answer(_)
}

test "a question can't be answered twice" {
  expect job_from(`"answers": {"national/food": true, "national/food": false}`) fails BadEntry {
    name: "national/food",
    ..,
  }
}

test "a finished step has to exist, and be done by today" {
  expect job_from(`"done": {"national/tax": "2027-02-10"}`).done.get(id("tax"))
    == date("2027-02-10")
  expect job_from(`"done": {"national/tax": "2027-02-11"}`) fails Mistake.done_in_future(_)
  expect job_from(`"done": {"town/tax": "2027-02-10"}`) fails Mistake.no_such_step(_)
}
