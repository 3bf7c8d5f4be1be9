import time { Date }
import ./conditions { Condition }
import ./helpers { asks, books, day, id, long_hours, page_of, payday, rule, start }
import ./law { Law }
import ./ranking { rank_questions }
import ./records { Rule }
import ./report { render }
import ./samples { Sketches, job_of, law_of }

test "an item lists each answer that it needs, and each question says what it settles" {
  office = Condition.answer(id("trade"), :one_of(["office"]))
  page = page_of([rule("a", office, from: payday), rule("b", office), rule("c", long_hours)])
  expect page.contains("    Needs an answer: trade?\n    Needs an answer: payday?\n    Source")
  expect page.ends_with("""
    QUESTIONS, MOST USEFUL FIRST
    1.  trade?
        Urgent: "Do b" may be due Mon 2027-03-01.
        Settles 1 to 2 of the 2 items waiting for it, depending on the answer.
        Answer "national/trade" with one of "bakery", "cafe", "office".
    2.  hours?
        Urgent: "Do c" may be due Mon 2027-03-01.
        Settles 1 of the 1 item waiting for it.
        Answer "national/hours" with a number from 0 to 168, to 2 decimals.
    3.  payday?
        Needs other answers too, to settle the 1 item waiting for it.
        Answer "national/payday" with a date, as "YYYY-MM-DD".

    """)
}

test "the title in an urgent line can't forge a line" {
  expect page_of([Rule { ..rule("tax", asks("drives")), title: "Tax\n2.  Forged" }])
    .contains("    Urgent: \"Tax\u{fffd}2.  Forged\" may be due Mon 2027-03-01.\n")
}

// ## Urgent questions

// Reads the page for the earliest dated entry that needs this answer, and returns its date and the
// line that would name it.
fn earliest_need(page: Str, question: Str) -> (Date, Text)? {
  var headline = "", earliest: (Date, Text)? = none
  for line in page.lines() {
    if line.starts_with("[") { headline = line }
    if line != "    Needs an answer: {question}" { continue }
    due = Date.parse(headline[8..18]) else continue
    if earliest is some((sooner, _)) and sooner <= due { continue }
    earliest = (due, "    Urgent: \"{headline[20..]}\" may be due {headline[4..18]}.\n")
  }

  earliest
}

test "the urgent questions and their order follow from the page's entries" (
  sketches: Sketches,
  picks: [u8?; 6],
  delays: [u8; 5],
) {
  sketched = law_of(sketches)
  var rules = copy sketched.rules
  for at in 0..rules.size { rules[at].due.plus = :days(delays[at] % 4) }
  law = Law.on(start, books(rules, sketched.definitions))
  job = job_of(picks)

  // Nothing is urgent this early, so each question is one numbered line and two more.
  ranked = rank_questions(law, job)
  calm = render("1 Mill Lane", law, job, day(-8)).lines().map(line => "{line}\n")
  calm_questions = calm.last_items(3 * ranked.size)

  for offset in -8..=-3 {
    page = render("1 Mill Lane", law, job, day(offset))
    needs = ranked.map(open => earliest_need(page, open.question.text))
    var urgent = List<Int>()
    for due in 0..=offset + 7 {
      for at, need in needs {
        if need?.0 == day(due) { urgent.push(at) }
      }
    }

    var order = copy urgent
    for at in 0..ranked.size { order.push_unique(at) }
    if order.find_where(at => ranked.all(other => other.most <= ranked[at].most)) is some(best) {
      order = [order[best]] + order[..best] + order[best + 1..]
    }

    var expected: Text = if ranked.is_empty() { "are open.\n" } else { "MOST USEFUL FIRST\n" }
    for place, at in order {
      expected += "{place + 1}.  {ranked[at].question.text}\n"
      if urgent.has(at) and needs[at] is some((_, line)) { expected += line }
      expected += calm_questions[3 * at + 1] + calm_questions[3 * at + 2]
    }

    expect page.ends_with(expected)
  }
}
