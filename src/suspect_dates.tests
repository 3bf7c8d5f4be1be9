import ./conditions { Condition, Definition }
import ./helpers {
  adult, asks, books, day, days, expired, id, job_with, page_of, payday, rule, start,
}
import ./report { render }

test "future dates are pointed out in published order, whichever record asks for their age" {
  paid = Condition.answer(id("payday"), :years_ago_at_least(1))
  in_force = each(expired, days(0, 0), days(9, 9))
  nested = Condition.all([asks("nights"), :negation(:any([paid, adult]))])
  published = each(
    books([rule("a", paid, in_force: in_force), rule("town/b", adult)]),
    books([rule("town/a", nested, in_force: in_force)]),
    books([], [Definition { id: id("town/unused"), in_force, means: nested }]),
  )
  job = job_with([("payday", :date(day(2))), ("born", :date(day(1)))])
  expect render("1 Mill Lane", Law.on(start, published), job, day(9)).contains("""
    Rules from: Nation; Town
    Check this: born? 2027-03-02 is after the start date.
    Check this: payday? 2027-03-03 is after the start date.


    """)
}

test "a future date isn't pointed out unless its age is asked" {
  page = page_of(
    [
      rule("a", adult, payday),
      rule("b", :all([asks("payday"), :term(id("gone"))]), in_force: expired),
    ],
    job_with([("payday", :date(day(30))), ("born", :date(start))]),
  )
  expect not page.contains("Check this")
}
