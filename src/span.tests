import ./helpers { date, day, start }

test "a day that's asked for may be up to 2,000 after the start, whatever today is" {
  today = day(each(-1, 0, 9, 9999))
  for last in [start, day(2000)] { expect Span.choose(start, last, today) == :through(last) }
  expect Span.choose(start, day(each(-1, 2001)), today) fails OutOfRange { .. }
}

test "otherwise the days go through today, for 2,000 at most" {
  expect Span.choose(start, none, day(each(-1, 0))) == :start_only
  expect Span.choose(start, none, day(1)) == :since_start(day(1))
  expect Span.choose(start, none, day(each(2000, 2001))) == :since_start(day(2000))

  last = date("9999-12-31")
  expect Span.choose(date("9999-12-30"), none, last) == :since_start(last)
}
