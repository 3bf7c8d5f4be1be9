// Which days are looked at. They always begin with the start date.
import time { Date }

const max_days = 2000

pub type Span =
  | start_only
  // No day was asked for, and today is after the start date.
  | since_start(last: Date)
  // This day was asked for. It may be the start date, or have passed.
  | through(last: Date)

pub data OutOfRange { start: Date }

pub fn OutOfRange.message(self) -> Text {
  "--through must be from the start date, {@start}, to {max_days.with_commas()} days after it"
}

pub fn Span.choose(start: Date, through: Date?, today: Date) -> Span {
  spec first = time.epoch_day(start)
  claim fails == (through is some(last) and not first <= time.epoch_day(last) <= first + 2000)
  claim if succeeds and through is some(last) { result == :through(last) }

  // Without the option, no day is left out that has come by today, up to the limit.
  claim if succeeds and through is none {
    if time.epoch_day(today) <= first {
      result is :start_only
    } else {
      result is :since_start(last)
        and time.epoch_day(last) == min(time.epoch_day(today), first + 2000)
    }
  }

  if through is some(last) {
    if not 0 <= time.days_between(start, last) <= max_days { fail OutOfRange { start } }
    return :through(last)
  }

  if today <= start { return :start_only }
  :since_start(Date.from_day_number(min(today.day_number(), start.day_number() + max_days)))
}
