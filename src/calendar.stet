// The days when a record is in force, and the days when an authority is open.
import json { Json }
import time { Date, DayNumber }

// Both ends are included, and one that's missing sets no limit.
pub data Period { from: Date? = none, through: Date? = none }
  where not (from is some(first) and through is some(last) and last < first),
    "ends before it begins"

pub Period is Json

pub spec fn is_during(date: Date, period: Period) -> Bool {
  day = time.epoch_day(date)
  not (period.from is some(first) and day < time.epoch_day(first))
    and not (period.through is some(last) and day > time.epoch_day(last))
}

pub fn Period.has(self, date: Date) -> Bool {
  claim result == is_during(date, self)

  (@from else date) <= date <= (@through else date)
}

pub table Weekday | number: Int | short_name: Str {
  monday          | 1           | "Mon"
  tuesday         | 2           | "Tue"
  wednesday       | 3           | "Wed"
  thursday        | 4           | "Thu"
  friday          | 5           | "Fri"
  saturday        | 6           | "Sat"
  sunday          | 7           | "Sun"
}

// 1 January 1970, which is day 0, was a Thursday.
pub spec fn weekday_on(day: Int) -> Weekday {
  match day.floor_mod(7) {
    0 => :thursday
    1 => :friday
    2 => :saturday
    3 => :sunday
    4 => :monday
    5 => :tuesday
    else => :wednesday
  }
}

pub fn Weekday.of(date: Date) -> Weekday {
  claim result == weekday_on(time.epoch_day(date))

  Weekday.all[date.weekday() - 1]
}

// The holidays are complete for the days `from` to `through`. Nothing is known of other days.
pub data Calendar { from: Date, through: Date, weekend: List<Weekday>, holidays: List<Date> }
  where from <= through, "ends before it begins"

pub Calendar is Json

// Days are numbered as by `Date.day_number`.
pub spec fn is_open(calendar: Calendar, day: Int) -> Bool {
  (every holiday in calendar.holidays { time.epoch_day(holiday) != day })
    and every closed in calendar.weekend { closed != weekday_on(day) }
}

// The number of business days from `first` to `last`, including both.
pub spec fn open_days(calendar: Calendar, first: Int, last: Int) -> Int {
  range_list(first, last + 1).count(day => is_open(calendar, day))
}

fn Calendar.is_business_day(self, day: DayNumber) -> Bool {
  claim result == is_open(self, day)

  date = Date.from_day_number(day)
  not @holidays.has(date) and not @weekend.any(closed => closed.number == date.weekday())
}

// Returns the business day that's `count` of them after `start`, or before it if `count` is
// negative. `start` itself is never counted. Returns none if that takes a day which the calendar
// doesn't cover, since that day might be a holiday.
pub fn Calendar.add_business_days(self, start: DayNumber, count: Int) -> DayNumber? {
  claim never panics
  claim terminates
  spec low = time.epoch_day(@from)
  spec high = time.epoch_day(@through)
  claim if count == 0 { result == start }
  claim if count > 0 and result is some(due) {
    low <= start + 1 <= due <= high
      and is_open(self, due)
      and open_days(self, start + 1, due) == count
  }

  claim if count < 0 and result is some(due) {
    low <= due <= start - 1 <= high
      and is_open(self, due)
      and open_days(self, due, start - 1) == -count
  }

  // It gives up only when the calendar doesn't reach far enough.
  claim if count > 0 and result is none {
    start + 1 < low or open_days(self, start + 1, high) < count
  }

  claim if count < 0 and result is none {
    start - 1 > high or open_days(self, low, start - 1) < -count
  }

  first = @from.day_number()
  last = @through.day_number()
  step = count.sign()
  var day = start, counted = 0
  while counted != count {
    invariant if count > 0 {
      day >= start and counted == open_days(self, start + 1, day) and counted <= count
    }

    invariant if count < 0 {
      day <= start and -counted == open_days(self, day, start - 1) and counted >= count
    }

    invariant day == start or first <= start + step <= last and first <= day <= last
    decreases if count > 0 { last - day } else { day - first }

    if not first <= day + step <= last { return none }
    day += step
    if @is_business_day(day) { counted += step }
  }

  day
}
