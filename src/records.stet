// What an authority publishes.
import json { Json }
import ./calendar { Calendar, Period }
import ./conditions { Condition, Definition, always }
import ./ids { Id, Name }
import ./questions { Question }

// What a deadline counts from: the start date, the day of another rule's step, or the answer to a
// question.
pub type Event = start | step(Id) | answer(Id)

// A negative number counts backward. No two dates are further apart than this.
pub type DayCount = Int where -3_652_424 <= it <= 3_652_424
pub type Offset = days(DayCount) | business_days(DayCount)

pub data Deadline { from: Event, plus: Offset = :days(0) }

// Zero business days are the same as zero days.
pub fn Deadline.counts_like(self, other: Deadline) -> Bool {
  @from == other.from and (@plus == other.plus or @plus.is_zero() and other.plus.is_zero())
}

fn Offset.is_zero(self) -> Bool { self is :days(0) | :business_days(0) }

// One version of a duty. Other versions have the same id, and are in force on other days.
pub data Rule {
  id: Id,
  title: Text,
  source: Text,
  in_force: Period = Period {},
  when: Condition = always,
  due: Deadline,
  replaces: List<Id> = [],
}

pub data Rulebook {
  authority: Name,
  name: Text,
  within: List<Name> = [],  // The larger local areas that this one lies in.
  calendar: Calendar,
  questions: List<Question> = [],
  definitions: List<Definition> = [],
  rules: List<Rule>,
}

pub Rulebook is Json

pub Deadline is Json

test "a count of days that could never give a date is refused" {
  count = each(3_652_425, Int.max_value(), Int.min_value())
  expect json.try_decode<Deadline>("\{\"from\": \"start\", \"plus\": \{\"days\": {count}\}\}")
    is none
  expect json.try_decode<Deadline>(`{"from": "start", "plus": {"days": -5}}`) is not none
}
