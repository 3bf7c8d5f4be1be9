// What an authority may ask about a job, and what counts as an answer.
import json { Json }
import time { Date }
import ./ids { Id, Name }

pub type Number = Decimal(2)

// Both ends are included.
pub data Range { min: Number, max: Number } where min <= max, "has a min above its max"

pub type Choices = List<Name> where it.size > 0, "can't be empty"
pub type Kind = yes_no | number(Range) | choice(Choices) | date

pub data Question { id: Id, text: Text, kind: Kind }
pub Question is Json

pub type Answer = yes_no(Bool) | number(Number) | choice(Name) | date(Date)

fn number_text(number: Number) -> Text { number.text().without_trailing_zeros() }

pub fn Answer.in_words(self) -> Text {
  match self {
    :yes_no(is_yes) => if is_yes { "yes" } else { "no" }
    :number(number) => number_text(number)
    :choice(choice) => choice
    :date(date) => "{date}"
  }
}

// Something that a rule may require of one answer.
pub type Criterion =
  | yes
  | at_least(Number)
  | at_most(Number)
  | one_of(Choices)
  | years_ago_at_least(Years)

pub type Years = Int where 1 <= it <= 9999  // No two dates are further apart.

pub Criterion is Json

pub spec fn is_of_kind(answer: Answer, kind: Kind) -> Bool {
  match answer {
    :yes_no(_) => kind is :yes_no
    :number(number) => kind is :number(range) and range.min.units <= number.units <= range.max.units
    :choice(choice) => kind is :choice(choices) and any each in choices { each == choice }
    :date(_) => kind is :date
  }
}

pub fn Kind.accepts(self, answer: Answer) -> Bool {
  claim result == is_of_kind(answer, self)

  match self {
    :yes_no => answer is :yes_no(_)
    :number(range) => answer is :number(number) and range.min <= number <= range.max
    :choice(choices) => answer is :choice(choice) and choices.has(choice)
    :date => answer is :date(_)
  }
}

// The JSON value says this.
pub spec fn spells(value: json.Tree, answer: Answer) -> Bool {
  match answer {
    :yes_no(is_yes) => value is :bool(written) and written == is_yes
    :number(_) => value is :number(_)  // Its digits are left to the tests.
    :choice(choice) => value is :text(written) and written == choice
    :date(date) => value is :text(written) and written.bytes == time.date_text(date)
  }
}

// Returns none unless the value is an answer of this kind. A misspelled choice has to be refused,
// or it would rule out every duty that names the right spelling.
pub fn Kind.read_answer(self, value: json.Tree) -> Answer? {
  claim if result is some(answer) { is_of_kind(answer, self) and spells(value, answer) }

  answer: Answer = match self {
    :yes_no => :yes_no(try value.as_bool())
    :number(_) => if value is :number(_) {
      :number(try Number.read(value.json()))
    } else {
      return none
    }
    :choice(_) => :choice(try Name.of(try value.as_text()))
    :date => :date(try Date.parse(try value.as_text()))
  }

  if @accepts(answer) { answer } else { none }
}

// Says how to answer.
pub fn Kind.hint(self) -> Text {
  match self {
    :yes_no => "true or false"
    :number(range) =>
      "a number from {number_text(range.min)} to {number_text(range.max)}, to 2 decimals"
    :choice(choices) => "one of {choices.map(choice => json.quote(choice)).join(", ")}"
    :date => `a date, as "YYYY-MM-DD"`
  }
}

pub spec fn can_be_asked_of(criterion: Criterion, kind: Kind) -> Bool {
  match kind {
    :yes_no => criterion is :yes
    :number(_) => criterion is :at_least(_) | :at_most(_)
    :choice(choices) => criterion is :one_of(wanted)
      and every choice in wanted { choices.has(choice) }
    :date => criterion is :years_ago_at_least(_)
  }
}

// Whether it makes sense to require this of an answer of that kind.
pub fn Criterion.suits(self, kind: Kind) -> Bool {
  claim result == can_be_asked_of(self, kind)

  match self {
    :yes => kind is :yes_no
    :at_least(_) | :at_most(_) => kind is :number(_)
    :one_of(wanted) => wanted.all(choice => kind.accepts(:choice(choice)))
    :years_ago_at_least(_) => kind is :date
  }
}

// How old someone is on a day. One who was born on 29 February is a year older on 1 March.
pub spec fn age(born: Date, day: Date) -> Int {
  is_before_birthday = day.month < born.month or day.month == born.month and day.day < born.day
  day.year - born.year - if is_before_birthday { 1 } else { 0 }
}

// What the criteria mean. The claims use this and not `is_met_by`, so that they'd notice a slip
// there.
pub spec fn meets(answer: Answer, criterion: Criterion, start: Date) -> Bool {
  match answer {
    :yes_no(is_yes) => criterion is :yes and is_yes
    :number(number) => match criterion {
      :at_least(lowest) => number.units >= lowest.units
      :at_most(highest) => number.units <= highest.units
      else => false
    }
    :choice(choice) => criterion is :one_of(wanted) and any each in wanted { each == choice }
    :date(date) => criterion is :years_ago_at_least(years) and age(date, start) >= years
  }
}

// Whole years are counted up to the start date, as an age is.
pub fn Criterion.is_met_by(self, answer: Answer, start: Date) -> Bool {
  claim result == meets(answer, self, start)

  match self {
    :yes => answer is :yes_no(true)
    :at_least(limit) => answer is :number(number) and number >= limit
    :at_most(limit) => answer is :number(number) and number <= limit
    :one_of(wanted) => answer is :choice(choice) and wanted.has(choice)
    :years_ago_at_least(years) => answer is :date(date) and date.months_until(start) / 12 >= years
  }
}

// Whether this is a date whose age differs between the two days.
pub fn Answer.ages_between(self, first: Date, second: Date) -> Bool {
  claim result or every criterion: Criterion {
    meets(self, criterion, first) == meets(self, criterion, second)
  }

  self is :date(date) and date.months_until(first) / 12 != date.months_until(second) / 12
}

pub spec fn are_alike(first: Answer, second: Answer, criteria: [Criterion], start: Date) -> Bool {
  every criterion in criteria {
    meets(first, criterion, start) == meets(second, criterion, start)
  }
}

// Returns at least one answer from each group of answers that these criteria can tell apart.
pub fn Kind.sample_answers(self, criteria: [Criterion], start: Date) -> List<Answer> {
  claim every sample in result { is_of_kind(sample, self) }
  claim every answer: Answer {
    if is_of_kind(answer, self) {
      any sample in result { are_alike(sample, answer, criteria, start) }
    }
  }

  var samples: List<Answer> = match self {
    :yes_no => [:yes_no(true), :yes_no(false)]
    :choice(choices) => choices.map(choice => Answer.choice(choice))
    :number(range) => [:number(range.min)]
    :date => [:date(start)]
  }

  for at, criterion in criteria {
    invariant every sample in samples { is_of_kind(sample, self) }
    invariant every answer: Answer {
      if is_of_kind(answer, self) {
        any sample in samples { stands_for(sample, answer, criteria[..at], start) }
      }
    }

    spec before = samples
    if criterion.turning_point(start) is some(answer) and @accepts(answer) {
      samples.push_unique(answer)
    }

    prove every answer: Answer {
      if is_of_kind(answer, self) {
        any sample in samples { stands_for(sample, answer, criteria[..at + 1], start) }
      }
    } by {
      if before.first_where(sample => stands_for(sample, answer, criteria[..at], start))
          is some(sample) {
        // If this criterion parts the answer from its sample, the turning point lies between them.
        if meets(sample, criterion, start) != meets(answer, criterion, start) {
          prove criterion.turning_point(start) is some(point)
            and is_of_kind(point, self)
            and samples.has(point)
            and stands_for(point, answer, criteria[..at + 1], start)
        }
      }
    }
  }

  samples
}

// The sample is the answer itself, or a number or an age below it that the criteria treat the same.
spec fn stands_for(sample: Answer, answer: Answer, criteria: [Criterion], start: Date) -> Bool {
  are_alike(sample, answer, criteria, start) and match (sample, answer) {
    (:number(low), :number(number)) => low.units <= number.units
    (:date(born), :date(date)) => age(born, start) <= max(age(date, start), 0)
    else => sample == answer
  }
}

// An answer just where the criterion's result changes, as a number rises or a date goes back.
fn Criterion.turning_point(self, start: Date) -> Answer? {
  claim if self is :years_ago_at_least(years) {
    if years <= start.year {
      result is some(:date(born)) and age(born, start) == years
    } else {
      result is none
    }
  }

  match self {
    :yes | :one_of(_) => none
    :at_least(limit) => :number(limit)
    :at_most(limit) => :number(try limit.checked_add(Number.units(1)))
    :years_ago_at_least(years) => :date(try start.plus_months(-12 * years))
  }
}
