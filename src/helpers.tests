// Short ways to write values in tests.
import time { Date }
import ./calendar { Calendar, Period }
import ./conditions { Condition, Definition, Facts, always }
import ./ids { Id }
import ./job { Job }
import ./law { Law }
import ./questions { Answer, Kind, Question, Range }
import ./records { Deadline, Event, Offset, Rule, Rulebook }
import ./report { render }

pub fn date(text: Str) -> Date { Date.parse(text) else panic("{text} isn't a date") }

// A name with no authority is a national one.
pub fn id(text: Str) -> Id {
  Id.read(text) else Id.read("national/{text}") else panic("{text} isn't an id")
}

pub fn id_set(texts: [Str]) -> Set<Id> { Set.of(texts.map(text => id(text))) }

pub const start = date("2027-03-01")  // A Monday.
pub const expired = Period { through: date("2027-02-28") }

// A number of days from the start.
pub fn day(offset: Int) -> Date { start.plus_days(offset) else panic("that's near the start") }

pub fn days(first: Int, last: Int) -> Period { Period { from: day(first), through: day(last) } }

pub fn asks(name: Str) -> Condition { :answer(id(name), :yes) }

pub const adult = Condition.answer(id("born"), :years_ago_at_least(18))
pub const long_hours = Condition.answer(id("hours"), :at_least(20))
pub const payday = Event.answer(id("payday"))

pub fn rule(
  name: Str,
  when: Condition = always,
  from: Event = :start,
  plus: Offset = :days(0),
  replaces: [Str] = [],
  in_force: Period = Period {},
) -> Rule {
  Rule {
    id: id(name),
    title: "Do {name}",
    source: "Act 1",
    in_force,
    when,
    due: Deadline { from, plus },
    replaces: replaces.map(replaced => id(replaced)),
  }
}

fn question(name: Str, kind: Kind) -> Question { Question { id: id(name), text: "{name}?", kind } }

// Shares the records out between two authorities. The nation closes on Saturdays, Sundays and
// Wednesday 3 March, and the town on Fridays, Saturdays and Tuesday 9 March.
pub fn books(rules: [Rule], definitions: [Definition] = []) -> List<Rulebook> {
  calendar = Calendar {
    from: date("2027-01-01"),
    through: date("2027-12-31"),
    weekend: [:saturday, :sunday],
    holidays: [date("2027-03-03")],
  }

  nation = Rulebook {
    authority: "national",
    name: "Nation",
    calendar,
    questions: [
      question("food", :yes_no),
      question("nights", :yes_no),
      question("drives", :yes_no),
      question("hours", :number(Range { min: 0, max: 168 })),
      question("trade", :choice(["bakery", "cafe", "office"])),
      question("born", :date),
      question("payday", :date),
    ],
    definitions: definitions.filter(definition => definition.id.authority == "national"),
    rules: rules.filter(each => each.id.authority == "national"),
  }

  town = Rulebook {
    authority: "town",
    name: "Town",
    calendar: Calendar {
      ..calendar,
      weekend: [:friday, :saturday],
      holidays: [date("2027-03-09")],
    },
    definitions: definitions.filter(definition => definition.id.authority == "town"),
    rules: rules.filter(each => each.id.authority == "town"),
  }

  [nation, town]
}

// The job handles food and has no night work. Nothing else is known, apart from these answers.
pub fn facts(more: [(Str, Answer)] = []) -> Facts {
  var answers =
    Map.of_pairs([(id("food"), Answer.yes_no(true)), (id("nights"), Answer.yes_no(false))])
  for (name, answer) in more { answers[id(name)] = answer }
  Facts { start, answers }
}

// A job with those facts, and with each of these steps done on its day.
pub fn job_with(answers: [(Str, Answer)] = [], done: [(Str, Date)] = []) -> Job {
  Job { facts: facts(answers), done: Map.of(done, ((name, when)) => (id(name), when)) }
}

// The checklist, as it reads on the start date.
pub fn page_of(rules: [Rule], job: Job = job_with()) -> Text {
  render("1 Mill Lane", Law.on(start, books(rules)), job, today: start)
}
