// The words that the checklist's entries and the changes' entries share.
import printf
import time { Date }
import ./calendar { Weekday, weekday_on }
import ./deadlines { Obstacle }
import ./ids { Id }
import ./job { Job }
import ./law { Law }
import ./records { Deadline, Offset, Rule }

// `law` is always that of the start date, and `viewpoint` is the day that an entry speaks for.
pub type Wording { pub readonly law: read Law, pub readonly job: read Job, viewpoint: Viewpoint }

// Another day may have other versions and definitions, so an entry speaks only for one. Any of the
// checklist's entries may name a rule, so its titles are gathered once.
type Viewpoint = start_date(titles: Map<Id, Text>) | change(day: Date)

// `out_of_force` has the versions that the checklist cites for rules that aren't in force.
pub fn Wording.for_checklist(law: Law, job: Job, out_of_force: [Rule]) -> Wording {
  titles = Map.of(law.rules + out_of_force, rule => (rule.id, rule.title))
  Wording { law, job, viewpoint: :start_date(titles) }
}

pub fn Wording.for_change(law: Law, job: Job, day: Date) -> Wording {
  Wording { law, job, viewpoint: :change(day) }
}

// Any published rule's title, in quotes.
pub fn Wording.title(self, rule: Id) -> Text {
  match @viewpoint {
    :start_date(titles) => "\"{titles[rule]}\""
    :change(day) => "\"{@law.version_on(day, rule).title}\""
  }
}

pub spec fn is_source_of(line: Str, rule: Rule, law: Law) -> Bool {
  any book in law.books {
    book.authority == rule.id.authority
      and line == "    Source: {book.name}, {rule.source} ({rule.id})"
  }
}

// An entry's lines.
pub fn Wording.with_source(self, headline: Str, notes: [Text], rule: Rule) -> List<Text> {
  claim result.size == notes.size + 2 and result[0] == headline
  claim every at, note in notes { result[at + 1] == "    {note}" }
  claim is_source_of(result[notes.size + 1], rule, @law)

  var lines: List<Text> = [headline]
  lines += notes.map(note => "    {note}")
  lines.push("    Source: {@law.issuer(rule.id).name}, {rule.source} ({rule.id})")
  lines
}

// Why a duty is ruled out, given the questions whose answers did it.
pub fn Wording.reasons(self, questions: Set<Id>) -> List<Text> {
  day = if @viewpoint is :start_date(_) { "the start date" } else { "this day" }
  if questions.is_empty() { return ["Its condition can't be met on {day}."] }
  questions.map(id => "You answered: {@law.questions[id].text} {@job.facts.answers[id].in_words()}")
}

pub fn Wording.needs(self, questions: Set<Id>) -> List<Text> {
  questions.map(id => "Needs an answer: {@law.questions[id].text}")
}

pub fn Wording.replacement(self, id: Id) -> Text { "Replaced by {@title(id)} ({id})." }

// Such as "5 business days before the start date".
pub fn Wording.deadline(self, deadline: Deadline) -> Text {
  event: Text = match deadline.from {
    :start => "the start date"
    :step(id) => @title(id)
    :answer(id) => "the date that answers \"{@law.questions[id].text}\""
  }

  relative_to(event, deadline)
}

// The same, for a caller that already has the event's words.
pub fn relative_to(event: Str, deadline: Deadline) -> Text {
  if distance(deadline.plus) is some(words) { return "{words} {event}" }
  if deadline.from is :step(_) { "on the same day as {event}" } else { "on {event}" }
}

// Such as "5 business days before", or none for the same day.
pub fn distance(offset: Offset) -> Text? {
  (count, unit) = match offset {
    :days(days) => (days, "day")
    :business_days(days) => (days, "business day")
  }

  if count == 0 { return none }
  "{count.abs().with_noun(unit)} {if count < 0 { "before" } else { "after" }}"
}

pub fn Wording.obstacle(self, obstacle: Obstacle) -> Text {
  match obstacle {
    :step_not_required(step) =>
      "{@title(step)} isn't required on the start date, so ask the authority for a date."
    :outside_calendar(rule) => "{@law.issuer(rule).name} hasn't listed its holidays for those days."
    :out_of_range => "That's outside the years 0 to 9999."
  }
}

// An employer isn't surely late while the duty may not apply, or its date may move or not bind.
pub fn lateness(date: Date?, today: Date, is_sure: Bool) -> Text? {
  if (try date) >= today { return none }
  if is_sure { "OVERDUE." } else { "This date has passed." }
}

pub spec fn day_text(date: Date) -> [u8] {
  "{weekday_on(time.epoch_day(date)).short_name} ".bytes + time.date_text(date)
}

pub fn with_weekday(date: Date) -> Text {
  claim result.bytes == day_text(date)

  "{Weekday.of(date).short_name} {date}"
}

// The services' text mustn't be able to forge a line or control the terminal.
pub fn as_text(lines: [Text]) -> Text {
  claim result.bytes == lines.flat_map(line => printf.replace_control_chars(line).bytes + ['\n'])

  lines.map(line => "{printf.replace_control_chars(line)}\n").join("")
}
