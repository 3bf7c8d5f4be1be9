// The changes after the start date, as the employer reads them.
import time { Date }
import ./changes { Change, standing }
import ./deadlines { Basis, LaterDue }
import ./ids { Id }
import ./job { Job }
import ./law { Law }
import ./questions { Question }
import ./ranking { waiting_for, waiting_items }
import ./records { Deadline }
import ./report_questions { later_section }
import ./wording {
  Wording, as_text, day_text, distance, is_source_of, lateness, relative_to, with_weekday,
}

pub table Heading | words: Str {
  ahead           | "CHANGES AHEAD"
  since_start     | "CHANGES SINCE THE START DATE"
}

// ## What the section has to say

spec fn label_for(change: Change) -> Str {
  if standing(change.status) == change.was and change.was != :no { return "NEW DEADLINE" }
  match standing(change.status) {
    :yes => "BEGINS"
    :unknown => if change.was == :yes { "MAY END" } else { "MAY BEGIN" }
    :no => "ENDS"
  }
}

// A change has a deadline only while its duty isn't done.
spec fn is_late(change: Change, today: Date) -> Bool {
  change.status is some(:applies)
    and change.was != :yes
    and change.deadline is some(deadline)
    and deadline.day() is :on(date, _)
    and time.epoch_day(date) < time.epoch_day(today)
}

// ## Writing it

// This follows the checklist. `law` is that of the start date.
pub fn render_changes(
  heading: Heading,
  changes: [Change],
  law: Law,
  job: Job,
  today: Date,
) -> Text {
  claim any lines: List<Text> {
    result == as_text(lines)
      and lines
        == ["", "{heading.words} ({changes.size})"]
          + changes.flat_map(change => change_lines(change, law, job, today))
          + later_section(questions_for_later(changes, law, job))
  }

  title: List<Text> = ["", "{heading.words} ({changes.size})"]
  entries = changes.flat_map(change => change_lines(change, law, job, today))
  as_text(title + entries + later_section(questions_for_later(changes, law, job)))
}

// The questions that a change needs and the ranked list lacks, in published order.
fn questions_for_later(changes: [Change], law: Law, job: Job) -> List<Question> {
  claim every id, question in law.questions {
    result.has(question)
      == (waiting_for(id, law, job).size == 0 and any change in changes { change.needs(id) })
  }

  var needed = Set<Id>()
  for at, change in changes {
    invariant every id: Id {
      needed.has(id) == any earlier in changes[..at] { earlier.needs(id) }
    }

    needed.add_all(change.open_questions())
  }

  ranked = waiting_items(law, job)
  law.questions.values().filter(question => needed.has(question.id) and not ranked.has(question.id))
}

fn change_lines(change: Change, law: Law, job: Job, today: Date) -> List<Text> {
  claim result.size >= 2 and is_source_of(result[result.size - 1], change.rule, law)
  claim result[0].bytes == day_text(change.day) + "  {label_for(change)}  {change.rule.title}".bytes
  claim result.has("    OVERDUE.") == is_late(change, today)
  claim if change.deadline is some(deadline) and deadline.day() is :on(date, _) {
    result[1].bytes.starts_with("    Due ".bytes + day_text(date))
  }

  words = Wording.for_change(law, job, change.day)
  headline = "{with_weekday(change.day)}  {change.kind.label}  {change.rule.title}"
  var notes = List<Text>()
  if change.deadline is some(deadline) { notes += deadline_notes(deadline, change, words, today) }
  notes += explanation(change, words)
  if change.done is some(day) { notes.push("Done on {with_weekday(day)}.") }
  notes += words.needs(change.open_questions())

  words.with_source(headline, notes, change.rule)
}

fn deadline_notes(deadline: LaterDue, change: Change, words: Wording, today: Date) -> List<Text> {
  proved require change.deadline == deadline
  claim result.has("OVERDUE.") == is_late(change, today)
  claim if deadline.day() is :on(date, _) {
    result[0].bytes.starts_with("Due ".bytes + day_text(date))
  }

  due = change.rule.due
  var notes: List<Text> = match deadline {
    :on(date, basis) => ["Due {with_weekday(date)}, {counting(due, basis, words)}."]
    :postponed(date) => ["Due {with_weekday(date)}, on the day it begins."]
    :undated(obstacle, basis) => ["Due {counting(due, basis, words)}.", words.obstacle(obstacle)]
    :awaits(_) => [open_ended(words.deadline(due))]
    :after_unfinished(step, _) => {
      title = words.title(step)
      [
        open_ended(relative_to(title, due)),
        "It has no date until {title} ({step}) is surely finished.",
      ]
    }
  }

  is_sure = change.kind is :begins | :begins_at_latest
  if lateness(deadline.date(), today, is_sure) is some(warning) { notes.push(warning) }

  notes
}

fn counting(due: Deadline, basis: Basis, words: Wording) -> Text {
  match basis {
    :event => words.deadline(due)
    :change => if distance(due.plus) is some(gap) {
      "{gap} it begins"
    } else {
      "on the day it begins"
    }
  }
}

// For a deadline whose event has no day yet.
fn open_ended(deadline: Str) -> Text {
  "Due {deadline}, or counting from the day it begins if that's later."
}

fn explanation(change: Change, words: Wording) -> List<Text> {
  match change.kind {
    :begins | :may_begin | :may_end => []
    :begins_at_latest => ["It may have begun sooner."]
    :new_deadline | :may_end_with_new_deadline => [
      "The records don't say which deadline binds you, so meet the sooner.",
    ]
    :ends => match change.status {
      none => ["It's no longer in force."]
      some(:ruled_out(questions)) => words.reasons(questions)
      some(:replaced(id)) => [words.replacement(id)]
      some(:applies | :awaits(_)) => panic("a duty that ends is left off")
    }
  }
}
