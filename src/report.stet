// The checklist as the employer reads it.
import time { Date }
import ./checklist { Item, assemble, is_item_for }
import ./deadlines { Due }
import ./duties { truth_of_duty }
import ./job { Job }
import ./law { Law }
import ./records { Rule }
import ./report_questions { question_section }
import ./schedule { deadline_of }
import ./suspect_dates { date_warnings }
import ./urgency { list_questions }
import ./wording { Wording, as_text, day_text, is_source_of, lateness, with_weekday }

table Section | heading: Str                    | mark: Str {
  to_do       | "TO DO"                         | "[ ]"
  awaiting    | "MAY APPLY, AWAITING AN ANSWER" | "[?]"
  done        | "DONE"                          | "[x]"
  left_off    | "LEFT OFF"                      | "[-]"
}

// One rule's place on the page.
data Entry { section: Section, date: Date?, lines: List<Text> }

// ## What the page has to say

spec fn section_for(rule: Rule, law: Law, job: Job) -> Section {
  match truth_of_duty(rule, law, job.facts) {
    :no => :left_off
    _ if job.done.has(rule.id) => :done
    :yes => :to_do
    :unknown => :awaiting
  }
}

spec fn date_for(rule: Rule, law: Law, job: Job) -> Date? {
  match section_for(rule, law, job) {
    :left_off => none
    :done => job.done.get(rule.id)
    :to_do | :awaiting => if deadline_of(rule, law, job) is :on(date, _) { date } else { none }
  }
}

// It surely applies and isn't done, and its date has passed and counts from no unfinished step.
spec fn is_overdue(rule: Rule, law: Law, job: Job, today: Date) -> Bool {
  section_for(rule, law, job) == :to_do
    and deadline_of(rule, law, job) is :on(date, none)
    and time.epoch_day(date) < time.epoch_day(today)
}

spec fn headline_of(rule: Rule, section: Section, date: Date?) -> [u8] {
  if section == :left_off { return "{section.mark} {rule.title}".bytes }
  day = if date is some(known) { day_text(known) } else { "(no date)     ".bytes }
  "{section.mark} ".bytes + day + "  {rule.title}".bytes
}

spec fn Entry.shows(self, rule: Rule, section: Section, date: Date?, law: Law) -> Bool {
  @section == section
    and @date == date
    and @lines.size >= 2
    and @lines[0].bytes == headline_of(rule, section, date)
    and is_source_of(@lines[@lines.size - 1], rule, law)
}

spec fn Entry.says_overdue(self) -> Bool { @lines.has("    OVERDUE.") }

spec fn Entry.is_for(self, rule: Rule, law: Law, job: Job, today: Date) -> Bool {
  @shows(rule, section_for(rule, law, job), date_for(rule, law, job), law)
    and @says_overdue() == is_overdue(rule, law, job, today)
}

// There's one entry for each rule in force, and after those, one for each that isn't.
spec fn are_entries_for(
  entries: [Entry],
  out_of_force: [Rule],
  law: Law,
  job: Job,
  today: Date,
) -> Bool {
  entries.size == law.rules.size + out_of_force.size
    and (every at, rule in law.rules { entries[at].is_for(rule, law, job, today) })
    and every at, rule in out_of_force {
      entry = entries[law.rules.size + at]
      entry.shows(rule, :left_off, none, law) and not entry.says_overdue()
    }
}

// The undated ones come last.
spec fn is_by_date(entries: [Entry]) -> Bool {
  every at in 1..entries.size {
    if entries[at].date is some(later) {
      entries[at - 1].date is some(date) and time.epoch_day(date) <= time.epoch_day(later)
    }
  }
}

spec fn section_of(entries: [Entry], section: Section) -> [Text] {
  listed = entries.filter(entry => entry.section == section)
  if listed.size == 0 { return [] }
  ["", "{section.heading} ({listed.size})"] + listed.flat_map(entry => entry.lines)
}

// ## Writing it

pub fn render(address: Str, law: Law, job: Job, today: Date) -> Text {
  // Each entry is printed under its own section's heading, and nowhere else.
  spec listed = by_date(entries_for(law, job, today))
  claim any lines: List<Text> {
    result == as_text(lines)
      and lines
        == heading(address, law, job, today)
          + date_warnings(law, job)
          + Section.all.flat_map(section => section_of(listed, section))
          + question_section(list_questions(law, job, today))
  }

  entries = by_date(entries_for(law, job, today))
  as_text(
    heading(address, law, job, today)
      + date_warnings(law, job)
      + Section.all.flat_map(section => section_lines(entries, section))
      + question_section(list_questions(law, job, today))
  )
}

fn entries_for(law: Law, job: Job, today: Date) -> List<Entry> {
  claim are_entries_for(result, law.rules_out_of_force(), law, job, today)

  out_of_force = law.rules_out_of_force()
  words = Wording.for_checklist(law, job, out_of_force)
  in_force = assemble(law, job).map(item => entry_for(item, words, today))
  prove every at, rule in law.rules { in_force[at].is_for(rule, law, job, today) }
  lapsed = out_of_force.map(rule => left_off(rule, ["Not in force on the start date."], words))
  prove every at, rule in out_of_force {
    lapsed[at].shows(rule, :left_off, none, law) and not lapsed[at].says_overdue()
  }

  in_force + lapsed
}

fn by_date(take entries: List<Entry>) -> List<Entry> {
  claim is_by_date(result) and is_permutation(result, old entries)

  entries.sort_by(entry => (entry.date is none, entry.date?.day_number() else 0))
  entries
}

fn heading(address: Str, law: Law, job: Job, today: Date) -> List<Text> {
  claim result.size == 4

  [
    "First hire checklist, as of {with_weekday(today)}",
    "Workplace:  {address}",
    "Start date: {with_weekday(job.facts.start)}",
    "Rules from: {law.books.map(book => book.name).join("; ")}",
  ]
}

fn section_lines(entries: [Entry], section: Section) -> List<Text> {
  claim result == section_of(entries, section)

  listed = entries.filter(entry => entry.section == section)
  if listed.is_empty() { return [] }
  title: List<Text> = ["", "{section.heading} ({listed.size})"]
  title + listed.flat_map(entry => entry.lines)
}

fn entry_for(item: Item, words: Wording, today: Date) -> Entry {
  proved require is_item_for(item, words.law, words.job)
  claim result.is_for(item.rule, words.law, words.job, today)

  rule = item.rule
  section: Section = match item.status {
    :ruled_out(questions) => return left_off(rule, words.reasons(questions), words)
    :replaced(id) => return left_off(rule, [words.replacement(id)], words)
    :applies => :to_do
    :awaits(_) => :awaiting
  }

  if item.done is some(day) { return on_the_list(rule, :done, day, [], words) }

  date: Date? = if item.due is :on(day, _) { day } else { none }
  is_sure = item.status is :applies and item.due is :on(_, none)
  var notes: List<Text> = ["Due {words.deadline(rule.due)}."]
  if lateness(date, today, is_sure) is some(warning) { notes.push(warning) }
  if caveat(item.due, words) is some(note) { notes.push(note) }
  notes += words.needs(item.open_questions())

  on_the_list(rule, section, date, notes, words)
}

fn caveat(due: Due, words: Wording) -> Text? {
  match due {
    :on(_, none) | :awaits(_) => none
    :on(_, some(step)) => "This moves unless you do {words.title(step)} on its due date."
    :undated(obstacle) => words.obstacle(obstacle)
  }
}

fn on_the_list(rule: Rule, section: Section, date: Date?, notes: [Text], words: Wording) -> Entry {
  proved require section != :left_off
  claim result.shows(rule, section, date, words.law)
    and result.says_overdue() == notes.has("OVERDUE.")

  day = date.map(known => with_weekday(known)) else "(no date)     "
  Entry {
    section,
    date,
    lines: words.with_source("{section.mark} {day}  {rule.title}", notes, rule),
  }
}

fn left_off(rule: Rule, notes: [Text], words: Wording) -> Entry {
  claim result.shows(rule, :left_off, none, words.law)
    and result.says_overdue() == notes.has("OVERDUE.")

  section = Section.left_off
  Entry {
    section,
    date: none,
    lines: words.with_source("{section.mark} {rule.title}", notes, rule),
  }
}
