// The checklist as the employer reads it.
import printf
import time { Date }
import zone
import ./checklist { Item, assemble }
import ./deadlines { Due }
import ./ids { Id }
import ./job { Job }
import ./law { Law }
import ./ranking { OpenQuestion, rank_questions }
import ./records { Deadline, Rule }

table Section | heading: Str                    | mark: Str {
  to_do       | "TO DO"                         | "[ ]"
  awaiting    | "MAY APPLY, AWAITING AN ANSWER" | "[?]"
  done        | "DONE"                          | "[x]"
  left_off    | "LEFT OFF"                      | "[-]"
}

// One rule's place on the page.
data Entry { section: Section, date: Date?, lines: List<Text> }

// What's needed to put an item into words.
type Page { law: read Law, job: read Job, today: Date, titles: Map<Id, Text> }

pub fn render(address: Str, law: Law, job: Job, today: Date) -> Text {
  out_of_force = law.rules_out_of_force()
  titles = Map.of(law.rules + out_of_force, rule => (rule.id, rule.title))
  page = Page { law, job, today, titles }

  var entries = assemble(law, job).map(item => page.entry(item))
  for rule in out_of_force {
    entries.push(page.left_off(rule, ["Not in force on the start date."]))
  }

  entries.sort_by(entry => (entry.date is none, entry.date else today))

  var lines: List<Text> = [
    "First hire checklist, as of {with_weekday(today)}",
    "Workplace:  {address}",
    "Start date: {with_weekday(job.facts.start)}",
    "Rules from: {law.books.map(book => book.name).join("; ")}",
  ]
  for section in Section.all {
    listed = entries.filter(entry => entry.section == section)
    if not listed.is_empty() { lines += ["", "{section.heading} ({listed.size})"] }
    for entry in listed { lines += entry.lines }
  }

  ranked = rank_questions(law, job)
  lines += [
    "",
    if ranked.is_empty() { "No questions are open." } else { "QUESTIONS, MOST USEFUL FIRST" },
  ]
  for at, open in ranked { lines += question_lines(at + 1, open) }

  // The services' text mustn't be able to forge a line or control the terminal.
  lines.map(line => "{printf.replace_control_chars(line)}\n").join("")
}

fn Page.entry(self, item: Item) -> Entry {
  rule = item.rule
  section: Section = match item.status {
    :ruled_out(questions) => return @left_off(rule, @reasons(questions))
    :replaced(id) => return @left_off(rule, ["Replaced by {@title(id)} ({id})."])
    :applies => :to_do
    :awaits(_) => :awaiting
  }

  if item.done is some(day) { return @listed(rule, :done, day, []) }

  date: Date? = if item.due is :on(day, _) { day } else { none }
  var notes: List<Text> = ["Due {@deadline(rule.due)}."]
  if lateness(item, @today) is some(warning) { notes.push(warning) }
  if @caveat(item.due) is some(caveat) { notes.push(caveat) }
  for id in item.open_questions() { notes.push("Needs an answer: {@law.questions[id].text}") }

  @listed(rule, section, date, notes)
}

// An employer isn't surely late while the duty may not apply, or its date may still move.
fn lateness(item: Item, today: Date) -> Text? {
  :on(date, assuming) = item.due else return none
  if date >= today { return none }
  if item.status is :applies and assuming is none { "OVERDUE." } else { "This date has passed." }
}

fn Page.listed(self, rule: Rule, section: Section, date: Date?, notes: [Text]) -> Entry {
  day = date.map(known => with_weekday(known)) else "(no date)     "
  Entry { section, date, lines: @with_source("{section.mark} {day}  {rule.title}", notes, rule) }
}

fn Page.left_off(self, rule: Rule, notes: [Text]) -> Entry {
  section = Section.left_off
  Entry { section, date: none, lines: @with_source("{section.mark} {rule.title}", notes, rule) }
}

fn Page.with_source(self, headline: Str, notes: [Text], rule: Rule) -> List<Text> {
  var lines: List<Text> = [headline]
  for note in notes { lines.push("    {note}") }
  lines.push("    Source: {@law.issuer(rule.id).name}, {rule.source} ({rule.id})")
  lines
}

fn Page.reasons(self, questions: Set<Id>) -> List<Text> {
  if questions.is_empty() { return ["Its condition can never be met."] }
  questions.map(id => "You answered: {@law.questions[id].text} {@job.facts.answers[id].in_words()}")
}

// Such as "5 business days before the start date".
fn Page.deadline(self, deadline: Deadline) -> Text {
  event: Text = match deadline.from {
    :start => "the start date"
    :step(id) => @title(id)
    :answer(id) => "the date that answers \"{@law.questions[id].text}\""
  }

  (count, unit) = match deadline.plus {
    :days(days) => (days, "day")
    :business_days(days) => (days, "business day")
  }

  if count == 0 {
    return if deadline.from is :step(_) { "on the same day as {event}" } else { "on {event}" }
  }

  "{count.abs().with_noun(unit)} {if count < 0 { "before" } else { "after" }} {event}"
}

fn Page.caveat(self, due: Due) -> Text? {
  match due {
    :on(_, none) | :awaits(_) => none
    :on(_, some(step)) => "This moves unless you do {@title(step)} on its due date."
    :undated(:step_not_required(step)) =>
      "You don't have to do {@title(step)}, so ask the authority for a date."
    :undated(:outside_calendar(rule)) =>
      "{@law.issuer(rule).name} hasn't listed its holidays for those days."
    :undated(:out_of_range) => "That's outside the years 0 to 9999."
  }
}

fn Page.title(self, rule: Id) -> Text { "\"{@titles[rule]}\"" }

fn question_lines(number: Int, open: OpenQuestion) -> List<Text> {
  waiting = "{open.waiting.with_noun("item")} waiting for it"
  effect = if open.most == 0 {
    "Needs other answers too, to settle the {waiting}."
  } else if open.fewest == open.most {
    "Settles {open.most} of the {waiting}."
  } else {
    "Settles {open.fewest} to {open.most} of the {waiting}, depending on the answer."
  }

  question = open.question
  [
    "{"{number}.".pad_end(3)} {question.text}",
    "    {effect}",
    "    Answer \"{question.id}\" with {question.kind.hint()}.",
  ]
}

fn with_weekday(date: Date) -> Text { zone.format("%a %F", date.start_of_day()) }
