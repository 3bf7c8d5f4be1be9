// The changes after the start date, as the employer reads them.
part of report

// This follows the checklist. `law` is that of the start date.
pub fn render_changes(changes: [Change], law: Law, job: Job, today: Date) -> Text {
  title: List<Text> = ["", "CHANGES AHEAD ({changes.size})"]
  as_text(title + changes.flat_map(change => change_lines(change, law, job, today)))
}

table turn(was: Truth, now: Truth) -> Str {
  _    | :yes     => "BEGINS"
  :yes | :unknown => "MAY END"
  _    | :unknown => "MAY BEGIN"
  _    | :no      => "ENDS"
}

fn change_lines(change: Change, law: Law, job: Job, today: Date) -> List<Text> {
  page = Page { law, job, today, titles: titles_for(change, law) }
  headline =
    "{with_weekday(change.day)}  {turn(change.was, standing(change.status))}  {change.rule.title}"
  var notes = page.explanation(change)
  if change.done is some(day) { notes.push("Done on {with_weekday(day)}.") }

  page.with_source(headline, notes, change.rule)
}

// The titles that the rules which an entry may name have on its day.
fn titles_for(change: Change, law: Law) -> Map<Id, Text> {
  var named = List<Id>()
  if change.status is some(:replaced(id)) { named.push(id) }
  Map.of(named, id => (id, law.version_on(change.day, id).title))
}

fn Page.explanation(self, change: Change) -> List<Text> {
  match change.status {
    none => ["It's no longer in force."]
    some(:ruled_out(questions)) => @reasons(questions)
    some(:replaced(id)) => [@replacement(id)]
    some(:applies) if change.was == :unknown => ["It may have begun sooner."]
    some(:applies) | some(:awaits(_)) => []
  }
}
