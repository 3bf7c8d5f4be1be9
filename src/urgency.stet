// Which open questions can't wait.
import time { Date }
import ./checklist { Item, assemble }
import ./ids { Id }
import ./job { Job }
import ./law { Law }
import ./ranking { OpenQuestion, rank_questions }

const urgent_days = 7

// The entry that makes a question urgent.
pub data Urgency { title: Text, date: Date }

pub data ListedQuestion { open: OpenQuestion, urgency: Urgency? }

// Urgent questions go ahead of the others, soonest first, and ties keep their ranked order. But the
// first question has to be one that could settle the most items (rule 6 in NOTES.md).
pub fn list_questions(law: Law, job: Job, today: Date) -> List<ListedQuestion> {
  items = assemble(law, job)
  var questions = rank_questions(law, job)
    .map(open => ListedQuestion { open, urgency: urgency_of(open.question.id, items, today) })
  questions.sort_by(listed => (listed.urgency is none, listed.urgency?.date.day_number() else 0))
  if questions.find_min_by(listed => -listed.open.most) is some(at) {
    most_useful = questions.remove(at)
    questions.insert(0, most_useful)
  }

  questions
}

// A tie goes to the first item, which is also first on the page.
fn urgency_of(question: Id, items: [Item], today: Date) -> Urgency? {
  var earliest: Urgency? = none
  for item in items {
    :on(date, _) = item.due else continue
    if time.days_between(today, date) > urgent_days { continue }
    if earliest is some(found) and found.date <= date { continue }
    if item.open_questions().has(question) { earliest = Urgency { title: item.rule.title, date } }
  }

  earliest
}
