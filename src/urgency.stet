// Which open questions can't wait.
import time { Date }
import ./checklist { Item, assemble }
import ./ids { Id }
import ./job { Job }
import ./law { Law }
import ./ranking { OpenQuestion, rank_questions }

const urgent_days = 7

// The entry that makes a question urgent.
pub data Urgency { title: Text, date: Date }

pub data ListedQuestion { open: OpenQuestion, urgency: Urgency? }

pub fn list_questions(law: Law, job: Job, today: Date) -> List<ListedQuestion> {
  items = assemble(law, job)
  rank_questions(law, job)
    .map(open => ListedQuestion { open, urgency: urgency_of(open.question.id, items, today) })
}

// A tie goes to the first item, which is also first on the page.
fn urgency_of(question: Id, items: [Item], today: Date) -> Urgency? {
  var earliest: Urgency? = none
  for item in items {
    :on(date, _) = item.due else continue
    if time.days_between(today, date) > urgent_days { continue }
    if earliest is some(found) and found.date <= date { continue }
    if item.open_questions().has(question) { earliest = Urgency { title: item.rule.title, date } }
  }

  earliest
}
