// Which open questions can't wait.
import time { Date }
import ./checklist { Item, assemble }
import ./ids { Id }
import ./job { Job }
import ./law { Law }
import ./ranking { OpenQuestion, rank_questions }

const urgent_days = 7

// The entry that makes a question urgent.
pub data Urgency { title: Text, date: Date }

pub data ListedQuestion { open: OpenQuestion, urgency: Urgency? }

// ## What urgent means

// The item needs this answer, and is dated no later than this day.
spec fn needs_by(item: Item, question: Id, last_day: Int) -> Bool {
  item.needs(question) and item.due is :on(date, _) and time.epoch_day(date) <= last_day
}

// Of the items that need this answer, it's the earliest, or in a tie the first.
spec fn is_earliest_need(entry: Urgency, question: Id, items: [Item]) -> Bool {
  day = time.epoch_day(entry.date)
  (every item in items { not needs_by(item, question, day - 1) }) and any at, item in items {
    item.rule.title == entry.title
      and needs_by(item, question, day)
      and every other in items[..at] { not needs_by(other, question, day) }
  }
}

spec fn is_urgency_of(urgency: Urgency?, question: Id, items: [Item], today: Date) -> Bool {
  is_urgent = any item in items { needs_by(item, question, time.epoch_day(today) + 7) }
  match urgency {
    none => not is_urgent
    some(entry) => is_urgent and is_earliest_need(entry, question, items)
  }
}

spec fn is_more_urgent(one: ListedQuestion, other: ListedQuestion) -> Bool {
  one.urgency is some(sooner)
    and if other.urgency is some(later) { time.epoch_day(sooner.date) < time.epoch_day(later.date) }
}

spec fn goes_ahead(one: ListedQuestion, other: ListedQuestion, ranked: [OpenQuestion]) -> Bool {
  is_more_urgent(one, other)
    or not is_more_urgent(other, one) and appears_before(ranked, one.open, other.open)
}

// ## Working it out

// Urgent questions go ahead of the others, soonest first, and ties keep their ranked order. But the
// first question has to be one that could settle the most items (rule 6 in NOTES.md).
pub fn list_questions(law: Law, job: Job, today: Date) -> List<ListedQuestion> {
  spec ranking = rank_questions(law, job)
  claim is_permutation(result.map(listed => listed.open), ranking)
  claim every listed in result {
    is_urgency_of(listed.urgency, listed.open.question.id, assemble(law, job), today)
  }

  claim every open in ranking { open.most <= result[0].open.most }
  claim every below in 0..result.size {
    every above in 0..below {
      goes_ahead(result[above], result[below], ranking)
        or above == 0 and result[0].open.most > result[below].open.most
    }
  }

  // Nothing that may be due within the week waits for an answer that I'm not told is urgent.
  claim every item in assemble(law, job) {
    every id, question in law.questions {
      if needs_by(item, id, time.epoch_day(today) + 7) {
        any listed in result {
          listed.open.question == question and listed.urgency is not none
        }
      }
    }
  }

  items = assemble(law, job)
  ranked = rank_questions(law, job)
  marked =
    ranked.map(open => ListedQuestion { open, urgency: urgency_of(open.question.id, items, today) })
  prove identical(marked.map(listed => listed.open), ranking)
  prove every listed in marked {
    is_urgency_of(listed.urgency, listed.open.question.id, items, today)
  }

  spec unsorted = marked
  questions = most_useful_first(soonest_first(marked))
  proof permutation_map(questions, unsorted, listed => listed.open)
  questions
}

fn soonest_first(take questions: List<ListedQuestion>) -> List<ListedQuestion> {
  claim is_permutation(result, old questions)
  claim every below in 0..result.size {
    every above in 0..below {
      goes_ahead(result[above], result[below], (old questions).map(listed => listed.open))
    }
  }

  questions.sort_by(listed => (listed.urgency is none, listed.urgency?.date.day_number() else 0))
  questions
}

fn most_useful_first(take questions: List<ListedQuestion>) -> List<ListedQuestion> {
  spec given = old questions
  claim is_permutation(result, given)
  claim every listed in given { listed.open.most <= result[0].open.most }
  claim every below in 0..result.size {
    every above in 0..below {
      appears_before(given, result[above], result[below])
        or above == 0 and result[0].open.most > result[below].open.most
    }
  }

  at = questions.find_min_by(listed => -listed.open.most) else return questions
  most_useful = questions.remove(at)
  questions.insert(0, most_useful)
  questions
}

// A tie goes to the first item, which is also first on the page.
fn urgency_of(question: Id, items: [Item], today: Date) -> Urgency? {
  claim is_urgency_of(result, question, items, today)

  var earliest: Urgency? = none
  for at, item in items {
    invariant is_urgency_of(earliest, question, items[..at], today)

    :on(date, _) = item.due else continue
    if time.days_between(today, date) > urgent_days { continue }
    if earliest is some(found) and found.date <= date { continue }
    if item.open_questions().has(question) { earliest = Urgency { title: item.rule.title, date } }
  }

  earliest
}
