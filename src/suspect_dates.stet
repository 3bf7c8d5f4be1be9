// Dates that look mistyped. The records don't say which dates are births, so one that's in the
// future gets a warning, and can't be refused.
import time { Date }
import ./conditions { asks_age }
import ./ids { Id }
import ./job { Job }
import ./law { Law }
import ./questions { Answer, Question }

// The answer is after the start date, and some record, in force or not, asks how long ago it was.
spec fn is_suspect(question: Id, law: Law, job: Job) -> Bool {
  job.facts.answers.get(question) is some(:date(date))
    and time.epoch_day(date) > time.epoch_day(job.facts.start)
    and any book in law.books {
      (any rule in book.rules { asks_age(rule.when, question) })
        or any definition in book.definitions { asks_age(definition.means, question) }
    }
}

pub fn date_warnings(law: Law, job: Job) -> List<Text> {
  // There's one warning for each answer that's suspect, and none for any other.
  spec suspects = law.questions.values().filter(question => is_suspect(question.id, law, job))
  claim result.size == suspects.size and every at, question in suspects {
    job.facts.answers.get(question.id) is some(:date(date))
      and result[at].bytes
        == "Check this: {question.text} ".bytes
          + time.date_text(date)
          + " is after the start date.".bytes
  }

  questions = law.questions.values().filter(question => needs_checking(question.id, law, job))
  questions.map(question => warning(question, job.facts.answers[question.id]))
}

fn needs_checking(question: Id, law: Law, job: Job) -> Bool {
  claim result == is_suspect(question, law, job)

  job.facts.answers.get(question) is some(:date(date))
    and date > job.facts.start
    and law.books.any(
      book => book.rules.any(rule => rule.when.counts_years_since(question))
        or book.definitions.any(definition => definition.means.counts_years_since(question))
    )
}

fn warning(question: Question, answer: Answer) -> Text {
  "Check this: {question.text} {answer.in_words()} is after the start date."
}
