// When a step was finished, by itself or by a rule that replaces it.
import time { Date }
import ./conditions { Verdict }
import ./ids { Id }
import ./schedule { is_before, is_no_later, sooner }

pub type Finish {
  pub readonly sure: Date?,      // The first day of all that surely counts.
  pub readonly possible: Date?,  // The first day of all that may count.
  // For each open question, the first day of anything that may count, depending on its answer.
  doubts: Map<Id, Date>,
}
  claim is_no_later(@possible, @sure) and every _, day in @doubts { is_no_later(@possible, day) }

pub spec fn Finish.doubts_before(self, limit: Date, question: Id) -> Bool {
  is_before(@doubts.get(question), limit)
}

pub fn Finish.new(done: Date?) -> Finish { Finish { sure: done, possible: done, doubts: Map() } }

// Counts a replacement's finish, as far as the verdict on its condition allows.
pub fn Finish.include(edit self, other: Finish, verdict: Verdict) {
  claim @sure == if verdict.truth == :yes { sooner(old @sure, other.sure) } else { old @sure }
  claim @possible
    == if verdict.truth != :no { sooner(old @possible, other.possible) } else { old @possible }
  claim every limit: Date {
    every question: Id {
      @doubts_before(limit, question)
        == ((old self).doubts_before(limit, question)
          or verdict.truth != :no and other.doubts_before(limit, question)
          or verdict.truth == :unknown
            and verdict.questions.has(question)
            and is_before(other.possible, limit))
    }
  }

  if verdict.truth == :no { return }
  possible = other.possible else return
  @possible = first_of(@possible, possible)
  if verdict.truth == :unknown {
    add_doubts(edit @doubts, Map.of(verdict.questions.keys(), question => (question, possible)))
  } else if other.sure is some(sure) {
    @sure = first_of(@sure, sure)
  }

  add_doubts(edit @doubts, other.doubts)
}

fn add_doubts(edit doubts: Map<Id, Date>, more: Map<Id, Date>) {
  claim every question: Id {
    doubts.get(question) == sooner((old doubts).get(question), more.get(question))
  }

  for question, day in more { doubts[question] = first_of(doubts.get(question), day) }
}

// The questions that decide whether something that was done before this day counts.
pub fn Finish.questions_before(self, limit: Date) -> Set<Id> {
  claim every question: Id { result.has(question) == @doubts_before(limit, question) }

  var questions = Set<Id>()
  for question, day in @doubts {
    if day < limit { questions.add(question) }
  }

  questions
}

// The questions that decide whether anything that was done counts.
pub fn Finish.questions(self) -> Set<Id> { Set.of(@doubts.keys()) }

fn first_of(best: Date?, day: Date) -> Date {
  claim result == sooner(best, day)

  if best is some(known) and known < day { known } else { day }
}
