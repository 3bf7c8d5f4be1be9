// The employer's description of the job.
import json { Json }
import time { Date }
import ./conditions { Facts }
import ./ids { Id }
import ./law { Law }
import ./questions { Answer, Question, is_of_kind, spells }

pub type Address = Text where not it.is_blank(), "can't be blank"

// The file as it's written. Its answers can't be read until the questions have been fetched.
pub data JobFile {
  address: Address,
  start_date: Date,
  answers: Map<Id, json.Tree> = Map(),
  done: Map<Id, Date> = Map(),
}

pub JobFile is Json

// `done` has the day on which each finished step was done.
pub data Job { facts: Facts, done: Map<Id, Date> = Map() }

// `later` is this job with that answer, and no other change.
pub spec fn Job.becomes(self, later: Job, question: Id, answer: Answer) -> Bool {
  later.facts.start == @facts.start and later.done == @done and every id: Id {
    later.facts.answers.get(id)
      == if id == question { some(answer) } else { @facts.answers.get(id) }
  }
}

pub fn Job.with_answer(self, question: Id, answer: Answer) -> Job {
  claim @becomes(result, question, answer)

  var answered = self
  answered.facts.answers[question] = answer
  answered
}

pub type Mistake =
  | no_such_question(Id)
  | wrong_answer(Question)
  | no_such_step(Id)
  | done_in_future(Id)

pub fn Mistake.message(self) -> Text {
  match self {
    :no_such_question(id) => "there's no question {id} for this address"
    :wrong_answer(question) => "the answer to {question.id} must be {question.kind.hint()}"
    :no_such_step(id) => "there's no step {id} for this address"
    :done_in_future(id) => "{id} is marked as done on a day that hasn't come yet"
  }
}

pub fn JobFile.checked(self, law: Law, today: Date) -> Job {
  claim if succeeds { result.facts.start == @start_date and result.done == @done }

  // The facts are the employer's own answers: none is dropped, and none is made up for a null.
  claim if succeeds {
    every id: Id {
      result.facts.answers.has(id) == (@answers.get(id) is some(value) and value is not :null)
    }
  }

  claim if succeeds {
    every id, answer in result.facts.answers {
      @answers.get(id) is some(value)
        and spells(value, answer)
        and law.questions.get(id) is some(question)
        and is_of_kind(answer, question.kind)
    }
  }

  claim if succeeds {
    every _, day in result.done { time.epoch_day(day) <= time.epoch_day(today) }
  }

  var answers = Map<Id, Answer>()
  for id, value in @answers {
    question = law.questions.get(id) else fail Mistake.no_such_question(id)
    if value is :null { continue }
    answers[id] = question.kind.read_answer(value) else fail Mistake.wrong_answer(question)
  }

  for id, day in @done {
    if not law.steps.any(step => step.id == id) { fail Mistake.no_such_step(id) }
    if day > today { fail Mistake.done_in_future(id) }
  }

  Job { facts: Facts { start: @start_date, answers }, done: @done }
}
