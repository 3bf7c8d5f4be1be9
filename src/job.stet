// The employer's description of the job.
import json { Json }
import time { Date }
import ./conditions { Facts }
import ./ids { Id }
import ./law { Law }
import ./questions { Answer, Question, is_of_kind, spells }

pub type Address = Text where not it.is_blank(), "can't be blank"

// The file as it's written. Its answers can't be read until the questions have been fetched.
pub data JobFile {
  address: Address,
  start_date: Date,
  answers: Map<Id, json.Tree> = Map(),
  done: Map<Id, Date> = Map(),
}

pub JobFile is Json

// An entry of `answers` or `done` that can't be read.
pub data BadEntry { section: Text, name: Text, problem: Text }

pub BadEntry is Shown {
  fn text(self) -> Text { "{json.quote(@name)} in \"{@section}\" {@problem}" }
}

// The library's errors don't always have an entry's whole name, so if it refuses the file, the
// entries are searched for the mistake.
pub fn JobFile.parse(source: [u8]) -> JobFile {
  json.decode_strict<JobFile>(source) catch e {
    lenient = json.Options { allow_duplicates: true, keep_deeper_raw: true }
    doc = json.parse_with(source, lenient) catch _ { fail e }
    for section in doc.root().as_object() else json.no_members {
      if section.name == "answers" { check_entries(section, answer_problem) }
      if section.name == "done" { check_entries(section, day_problem) }
    }

    fail e
  }
}

fn check_entries(section: json.Member, problem_with: fn(json.Node) -> Text?) {
  var seen = Set<Text>()
  for entry in section.value.as_object() else json.no_members {
    problem: Text? = if Id.read(entry.name) is none {
      "must be an id such as national/payroll"
    } else if seen.has(entry.name) {
      "appears twice"
    } else {
      problem_with(entry.value)
    }

    if problem is some(found) {
      fail BadEntry { section: section.name, name: entry.name, problem: found }
    }

    seen.add(entry.name)
  }
}

// Whether an answer fits its question is left to `checked`.
fn answer_problem(value: json.Node) -> Text? {
  if value.value() is :list(_) | :object(_) { return "can't be a list or an object" }
  if json.has_lone_surrogate(value.json()) { "has half of a surrogate pair" } else { none }
}

fn day_problem(value: json.Node) -> Text? {
  if value.as_text() is some(text) and Date.parse(text) is not none { return none }
  `must be a date, as "YYYY-MM-DD"`
}

// `done` has the day on which each finished step was done.
pub data Job { facts: Facts, done: Map<Id, Date> = Map() }

// `later` is this job with that answer, and no other change.
pub spec fn Job.becomes(self, later: Job, question: Id, answer: Answer) -> Bool {
  later.facts.start == @facts.start and later.done == @done and every id: Id {
    later.facts.answers.get(id)
      == if id == question { some(answer) } else { @facts.answers.get(id) }
  }
}

pub fn Job.with_answer(self, question: Id, answer: Answer) -> Job {
  claim @becomes(result, question, answer)

  var answered = self
  answered.facts.answers[question] = answer
  answered
}

// Ages are counted up to the start date, so this is the job as it's judged on a later day.
pub fn Job.starting(self, day: Date) -> Job {
  Job { ..self, facts: Facts { ..@facts, start: day } }
}

pub type Mistake =
  | no_such_question(Id)
  | wrong_answer(Question)
  | no_such_step(Id)
  | done_in_future(Id)

pub fn Mistake.message(self) -> Text {
  match self {
    :no_such_question(id) => "there's no question {id} for this address"
    :wrong_answer(question) => "the answer to {question.id} must be {question.kind.hint()}"
    :no_such_step(id) => "there's no step {id} for this address"
    :done_in_future(id) => "{id} is marked as done on a day that hasn't come yet"
  }
}

pub fn JobFile.checked(self, law: Law, today: Date) -> Job {
  claim if succeeds { result.facts.start == @start_date and result.done == @done }

  // The facts are the employer's own answers: none is dropped, and none is made up for a null.
  claim if succeeds {
    every id: Id {
      result.facts.answers.has(id) == (@answers.get(id) is some(value) and value is not :null)
    }
  }

  claim if succeeds {
    every id, answer in result.facts.answers {
      @answers.get(id) is some(value)
        and spells(value, answer)
        and law.questions.get(id) is some(question)
        and is_of_kind(answer, question.kind)
    }
  }

  claim if succeeds {
    every _, day in result.done { time.epoch_day(day) <= time.epoch_day(today) }
  }

  var answers = Map<Id, Answer>()
  for id, value in @answers {
    question = law.questions.get(id) else fail Mistake.no_such_question(id)
    if value is :null { continue }
    answers[id] = question.kind.read_answer(value) else fail Mistake.wrong_answer(question)
  }

  for id, day in @done {
    if not law.steps.any(step => step.id == id) { fail Mistake.no_such_step(id) }
    if day > today { fail Mistake.done_in_future(id) }
  }

  Job { facts: Facts { start: @start_date, answers }, done: @done }
}
