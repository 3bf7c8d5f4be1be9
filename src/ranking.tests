import ./helpers { adult, asks, books, id, job_with, payday, rule, start }
import ./records { Rule }
import ./samples { Sketches, answer_groups, job_of, law_of }

fn ranking_of(rules: [Rule]) -> Text {
  rank_questions(Law.on(start, books(rules)), job_with())
    .map(open => "{open.question.id.name} {open.fewest}-{open.most} of {open.waiting}")
    .join(", ")
}

fn hours(criterion: Criterion) -> Condition { :answer(id("hours"), criterion) }

test "settling one item beats being mentioned by two" {
  both = Condition.all([asks("drives"), hours(:at_least(20))])
  expect ranking_of([
    rule("a", both, from: payday),
    rule("b", asks("drives"), from: payday),
    rule("c", adult),
  ]) == "drives 0-2 of 2, born 1-1 of 1, hours 0-1 of 1, payday 0-0 of 2"
}

test "items that different answers would settle aren't added together" {
  expect ranking_of([
    rule("a", :all([asks("drives"), hours(:at_least(20))])),
    rule("b", :all([asks("drives"), hours(:at_most(19.99))])),
  ]) == "drives 0-2 of 2, hours 1-1 of 2"
}

test "the narrowest gap between two limits is tried" {
  expect ranking_of([
    rule("a", :all([asks("drives"), hours(:at_least(20))])),
    rule("b", :all([asks("drives"), hours(:at_most(19.98))])),
  ]) == "hours 1-2 of 2, drives 0-2 of 2"
}

test "questions that tie in every count are asked in the order that they were published" {
  expect ranking_of([rule("a", hours(:at_least(20))), rule("b", asks("drives"))])
    == "drives 1-1 of 1, hours 1-1 of 1"
}

test "an answer that would be refused isn't tried" {
  expect ranking_of([rule("a", :all([asks("drives"), hours(:at_most(168))]))])
    == "drives 0-1 of 1, hours 0-0 of 1"
}

test "a question that can change nothing isn't asked" {
  expect ranking_of([rule("a", :any([asks("food"), asks("drives")]))]) == ""
  expect ranking_of([]) == ""
}

fn settled_count(law: Law, job: Job) -> Int {
  assemble(law, job).count(item => item.open_questions().is_empty())
}

test "the counts are what answering really does" (sketches: Sketches, picks: [u8?; 6]) {
  law = law_of(sketches)
  job = job_of(picks)
  ranked = rank_questions(law, job)
  for (name, answers) in answer_groups {
    if job.facts.answers.has(id(name)) { continue }
    gains = answers.map(
      answer => settled_count(law, job.with_answer(id(name), answer)) - settled_count(law, job)
    )
    if ranked.first_where(each => each.question.id == id(name)) is some(open) {
      expect gains.min() == open.fewest and gains.max() == open.most
    } else {
      expect gains.all(gain => gain == 0)
    }
  }
}
