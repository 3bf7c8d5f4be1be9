// Which open questions are most worth answering. Each is judged by trying its possible answers.
import ./checklist { assemble }
import ./conditions { Condition }
import ./ids { Id }
import ./job { Job }
import ./law { Law }
import ./questions { Criterion, Question }

// Of the items that are `waiting` for this question, answering it alone settles from `fewest` to
// `most`, depending on the answer.
pub data OpenQuestion { question: Question, waiting: Size, fewest: Size, most: Size }

// The best question comes first. Ties keep the order in which the questions were published.
pub fn rank_questions(law: Law, job: Job) -> List<OpenQuestion> {
  claim every at in 1..result.size { result[at - 1].most >= result[at].most }

  criteria = criteria_by_question(law)
  waiting = waiting_items(law, job)
  var ranked = List<OpenQuestion>()
  for id, question in law.questions {
    positions = waiting.get(id) else continue
    counts = question.kind.sample_answers(criteria[id], job.facts.start).map(answer => {
      items = assemble(law, job.with_answer(id, answer))
      positions.count(at => items[at].open_questions().is_empty())
    })

    (some(fewest), some(most)) =
      (counts.min(), counts.max()) else panic("every question has a possible answer")
    ranked.push(OpenQuestion { question, waiting: positions.size, fewest, most })
  }

  ranked.sort_by(open => (-open.most, -open.fewest, -open.waiting))
  ranked
}

// For each open question, where the items that wait for it are in the checklist.
fn waiting_items(law: Law, job: Job) -> Map<Id, List<Size>> {
  var waiting = Map<Id, List<Size>>()
  for at, item in assemble(law, job) {
    for id in item.open_questions() { waiting.get_or_insert(id, []).push(at) }
  }

  waiting
}

fn criteria_by_question(law: Law) -> Map<Id, List<Criterion>> {
  var criteria = Map.of(law.questions.keys(), id => (id, List<Criterion>()))
  for definition in law.definitions { add_criteria(edit criteria, definition.means) }
  for rule in law.rules { add_criteria(edit criteria, rule.when) }
  criteria
}

fn add_criteria(edit criteria: Map<Id, List<Criterion>>, condition: Condition) {
  match condition {
    :all(parts) | :any(parts) => for part in parts { add_criteria(edit criteria, part) }
    :negation(inner) => add_criteria(edit criteria, inner)
    :term(_) => {}
    :answer(id, criterion) => criteria[id].push(criterion)
  }
}
