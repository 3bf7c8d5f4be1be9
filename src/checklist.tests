import ./helpers { asks, books, facts, id, id_set, rule, start }
import ./samples { Sketches, answer_groups, job_of, law_of }

test "an item waits for its condition and its date, unless it's done or left off" {
  payday = rule("tax", asks("drives"), from: :answer(id("payday")))
  rules = [
    payday,
    Rule { ..payday, id: id("done") },
    Rule { ..payday, id: id("off"), when: asks("nights") },
  ]
  law = Law.on(start, books(rules))
  job = Job { facts: facts(), done: Map.of_pairs([(id("done"), start)]) }
  expect assemble(law, job).map(item => item.open_questions())
    == [id_set(["drives", "payday"]), id_set([]), id_set([])]
}

// Every way to answer the job's open questions.
fn completions(job: Job) -> List<Job> {
  var jobs: List<Job> = [job]
  for (name, answers) in answer_groups {
    if job.facts.answers.has(id(name)) { continue }
    jobs = jobs.flat_map(partial => answers.map(answer => partial.with_answer(id(name), answer)))
  }

  jobs
}

test "no later answer overturns the checklist, and all of them settle it" (
  sketches: Sketches,
  picks: [u8?; 6],
) {
  law = law_of(sketches)
  job = job_of(picks)
  items = assemble(law, job)
  expect items.all(item => not item.open_questions().any(open => job.facts.answers.has(open)))

  for complete in completions(job) {
    for at, final in assemble(law, complete) {
      item = items[at]
      expect final.status is not :awaits(_) and final.due is not :awaits(_)
      if item.status is not :awaits(_) {
        expect is_left_off(final.status) == is_left_off(item.status)
      }

      if item.due is not :awaits(_) { expect final.due == item.due }
    }
  }
}
