import ./calendar { Period }
import ./flaws { Flaw }
import ./helpers { asks, books, expired, facts, id, id_set, rule, start }
import ./records { Event }
import ./samples { Sketches, answer_groups, job_of, law_of }

test "an item waits for its condition and its date, unless it's done or left off" {
  payday = rule("tax", asks("drives"), from: :answer(id("payday")))
  rules = [
    payday,
    Rule { ..payday, id: id("done") },
    Rule { ..payday, id: id("off"), when: asks("nights") },
  ]
  law = Law.on(start, books(rules))
  job = Job { facts: facts(), done: Map.of_pairs([(id("done"), start)]) }
  expect assemble(law, job).map(item => item.open_questions())
    == [id_set(["drives", "payday"]), id_set([]), id_set([])]
}

// Every way to answer the job's open questions.
fn completions(job: Job) -> List<Job> {
  var jobs: List<Job> = [job]
  for (name, answers) in answer_groups {
    if job.facts.answers.has(id(name)) { continue }
    jobs = jobs.flat_map(partial => answers.map(answer => partial.with_answer(id(name), answer)))
  }

  jobs
}

test "no later answer overturns the checklist, and all of them settle it" (
  sketches: Sketches,
  picks: [u8?; 6],
) {
  law = law_of(sketches)
  job = job_of(picks)
  items = assemble(law, job)
  expect items.all(item => not item.open_questions().any(open => job.facts.answers.has(open)))

  for complete in completions(job) {
    for at, final in assemble(law, complete) {
      item = items[at]
      expect final.status is not :awaits(_) and final.due is not :awaits(_)
      if item.status is not :awaits(_) {
        expect is_left_off(final.status) == is_left_off(item.status)
      }

      if item.due is not :awaits(_) { expect final.due == item.due }
    }
  }
}

// ## Steps in any order
// The proofs take the order of the steps from a library, so this model finds its own way.

type Place = Int where 0 <= it < 4
type Days = Int where -3 <= it <= 3

// Any of the four rules may count from any, or replace any. `done` is a number of days from the
// start.
data Strand {
  from: Place?,
  days: Days,
  replaces: Place?,
  is_met: Bool,
  is_lapsed: Bool,
  done: Days?,
}

fn step_name(at: Int) -> Text { "r{at}" }

fn day(offset: Int) -> Date { start.plus_days(offset) else panic("that's near the start") }

fn Strand.rule(self, at: Int) -> Rule {
  rule(
    step_name(at),
    asks(if @is_met { "food" } else { "nights" }),
    if @from is some(step) { Event.step(id(step_name(step))) } else { Event.start },
    :days(@days),
    if @replaces is some(step) { [step_name(step)] } else { [] },
    if @is_lapsed { expired } else { Period {} },
  )
}

// A walk that's longer than there are rules has gone round a circle.
fn can_walk(strands: [Strand], at: Int, length: Int) -> Bool {
  if length == 0 { return true }
  for next, other in strands {
    counts_from_it = not strands[at].is_lapsed and strands[at].from == next
    is_replaced_by_it = not other.is_lapsed and other.replaces == at
    if (counts_from_it or is_replaced_by_it) and can_walk(strands, next, length - 1) { return true }
  }

  false
}

fn model_deadline(strands: [Strand], at: Int) -> Int? {
  step = strands[at].from else return strands[at].days
  (try model_day(strands, step)) + strands[at].days
}

fn model_day(strands: [Strand], at: Int) -> Int? {
  if strands[at].done is some(done) { return done }

  var days = List<Int>()
  for next, other in strands {
    if other.replaces == at and other.is_met and not other.is_lapsed {
      days.push(try model_day(strands, next))
    }
  }

  if not days.is_empty() { return days.min() }
  if strands[at].is_met and not strands[at].is_lapsed { model_deadline(strands, at) } else { none }
}

// A date is said to hang on an unfinished step exactly if putting off all such steps would move it.
fn expect_true_warnings(law: Law, job: Job) {
  items = assemble(law, job)
  var put_off = job
  for item in items {
    if item.status is :applies and item.done is none { put_off.done[item.rule.id] = day(100) }
  }

  for at, later in assemble(law, put_off) {
    if items[at].due is :on(date, assuming) {
      expect (assuming is none) == (later.due == :on(date, none))
    }
  }
}

fn expect_model_dates(strands: [Strand]) {
  var rules = List<Rule>(), job = Job { facts: facts() }, has_circle = false
  for at, strand in strands {
    rules.push(strand.rule(at))
    if strand.done is some(done) { job.done[id(step_name(at))] = day(done) }
    if can_walk(strands, at, strands.size) { has_circle = true }
  }

  if has_circle {
    expect Law.on(start, books(rules)) fails Flaw.circular(_)
    return
  }

  law = Law.on(start, books(rules))
  items = assemble(law, job)
  for item in items {
    at = rules.find(item.rule) else panic("each item is one of the rules")
    due: Date? = if item.due is :on(date, _) { date } else { none }
    expect due == model_deadline(strands, at).map(offset => day(offset))
  }

  expect_true_warnings(law, job)

  // Duties can't all vanish by replacing each other.
  expect items.any(item => item.status is :applies)
    == strands.any(strand => strand.is_met and not strand.is_lapsed)
}

test "any tangle of steps is refused as a circle, or dated as a plain model dates it" (
  strands: [Strand; 4],
) {
  expect_model_dates(strands)
}

// Generated tangles are mostly circles, so this tries all the ways to link three rules.
test "so is every way to link three steps" {
  places: List<Place?> = [none, 0, 1, 2]
  for links in 0..4096 {
    expect_model_dates(List.filled_by(3, at => {
      choice = links >> (4 * at)
      Strand {
        from: places[choice & 3],
        days: at + 1,
        replaces: places[(choice >> 2) & 3],
        is_met: true,
        is_lapsed: false,
        done: none,
      }
    }))
  }
}

// Generated tangles seldom tie. Here r4 counts from r0, which r1 and r2 replace, and r3 replaces
// any of those three. Each replacement is due on one of two days, and may be done on either.
test "so is every race between replacements" {
  plain = Strand { from: none, days: 0, replaces: none, is_met: true, is_lapsed: false, done: none }
  targets: List<Place> = [0, 0, each(0, 1, 2)]
  finishes: List<Days?> = [none, 0, 1]
  for timings in 0..216 {
    replacements = List.filled_by(3, at => {
      timing = timings / 6.pow(at) % 6
      Strand { ..plain, replaces: targets[at], days: timing % 2, done: finishes[timing / 2] }
    })

    expect_model_dates([plain] + replacements + [Strand { ..plain, from: 0 }])
  }
}
