import ./calendar { Period }
import ./conditions { Condition, Truth }
import ./deadlines { LaterDue }
import ./flaws { Flaw }
import ./helpers {
  adult, asks, books, day, expired, id, id_set, job_with, long_hours, payday, rule, start,
}
import ./records { Event }
import ./samples { Sketches, answer_groups, job_of, law_of }

test "an item waits for its condition and its date, unless it's done or left off" {
  unsure = rule("tax", asks("drives"), from: payday)
  rules = [
    unsure,
    Rule { ..unsure, id: id("done") },
    Rule { ..unsure, id: id("off"), when: asks("nights") },
  ]
  law = Law.on(start, books(rules))
  job = job_with(done: [("done", start)])
  expect assemble(law, job).map(item => item.open_questions())
    == [id_set(["drives", "payday"]), id_set([]), id_set([])]
}

// Every way to answer the job's open questions.
fn completions(job: Job) -> List<Job> {
  var jobs: List<Job> = [job]
  for (name, answers) in answer_groups {
    if job.facts.answers.has(id(name)) { continue }
    jobs = jobs.flat_map(partial => answers.map(answer => partial.with_answer(id(name), answer)))
  }

  jobs
}

test "no later answer overturns the checklist, and all of them settle it" (
  sketches: Sketches,
  picks: [u8?; 6],
) {
  law = law_of(sketches)
  job = job_of(picks)
  items = assemble(law, job)
  expect items.all(item => not item.open_questions().any(open => job.facts.answers.has(open)))

  for complete in completions(job) {
    for at, final in assemble(law, complete) {
      item = items[at]
      expect final.status is not :awaits(_) and final.due is not :awaits(_)
      if item.status is not :awaits(_) {
        expect is_left_off(final.status) == is_left_off(item.status)
      }

      if item.due is not :awaits(_) { expect final.due == item.due }
    }
  }
}

// ## Steps in any order
// The proofs take the order of the steps from a library, so this model finds its own way.

type Place = Int where 0 <= it < 4
type Days = Int where -3 <= it <= 3

// Any of the four rules may count from any, or replace any. `truth` is that of its condition, and
// `done` is a number of days from the start.
data Strand {
  from: Place? = none,
  days: Days = 0,
  replaces: Place? = none,
  also_replaces: Place? = none,
  truth: Truth = :yes,
  is_lapsed: Bool = false,
  done: Days? = none,
}

// Each place has its own open question.
const unknowns: List<(Text, Condition)> = [
  ("drives", asks("drives")),
  ("hours", long_hours),
  ("trade", :answer(id("trade"), :one_of(["cafe"]))),
  ("born", adult),
]

fn question_at(at: Int) -> Id { id(unknowns[at].0) }

fn step_name(at: Int) -> Text { "r{at}" }

fn Strand.rule(self, at: Int) -> Rule {
  replaced = [@replaces, @also_replaces].filter_map(step => step_name(try step))
  rule(
    step_name(at),
    match @truth {
      :yes => asks("food")
      :no => asks("nights")
      :unknown => unknowns[at].1
    },
    if @from is some(step) { Event.step(id(step_name(step))) } else { Event.start },
    :days(@days),
    replaced.map(name => name[..]),
    if @is_lapsed { expired } else { Period {} },
  )
}

fn Strand.names(self, at: Int) -> Bool {
  not @is_lapsed and (@replaces == at or @also_replaces == at)
}

// A walk that's longer than there are rules has gone round a circle.
fn can_walk(strands: [Strand], at: Int, length: Int) -> Bool {
  if length == 0 { return true }
  for next, other in strands {
    counts_from_it = not strands[at].is_lapsed and strands[at].from == next
    if (counts_from_it or other.names(at)) and can_walk(strands, next, length - 1) { return true }
  }

  false
}

// A day that may be missing, and the questions that it awaits.
data Reckoning { day: Int? = none, awaits: List<Id> = [] }

fn model_deadline(strands: [Strand], at: Int) -> Reckoning {
  step = strands[at].from else return Reckoning { day: strands[at].days }
  event = model_day(strands, step)
  Reckoning { ..event, day: event.day.map(offset => offset + strands[at].days) }
}

// All that's been done in the step's place, by each chain of replacements that isn't ruled out,
// with the questions that decide whether it counts.
fn model_finishes(strands: [Strand], at: Int) -> List<(Int, List<Id>)> {
  var finishes = List<(Int, List<Id>)>()
  if strands[at].done is some(done) { finishes.push((done, [])) }
  for next, other in strands {
    if not other.names(at) or other.truth == :no { continue }
    own: List<Id> = if other.truth == :unknown { [question_at(next)] } else { [] }
    for (done, questions) in model_finishes(strands, next) {
      finishes.push((done, own + questions))
    }
  }

  finishes
}

fn model_day(strands: [Strand], at: Int) -> Reckoning {
  finishes = model_finishes(strands, at)
  first = finishes.filter(each => each.1.is_empty()).map(each => each.0).min()
    else return model_unfinished_day(strands, at)
  awaits = finishes.filter(each => each.0 < first).flat_map(each => each.1)
  if awaits.is_empty() { Reckoning { day: first } } else { Reckoning { awaits } }
}

fn model_unfinished_day(strands: [Strand], at: Int) -> Reckoning {
  var days = List<Reckoning>(), is_replaced = false
  for next, other in strands {
    if not other.names(at) { continue }
    if other.truth == :unknown { days.push(Reckoning { awaits: [question_at(next)] }) }
    if other.truth == :yes {
      days.push(model_day(strands, next))
      is_replaced = true
    }
  }

  if not is_replaced {
    days.push(match strands[at].truth {
      :yes if not strands[at].is_lapsed => model_deadline(strands, at)
      :unknown if not strands[at].is_lapsed => Reckoning { awaits: [question_at(at)] }
      else => Reckoning {}
    })
  }

  if days.any(each => each.day is none) {
    return Reckoning { awaits: days.flat_map(each => each.awaits) }
  }

  Reckoning { day: days.filter_map(each => each.day).min() }
}

// The deadline if the duty begins on day 0, and not with the job. It's never before that day.
fn model_later_deadline(strands: [Strand], at: Int) -> Reckoning {
  days = strands[at].days
  step = strands[at].from else return Reckoning { day: max(days, 0) }
  finishes = model_finishes(strands, step).map(each => (max(each.0, 0), each.1))
  first = finishes.filter(each => each.1.is_empty()).map(each => each.0).min()
    else return Reckoning { awaits: finishes.flat_map(each => each.1) }
  if finishes.all(each => each.0 >= first) { return Reckoning { day: max(first + days, 0) } }
  Reckoning { awaits: model_day(strands, step).awaits }
}

fn expect_due(due: Due, expected: Reckoning) {
  found: Date? = if due is :on(date, _) { date } else { none }
  awaits = if due is :awaits(questions) { questions } else { Set<Id>() }
  expect found == expected.day.map(offset => day(offset))
  expect awaits == Set.of(expected.awaits)
}

fn expect_later_due(due: LaterDue, expected: Reckoning) {
  awaits = if due is :awaits(questions) | :after_unfinished(_, questions) {
    questions
  } else {
    Set<Id>()
  }

  expect due.date() == expected.day.map(offset => day(offset))
  expect awaits == Set.of(expected.awaits)
}

// A date is said to hang on an unfinished step exactly if putting off all such steps would move it.
fn expect_true_warnings(law: Law, job: Job) {
  items = assemble(law, job)
  var put_off = job
  for item in items {
    if item.status is :applies and item.done is none { put_off.done[item.rule.id] = day(100) }
  }

  for at, later in assemble(law, put_off) {
    if items[at].due is :on(date, assuming) {
      expect (assuming is none) == (later.due == :on(date, none))
    }
  }
}

fn expect_model_dates(strands: [Strand]) {
  var rules = List<Rule>(), job = job_with(), has_circle = false
  for at, strand in strands {
    rules.push(strand.rule(at))
    if strand.done is some(done) { job.done[id(step_name(at))] = day(done) }
    if can_walk(strands, at, strands.size) { has_circle = true }
  }

  if has_circle {
    expect Law.on(start, books(rules)) fails Flaw.circular(_)
    return
  }

  law = Law.on(start, books(rules))
  items = assemble(law, job)
  timeline = Timeline(law, job, Knowledge(job.facts, law.definitions))
  for item in items {
    at = rules.find(item.rule) else panic("each item is one of the rules")
    expect_due(item.due, model_deadline(strands, at))
    expect_later_due(timeline.later_due(item.rule), model_later_deadline(strands, at))
  }

  expect_true_warnings(law, job)

  // Duties can't all vanish by replacing each other.
  in_force = strands.filter(strand => not strand.is_lapsed)
  expect items.any(item => not is_left_off(item.status))
    == in_force.any(strand => strand.truth != :no)
}

test "any tangle of steps is refused as a circle, or dated as a plain model dates it" (
  strands: [Strand; 4],
) {
  expect_model_dates(strands.map(strand => Strand { ..strand, also_replaces: none }))
}

// Generated tangles are mostly circles, so this tries all the ways to link three rules.
test "so is every way to link three steps" {
  places: List<Place?> = [none, 0, 1, 2]
  for links in 0..4096 {
    expect_model_dates(List.filled_by(3, at => {
      choice = links >> (4 * at)
      Strand { from: places[choice & 3], days: at + 1, replaces: places[(choice >> 2) & 3] }
    }))
  }
}

// Generated tangles seldom tie. Here r4 counts from r0, which r1 and r2 replace, and r3 replaces
// any of those three. Each replacement is due on one of two days, and may be done on either.
test "so is every race between replacements" {
  plain = Strand {}
  targets: List<Place> = [0, 0, each(0, 1, 2)]
  finishes: List<Days?> = [none, 0, 1]
  for timings in 0..216 {
    replacements = List.filled_by(3, at => {
      timing = timings / 6.pow(at) % 6
      Strand { ..plain, replaces: targets[at], days: timing % 2, done: finishes[timing / 2] }
    })

    expect_model_dates([plain] + replacements + [Strand { ..plain, from: 0 }])
  }
}

// Here r4 counts from r0, and each of r1 to r3 replaces one or two of those before it. So there are
// no circles, and a rule may stand in for r0 by two different chains.
test "so is any race to finish a step, whatever is known of the replacements" (
  strands: [Strand; 4],
) {
  var race = strands.map(strand => Strand { ..strand, from: none })
  for at, strand in strands {
    race[at].replaces = if at > 0 { (strand.replaces else 0) % at } else { none }
    race[at].also_replaces = if at > 0 and strand.also_replaces is some(step) {
      step % at
    } else {
      none
    }
  }

  expect_model_dates(race + [Strand { from: 0 }])
}

// Generated races seldom have several open questions. Here r1 and r2 replace r0, and r3 replaces
// one or two of those three. Each may be done, and each replacement's condition may be open.
test "so is every order of finishing, with every mix of open questions" {
  (replaces, also_replaces): (Place, Place?) = each((1, none), (1, 0), (1, 2))
  finishes: List<Days?> = [none, 0, 1, 2]
  for mix in 0..2048 {
    var race = List.filled_by(4, at => Strand {
      replaces: if at > 0 { 0 } else { none },
      truth: if at > 0 and (mix >> (7 + at)) & 1 == 1 { :unknown } else { :yes },
      done: finishes[(mix >> (2 * at)) & 3],
    })

    race[3] = Strand { ..race[3], replaces, also_replaces }
    expect_model_dates(race + [Strand { from: 0 }])
  }
}
