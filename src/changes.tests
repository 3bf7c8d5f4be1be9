import ./calendar { Period }
import ./checklist { assemble }
import ./conditions { Condition, Definition, always }
import ./helpers { adult, asks, books, date, day, days, id, job_with, payday, rule, start }
import ./questions { Answer }

fn changes_in(published: [Rulebook], job: Job, through: Date) -> List<Change> {
  find_changes(Law.on(job.facts.start, published), job, through)
}

// Each change as its day, its id, and how the duty stood before and after.
fn turns(published: [Rulebook], job: Job = job_with(), through: Date = day(30)) -> List<Text> {
  changes_in(published, job, through)
    .map(change => "{change.day} {change.rule.id} {change.was.name} {standing(change.status).name}")
}

test "a duty begins on its rule's first day, and ends on the day after its last" {
  published = books([rule("tax", in_force: days(1, 3))])
  expect turns(published) == ["2027-03-02 national/tax no yes", "2027-03-05 national/tax yes no"]
  expect turns(published, through: day(1)) == ["2027-03-02 national/tax no yes"]
  expect turns(published, through: start).is_empty()
}

test "a new version is a change only if the duty stands differently or has another deadline" {
  expect turns(books([
    rule("tax", in_force: days(0, 1)),
    rule("tax", asks("food"), plus: :days(9), in_force: days(2, 3)),
    rule("tax", asks("drives"), in_force: days(4, 5)),
    rule("tax", adult, in_force: days(6, 7)),
    rule("tax", asks("nights"), in_force: days(8, 9)),
  ]))
    == [
      "2027-03-03 national/tax yes yes",
      "2027-03-05 national/tax yes unknown",
      "2027-03-09 national/tax unknown no",
    ]
}

test "zero business days aren't a new deadline after zero days, but one is after one" {
  count = each(0, 1)
  expect turns(books([
    rule("tax", plus: :days(count), in_force: days(0, 1)),
    rule("tax", plus: :business_days(count), in_force: days(2, 99)),
  ])).size == count
}

test "a worker who was born on 29 February comes of age on 1 March" {
  job = job_with([("born", :date(date("2012-02-29")))])
  expect turns(books([rule("pension", adult)]), job, day(2000))
    == ["2030-03-01 national/pension no yes"]
}

test "a day's changes are in the order of their ids as they're written" {
  var published = books([rule("town/b", in_force: days(1, 99)), rule("z", in_force: days(0, 0))])
  published.push(Rulebook {
    ..published[1],
    authority: "town-hall",
    rules: [rule("town-hall/c", in_force: days(1, 99))],
  })

  expect changes_in(published, job_with(), day(1)).map(change => change.rule.id)
    == [id("z"), id("town-hall/c"), id("town/b")]
}

test "the last day that there is can be looked at" {
  last = date("9999-12-31")
  job = job_with().starting(date("9999-12-30"))
  expect turns(books([rule("tax", in_force: Period { from: last })]), job, last)
    == ["9999-12-31 national/tax no yes"]
}

test "the first flawed day is named, though the flaw passes and changes no duty" {
  job = job_with()
  unused = Definition { id: id("staff"), means: always }
  published = each(
    books([rule("tax"), rule("tax", in_force: days(5, 6))]),
    books([], [unused, Definition { ..unused, in_force: days(5, 5) }]),
    books([rule("tax", :term(id("staff")))], [Definition { ..unused, in_force: days(0, 4) }]),
    books([rule("a", replaces: ["b"]), rule("b", replaces: ["a"], in_force: days(5, 6))]),
  )
  expect changes_in(published, job, day(4)).is_empty()
  _ = changes_in(published, job, day(each(5, 30))) catch FlawedDay(flawed) {
    expect flawed.day == day(5)
    return
  }

  panic("the flaw was missed")
}

// ## Generated histories

const horizon = 8

type Offset = Int where 0 <= it <= horizon
type Test = met | unmet | open | adult | minor | staff

fn Test.condition(self) -> Condition {
  match self {
    :met => asks("food")
    :unmet => asks("nights")
    :open => asks("drives")
    :adult => adult
    :minor => :negation(adult)
    :staff => :term(id("staff"))
  }
}

// Each of these is a different deadline.
type Timing = at_start | next_day | next_business_day | day_before | payday | day_before_payday

fn Timing.deadline(self) -> Deadline {
  Deadline {
    from: if self is :payday | :day_before_payday { payday } else { :start },
    plus: match self {
      :at_start | :payday => :days(0)
      :next_day => :days(1)
      :next_business_day => :business_days(1)
      :day_before | :day_before_payday => :days(-1)
    },
  }
}

// A rule's two versions are in force from the first of these days to before the second, and from
// the third to before the fourth. If they `adjoin`, the first lasts until the second begins. A rule
// replaces only those after it, so there are no circles.
data Versions {
  edges: [Offset; 4],
  adjoin: Bool,
  tests: [Test; 2],
  timings: [Timing; 2],
  replaces: [u8?; 2],
  is_done: Bool,
}

// "staff" is redefined on one day, and the worker may turn 18 or be paid on others.
data History {
  rules: [Versions; 4],
  staff: [Test; 2],
  redefined: Offset,
  comes_of_age: Offset?,
  payday: Offset?,
}

fn History.books(self) -> List<Rulebook> {
  var rules = List<Rule>()
  for at, versions in @rules {
    var edges = versions.edges.sorted()
    if versions.adjoin { edges[1] = edges[2] }
    for version in 0..2 {
      (first, end) = (edges[2 * version], edges[2 * version + 1])
      if first == end { continue }
      replaced = "r{at + 1 + (versions.replaces[version] else 9) % 10}"
      when = versions.tests[version].condition()
      due = versions.timings[version].deadline()
      rules.push(rule("r{at}", when, due.from, due.plus, [replaced], days(first, end - 1)))
    }
  }

  meanings = @staff.map(meaning => if meaning == :staff { always } else { meaning.condition() })
  books(rules, [
    Definition { id: id("staff"), in_force: days(-9, @redefined - 1), means: meanings[0] },
    Definition { id: id("staff"), in_force: days(@redefined, 99), means: meanings[1] },
  ])
}

fn History.job(self) -> Job {
  var job = job_with()
  if @comes_of_age is some(offset) {
    job.facts.answers[id("born")] = :date(Date { ..day(offset), year: 2009 })
  }

  if @payday is some(offset) { job.facts.answers[id("payday")] = :date(day(offset)) }
  for at, versions in @rules {
    if versions.is_done { job.done[id("r{at}")] = start }
  }

  job
}

// The duties that aren't left off the checklist of a job that starts on this day.
fn listed_on(date: Date, published: [Rulebook], job: Job) -> Map<Id, Truth> {
  var later = job, listed = Map<Id, Truth>()
  later.facts.start = date
  law = Law.on(date, published)
  for item in assemble(law, later) {
    if item.status is :applies { listed[item.rule.id] = :yes }
    if item.status is :awaits(_) { listed[item.rule.id] = :unknown }
  }

  listed
}

test "the checklist and the changes so far give each day's own checklist" (history: History) {
  (published, job) = (history.books(), history.job())
  changes = changes_in(published, job, day(horizon))
  expect changes.map(change => (change.day, "{change.rule.id}")).is_sorted()
  expect changes.all(change => start < change.day <= day(horizon))

  var told = listed_on(start, published, job)
  for today in start.through(day(horizon)) {
    for change in changes.filter(each => each.day == today) {
      expect change.was == (told.get(change.rule.id) else :no)
      if change.was == standing(change.status) {
        yesterday = day(time.days_between(start, today) - 1)
        expect owed_on(yesterday, published, job)[change.rule.id]
          != owed_on(today, published, job)[change.rule.id]
      }

      told[change.rule.id] = standing(change.status)
    }

    told.retain((_, truth) => truth != :no)
    expect told == listed_on(today, published, job)
    expect changes_in(published, job, today) == changes.filter(change => change.day <= today)
  }
}

test "whatever the answers, what begins is owed and what ends isn't" (history: History) {
  (published, job) = (history.books(), history.job())
  var complete = job.with_answer(id("drives"), Answer.yes_no(each(true, false)))
  born = Answer.date(date(each("1990-01-01", "2009-03-05", "2020-01-01")))
  _ = complete.facts.answers.get_or_insert(id("born"), born)
  for change in changes_in(published, job, day(horizon)) {
    told = standing(change.status)
    actual = listed_on(change.day, published, complete).get(change.rule.id) else :no
    expect told == :unknown or told == actual
  }
}

// How the deadline is counted of each duty that's unfinished and isn't left off on this day.
fn owed_on(date: Date, published: [Rulebook], job: Job) -> Map<Id, Deadline> {
  listed = listed_on(date, published, job)
  owed =
    Law.on(date, published).rules.filter(rule => listed.has(rule.id) and not job.done.has(rule.id))
  Map.of(owed, rule => (rule.id, rule.due))
}

test "the last deadline that I was given for a duty is always that day's" (history: History) {
  (published, job) = (history.books(), history.job())
  changes = changes_in(published, job, day(horizon))
  var given = owed_on(start, published, job)
  for today in start.through(day(horizon)) {
    for change in changes.filter(each => each.day == today and each.deadline is not none) {
      given[change.rule.id] = change.rule.due
    }

    for duty, due in owed_on(today, published, job) { expect given.get(duty) == due }
  }
}

test "no change is due before its own day" (history: History) {
  for change in changes_in(history.books(), history.job(), day(horizon)) {
    if change.deadline is some(deadline) and deadline.date() is some(date) {
      expect change.day <= date
    }
  }
}
