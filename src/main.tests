// These tests run the real main against fakes of the two services. Each begins on 2027-03-01.
import json
import server/scenarios {
  Behavior, CommandResult, FakeResponse, PeerRequest, Peers, checkpoint, peer_address, run_command,
  set_peer, set_peer_behavior, start_command, wait,
}
import ./calendar { Period }
import ./helpers { asks, books, day, days, id, payday, rule }
import ./ids { Name }
import ./records { Rulebook }

with scenarios

// ## The fake services

const address = "1 Mill Lane & Yard #2, Tōwn"

// The address is in a ward and a market. Both lie in the town, which is said to lie in the ward.
fn published() -> List<Rulebook> {
  var all = books([
    rule("register", plus: :business_days(-1)),
    rule("licence", asks("drives")),
    rule("poster"),
    rule("town/poster", asks("food"), :step(id("register")), :business_days(1), replaces: [
      "poster",
    ]),
  ])
  ward = Rulebook { ..all[1], authority: "ward", name: "Ward", within: ["town"], rules: [] }
  all[1].within = ["ward"]
  all + [ward, Rulebook { ..ward, authority: "market", name: "Market" }]
}

fn book_json(book: Rulebook) -> Text {
  json.encode_deep(book) catch _ { panic("these conditions are shallow") }
}

fn usual_response(request: PeerRequest, rulebooks: [Rulebook]) -> FakeResponse {
  authority: Text = match request.route {
    ["GET", "rulebook"] if request.peer == "national" => "national"
    ["GET", "areas", area, "rulebook"] if request.peer == "local" => area
    ["GET", "areas"] if request.peer == "local" and request.query.get("address") == address => {
      return FakeResponse { body: `{"areas": ["ward", "market", "ward"]}` }
    }
    else => return FakeResponse { status: 404 }
  }

  expect request.query.is_empty() and request.body.is_empty()  // The answers are never sent.

  book = rulebooks.first_where(each => each.authority == authority)
    else return FakeResponse { status: 404 }
  FakeResponse { body: book_json(book) }
}

shared type Government { books: List<Rulebook> }

Government is Peers {
  fn respond(edit self, request: PeerRequest) -> FakeResponse { usual_response(request, @books) }
}

with Peers = Government { books: published() }

// ## Running the tool

fn job_json(answers: Str = `{"national/food": true}`, at: Str = address) -> Text {
  "\{\"address\": \"{at}\", \"start_date\": \"2027-03-01\", \"answers\": {answers}\}"
}

fn with_services(scene: fn(), time_zone: Str = "UTC0") {
  variables: [Str] = [
    "TZ={time_zone}",
    "NATIONAL_URL={peer_address("national")}",
    "LOCAL_URL={peer_address("local")}",
  ]
  scenarios.run(main, autostart: false, settings: variables, files: [("job", job_json())], scene)
}

fn expect_refusal(result: CommandResult, exit_code: Int, message: Str) {
  expect result.exit_code == exit_code
  expect result.stdout == ""
  expect result.stderr.contains(message)
}

const checklist = """
  First hire checklist, as of Mon 2027-03-01
  Workplace:  1 Mill Lane & Yard #2, Tōwn
  Start date: Mon 2027-03-01
  Rules from: Nation; Ward; Market; Town

  TO DO (2)
  [ ] Fri 2027-02-26  Do register
      Due 1 business day before the start date.
      OVERDUE.
      Source: Nation, Act 1 (national/register)
  [ ] Sun 2027-02-28  Do town/poster
      Due 1 business day after "Do register".
      This date has passed.
      This moves unless you do "Do register" on its due date.
      Source: Town, Act 1 (town/poster)

  MAY APPLY, AWAITING AN ANSWER (1)
  [?] Mon 2027-03-01  Do licence
      Due on the start date.
      Needs an answer: drives?
      Source: Nation, Act 1 (national/licence)

  LEFT OFF (1)
  [-] Do poster
      Replaced by "Do town/poster" (town/poster).
      Source: Nation, Act 1 (national/poster)

  QUESTIONS, MOST USEFUL FIRST
  1.  drives?
      Urgent: "Do licence" may be due Mon 2027-03-01.
      Settles 1 of the 1 item waiting for it.
      Answer "national/drives" with true or false.

  """

// ## Tests

test "it prints the checklist from every area that covers the workplace" {
  with_services(() => {
    expect run_command("job") == CommandResult { stdout: checklist }
    expect run_command("-", input: job_json()) == CommandResult { stdout: checklist }
    expect not run_command("job --today 2027-02-26").stdout.contains("OVERDUE")
  })
}

test "today is the date where the employer is, and not the start date" {
  now = time.parse("2027-03-03T10:30:00Z") else panic("that's a time")
  (time_zone, today) =
    each(("UTC0", "Wed 2027-03-03"), ("WEST+11", "Tue 2027-03-02"), ("EAST-14", "Thu 2027-03-04"))
  with_services(() => {
    wait(now - Clock.now())
    page = run_command("job").stdout
    expect page.starts_with("First hire checklist, as of {today}\n")
    expect page.contains("\nStart date: Mon 2027-03-01\n")
    expect page.contains("Do licence\n    Due on the start date.\n    This date has passed.\n")
  }, time_zone)
}

test "a time zone that's unknown is refused, unless the date is given" {
  with_services(() => {
    expect_refusal(run_command("job"), 2, "can't tell the date without --today")
    expect run_command("job --today 2027-03-01") == CommandResult { stdout: checklist }
  }, time_zone: "Atlantis/Harbour")
}

test "whatever fails, there's the whole checklist or none" {
  with_services(() => {
    result = simulate(() => run_command("job --today 2027-03-01"))
    expect result.stdout == checklist or (result.stdout == "" and result.exit_code != 0)
  })
}

test "flaky services give the whole checklist, or exit code 3" {
  with_services(() => {
    for service in ["national", "local"] { set_peer(service, :flaky(50)) }
    result = simulate(only: [], () => run_command("job --today 2027-03-01"))
    if result.exit_code == 0 {
      expect result.stdout == checklist
    } else {
      expect_refusal(result, 3, "can't get")
    }
  })
}

test "a service that keeps failing is tried three times" {
  with_services(() => {
    set_peer("national", :status(each(500, 503)))
    since = checkpoint()
    expect_refusal(run_command("job"), 3, "can't get the national rules")
    expect since.outgoing_calls("GET /rulebook").size == 3
  })
}

// The national service answers its first call with a 429, and asks for this wait.
shared type BusyGovernment { wait_seconds: Int, national_calls: List<Moment> = [] }

BusyGovernment is Peers {
  fn respond(edit self, request: PeerRequest) -> FakeResponse {
    if request.peer == "national" {
      @national_calls.push(request.at)
      if @national_calls.size == 1 {
        return FakeResponse { status: 429, headers: [("retry-after", "{@wait_seconds}")] }
      }
    }

    usual_response(request, published())
  }
}

test "a short Retry-After is waited for" with Peers = BusyGovernment { wait_seconds: 2 } {
  with_services(() => {
    expect run_command("job") == CommandResult { stdout: checklist }
    calls = Peers.national_calls
    expect calls.size == 2 and calls[1] - calls[0] >= 2s
  })
}

test "a long Retry-After ends the run at once" with Peers = BusyGovernment { wait_seconds: 60 } {
  with_services(() => {
    began = Clock.now()
    expect_refusal(run_command("job"), 3, "can't get the national rules")
    expect Peers.national_calls.size == 1 and Clock.now() - began < 1s
  })
}

test "an area whose rules can't be fetched isn't taken to have none" {
  with_services(() => {
    set_peer_behavior("local", Behavior {
      path: "/areas/town",
      response: each(:status(404), :stall, :drop),
    })

    expect_refusal(run_command("job"), 3, "can't get the town rules")
  })
}

test "a LOCAL_URL with a wrong path isn't blamed on the address alone" {
  variables: [Str] = [
    "NATIONAL_URL={peer_address("national")}",
    "LOCAL_URL={peer_address("local")}/wrong",
  ]
  scenarios.run(main, autostart: false, settings: variables, files: [("job", job_json())], () => {
    result = run_command("job --today 2027-03-01")
    expect_refusal(result, 1, address)
    expect result.stderr.contains("LOCAL_URL")
  })
}

test "a local service that's been shut down isn't blamed on the address" {
  with_services(() => {
    set_peer("local", :status(410))
    expect_refusal(run_command("job"), 3, "can't get the workplace's areas")
  })
}

// An error's body may have a code of its own, which mustn't be taken for the status.
test "the job is blamed only for a 404 to its address, and the service for any other error" {
  (service, path) = each(("local", "/"), ("local", "/areas/town"), ("national", "/"))
  body = each("", `{"code": "404", "error": {"code": "404"}}`, `{"code": "no_such_address"}`)
  headers: List<(Text, Text)> = [("content-type", "application/json")]
  with_services(() => {
    for status in 300..600 {
      set_peer_behavior(service, Behavior { path, response: :status(status), headers, body })
      if (service, path, status) == ("local", "/", 404) {
        result = run_command("job")
        expect_refusal(result, 1, "the local service doesn't know")
        expect result.stderr.contains(address) and result.stderr.contains("check LOCAL_URL")
      } else {
        expect_refusal(run_command("job"), 3, "can't get")
      }
    }
  })
}

test "a rulebook that's cut short, misspelled or someone else's is refused" {
  town = book_json(published()[1])
  body = each(
    "<html>",
    town[..town.size - 1],
    town.replace(`"replaces"`, `"replace"`),
    book_json(published()[2]),
  )
  with_services(() => {
    set_peer_behavior("local", Behavior { path: "/areas/town", body })
    expect_refusal(run_command("job"), 3, "can't get the town rules")
  })
}

test "a field that's repeated, null, missing or unknown never shortens the checklist" {
  nation = book_json(published()[0])
  (right, wrong) = each(
    (`"rules":[`, `"rules":[],"rules":[`),
    (`"when":{"all":[]}`, `"when":null`),
    (`"when":{"all":[]}`, `"when":{"all":[],"any":[]}`),
    (`"when":{"all":[]}`, `"when":{"unless":[]}`),
    (`,"holidays":["2027-03-03"]`, ""),
    (`"saturday"`, `"sat"`),
    (`"business_days"`, `"working_days"`),
  )
  expect nation.contains(right)
  with_services(() => {
    set_peer_behavior("national", Behavior { body: nation.replace(right, wrong) })
    expect_refusal(run_command("job"), 3, "can't get the national rules")
  })
}

test "a reply that lists no areas isn't taken for an empty list" {
  with_services(() => {
    set_peer_behavior("local", Behavior {
      body: each("null", `{}`, `{"areas": null}`, `{"areas": [], "next_page": 2}`),
    })

    expect_refusal(run_command("job"), 3, "can't get the workplace's areas")
  })
}

test "the local service can't speak for the nation" {
  with_services(() => {
    set_peer_behavior("local", Behavior { body: `{"areas": ["national"]}` })
    expect_refusal(run_command("job"), 3, "can't be called national")
  })
}

test "a national rulebook that lies within an area is refused" {
  body = book_json(Rulebook { ..published()[0], within: ["region"] })
  with_services(() => {
    set_peer_behavior("national", Behavior { body })
    expect_refusal(run_command("job"), 3, "the nation can't lie within a local area")
  })
}

test "a workplace in no local area gets the national rules" {
  with_services(() => {
    set_peer_behavior("local", Behavior { body: `{"areas": []}` })
    expect run_command("job").stdout.contains("[ ] Mon 2027-03-01  Do poster\n")
  })
}

test "flawed records are named" {
  body = book_json(books([rule("tax", :term(id("staff")))])[0])
  with_services(() => {
    set_peer_behavior("national", Behavior { body })
    expect_refusal(run_command("job"), 4, "national/tax refers to national/staff")
  })
}

test "mistakes in the job are explained" {
  with_services(() => {
    expect_refusal(run_command("missing"), 1, "no such file")
    expect_refusal(run_command("-", input: `{"address": "x"}`), 1, "start_date")
    expect_refusal(run_command("-", input: job_json(at: "Atlantis")), 1, `doesn't know "Atlantis"`)
    expect_refusal(
      run_command("-", input: job_json(`{"national/hours": 200}`)),
      1,
      "national/hours must be a number from 0 to 168, to 2 decimals",
    )
  })
}

test "a job that isn't JSON is refused at its first wrong byte, before any request" {
  with_services(() => {
    since = checkpoint()
    result = run_command("-", input: `{"address": "x" "start_date": "2027-03-01"}`)
    expect_refusal(result, 1, "at byte 16")
    expect since.outgoing_calls("GET /").is_empty()
  })
}

test "an unknown question or step, or a step that's done tomorrow, is named" {
  (members, message) = each(
    (`"answers": {"national/fod": true}`, "there's no question national/fod"),
    (`"done": {"town/register": "2027-03-01"}`, "there's no step town/register"),
    (
      `"done": {"national/register": "2027-03-02"}`,
      "national/register is marked as done on a day that hasn't come",
    ),
    (`"answer": {"national/food": true}`, "can't read the job"),
  )
  input = job_json(`{}`).replace(`"answers": {}`, members)
  with_services(() => { expect_refusal(run_command("-", input: input), 1, message) })
}

test "an entry that can't be read is named, and no other is" {
  (members, name) = each(
    (
      `"done": {"national/register": "2027-02-12", "national/tax-account": "2027-02-30"}`,
      "national/tax-account",
    ),
    (`"done": {"national/register": null}`, "national/register"),
    (`"answers": {"drives": false}`, "drives"),
  )
  with_services(() => {
    result = run_command("-", input: job_json(`{}`).replace(`"answers": {}`, members))
    expect_refusal(result, 1, name)
    expect result.stderr.contains("national/register") == (name == "national/register")
  })
}

// Puts the entry before or after a sound one, and expects the message to be about it alone.
fn expect_entry_named(section: Str, entry: Str, name: Str, problem: Str) {
  sound = if section == "done" {
    `"national/poster": "2027-02-12"`
  } else {
    `"national/food": true`
  }

  with_services(() => {
    for entries in ["{entry}, {sound}", "{sound}, {entry}"] {
      input = job_json(`{}`).replace(`"answers": {}`, "\"{section}\": \{{entries}\}")
      result = run_command("-", input: input)
      expect_refusal(result, 1, name)
      expect result.stderr.contains(problem)
      expect not result.stderr.contains("national/poster")
        and not result.stderr.contains("national/food")
    }
  })
}

test "whatever is wrong with an entry's name, it's given as it was written" {
  section = each("answers", "done")
  name = each(
    "",
    "tax",
    "Town/tax",
    "a/b/c",
    "a.b[0]",
    " town/tax",
    "tōwn/tax",
    `a\"b`,
    `a\nb`,
    "{"x".repeat(200)}/Y",
  )
  expect_entry_named(section, "\"{name}\": \"2027-02-12\"", "\"{name}\"", "an id such as")
}

test "whatever is wrong with an entry's value, the entry is named" {
  name = each("national/payday", "town/{"x".repeat(200)}")
  deep = "[".repeat(500)
  (section, value, problem) = each(
    ("done", `"2027-02-30"`, "must be a date"),
    ("done", `"12 February"`, "must be a date"),
    ("done", "null", "must be a date"),
    ("done", "20270212", "must be a date"),
    ("done", `{"on": 1, "on": 2}`, "must be a date"),
    ("done", `"\ud800"`, "must be a date"),
    ("done", "\"2027-02-12\", \"{name}\": \"2027-02-12\"", "appears twice"),
    ("answers", "null, \"{name}\": null", "appears twice"),
    ("answers", `{"on": 1, "on": 2}`, "a list or an object"),
    ("answers", deep + "]".repeat(deep.size), "a list or an object"),
    ("answers", `"\ud800"`, "half of a surrogate pair"),
  )
  expect_entry_named(section, "\"{name}\": {value}", name, problem)
}

// A list is refused as the job is read only if it's too deep, and otherwise by its question.
test "an answer that's a list is named, however deep it is" {
  deep = "[".repeat(each(1, 98, 99, 100, 101, 102))
  entry = `"national/payday": ` + deep + "]".repeat(deep.size)
  problem = if deep.size <= 100 { "must be a date" } else { "a list or an object" }
  expect_entry_named("answers", entry, "national/payday", problem)
}

test "the services' addresses have to be set" {
  scenarios.run(main, autostart: false, () => {
    expect_refusal(run_command("job"), 2, "NATIONAL_URL isn't set")
  })
}

test "a checklist that can't be written is a failure" {
  with_services(() => {
    process = start_command("job")
    process.close_output()
    expect process.wait_for_exit(1m) == 5
  })
}

// ## Changes after the start date

test "the changes follow the same page, after the same requests" {
  with_services(() => {
    since = checkpoint()
    expect run_command("job").stdout == checklist
    count = since.outgoing_calls("GET /").size
    expect run_command("job --through {day(each(0, 2000))}")
      == CommandResult { stdout: checklist + "\nCHANGES AHEAD (0)\n" }
    expect count == 5 and since.outgoing_calls("GET /").size == 10
  })
}

test "a day that's out of range, or isn't one, is refused before any request" {
  through = each("{day(-1)}", "{day(2001)}", "0000-01-01", "9999-12-31", "2027-02-30", "soon")
  with_services(() => {
    since = checkpoint()
    expect_refusal(run_command("job --through {through}"), 2, "--through")
    expect since.outgoing_calls("GET /").is_empty()
  })
}

test "the first day with a flaw is named, even if it's the start date" {
  first = each(0, 1, 9)
  body =
    book_json(books([rule("register"), rule("register", in_force: Period { from: day(first) })])[0])
  with_services(() => {
    set_peer_behavior("national", Behavior { body })
    expect_refusal(
      run_command("job --through {day(9)}"),
      4,
      "have a mistake on {day(first)}: two versions of national/register are in force",
    )
    if first == 0 {
      expect_refusal(run_command("job"), 4, "have a mistake: two versions")
    } else {
      expect run_command("job --through {day(first - 1)}").exit_code == 0
    }
  })
}

// Two versions of a rule are each in force on one day. If it's the same day, that's a flaw.
test "without the option, I'm told what --through today would tell me, up to the limit" {
  (first, second) = each((0, 0), (0, 1), (1, 1), (2, 2000), (2000, 2001), (2001, 2001))
  body = book_json(
    books([
      rule("register", in_force: days(first, first)),
      rule("register", asks("drives"), payday, in_force: days(second, second)),
    ])[0]
  )
  with_services(() => {
    set_peer_behavior("national", Behavior { body })
    for today in [1, 2, 3, 1999, 2000, 2001, 9999] {
      var expected = run_command("job --today {day(today)} --through {day(min(today, 2000))}")
      expected.stdout = expected.stdout
        .replace("\nCHANGES AHEAD (0)\n", "")
        .replace("CHANGES AHEAD", "CHANGES SINCE THE START DATE")
      expect run_command("job --today {day(today)}") == expected
    }
  })
}

// ## The limit on areas

// The areas are numbered from 0, and each has one rule. The address is in those that are `named`,
// and each lies in the next `reach` of those below `end`.
shared type Atlas { named: List<Int> = [0], reach: Int = 1, end: Int = 0, fetched: Int = 0 }

fn Atlas.redraw(edit self, named: [Int], reach: Int, end: Int) {
  (@named, @reach, @end) = (copy named, reach, end)
}

fn area_name(number: Int) -> Name { Name.of("{number}") else panic("digits make a name") }

Atlas is Peers {
  fn respond(edit self, request: PeerRequest) -> FakeResponse {
    body: Text = match request.route {
      ["GET", "rulebook"] => book_json(books([])[0])
      ["GET", "areas"] => "\{\"areas\": {json.encode(@named.map(number => area_name(number)))}\}"
      ["GET", "areas", area, "rulebook"] => {
        @fetched += 1
        expect @fetched <= 100

        number = area.to_int() else panic("only the atlas's own areas are asked for")
        outer = List.filled_by(@reach, at => number + 1 + at).filter(next => next < @end)
        book_json(Rulebook {
          ..books([])[1],
          authority: area_name(number),
          within: outer.map(next => area_name(next)),
          rules: [rule("{number}/poster")],
        })
      }
      else => return FakeResponse { status: 404 }
    }

    FakeResponse { body }
  }
}

fn first_numbers(count: Size) -> List<Int> { List.filled_by(count, at => at) }

fn expect_duties(count: Int) {
  result = run_command("job")
  expect result.exit_code == 0 and result.stdout.count("\n[ ] ") == count
}

fn expect_too_many_areas() {
  expect_refusal(run_command("job"), 3, "the local service gave more than 100 areas")
}

test "a chain of 100 areas gives a checklist" with Peers = Atlas { end: 100 } {
  with_services(() => expect_duties(100))
}

test "a chain of 101 areas is refused" with Peers = Atlas { end: 101 } {
  with_services(expect_too_many_areas)
}

test "an endless chain of areas is refused" with Peers = Atlas { end: Int.max_value() } {
  with_services(expect_too_many_areas)
}

test "101 areas that are named at once are refused"
    with Peers = Atlas { named: first_numbers(101) } {
  with_services(expect_too_many_areas)
}

test "an area that's named 101 times counts once"
    with Peers = Atlas { named: List.filled(101, 0) } {
  with_services(() => expect_duties(1))
}

// Areas may be named by the service, by another area or by both, and the limit may be passed by
// any.
test "there's a checklist exactly if there are up to 100 different areas" with Peers = Atlas {} {
  count = each(99, 100, 101, 300)
  (named, reach) = each((count, 0), (count, 2), (60, 1), (1, 7), (1, count))
  Peers.redraw(first_numbers(named) + first_numbers(named).reversed(), reach, count)
  with_services(() => if count <= 100 { expect_duties(count) } else { expect_too_many_areas() })
}
