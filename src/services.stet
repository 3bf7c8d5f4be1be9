// The two government services. API.md describes them.
import error
import json { Json }
import settings
import tasks
import web
import ./ids { Name }
import ./records { Rulebook }

pub type Services { national: web.Client, local: web.Client }

pub type FetchError = unknown_address | unavailable(what: Text, reason: Text)

const max_areas = 100

data Coverage is Json { areas: List<Name> }

pub fn Services.from_env() -> Services {
  national_url = settings.url("NATIONAL_URL") else fail error.bad_request("NATIONAL_URL isn't set")
  local_url = settings.url("LOCAL_URL") else fail error.bad_request("LOCAL_URL isn't set")
  Services { national: client_for(national_url), local: client_for(local_url) }
}

// Every call only reads, so it's safe to repeat even after a 500.
fn client_for(url: Url) -> web.Client {
  retry = web.Retry { max_attempts: 3, statuses: [429, 500, 502, 503, 504] }
  web.Client { site: web.site(url), retry }
}

spec fn has_all_of(books: [Rulebook], areas: [Name]) -> Bool {
  every area in areas {
    any book in books { book.authority == area }
  }
}

// No area that covers the address is missing, nor any that one of them lies in.
spec fn is_complete(books: [Rulebook], areas: [Name]) -> Bool {
  has_all_of(books, areas) and every book in books { has_all_of(books, book.within) }
}

// The national rulebook, and then that of each area that covers the address.
pub fn Services.rulebooks(self, address: Str) -> List<Rulebook> {
  claim if succeeds { result.size > 0 and result[0].authority == ids.national }
  claim if succeeds { result.all_distinct(book => book.authority) }
  claim if succeeds {
    any get<Coverage> returned some(coverage) { is_complete(result, coverage.areas) }
  }

  // The areas are fetched just once, so their limit holds for the whole call.
  claim Services.local_rulebooks.calls.size <= 1

  // Each rulebook is just as a service sent it.
  claim if succeeds {
    every book in result {
      any get<Rulebook> returned some(sent) { identical(sent, book) }
    }
  }

  (national_book, local_books) = tasks.all(
    () => fetch_rulebook(@national, "/rulebook", ids.national),
    () => @local_rulebooks(address),
  )
  if not national_book.within.is_empty() {
    fail FetchError.unavailable("the national rules", "the nation can't lie within a local area")
  }

  [national_book] + local_books
}

// Starts from the areas that the service names, and goes outward. Several may lie in the same one.
fn Services.local_rulebooks(self, address: Str) -> List<Rulebook> {
  // Whatever the service says, it's asked for no more than 100 rulebooks.
  claim get<Rulebook>.calls.size <= 100
  claim if succeeds { result.all_distinct(book => book.authority) }
  claim if succeeds {
    every book in result { book.authority != ids.national }
  }

  claim if succeeds {
    any get<Coverage> returned some(coverage) { is_complete(result, coverage.areas) }
  }

  claim if succeeds {
    every book in result {
      any get<Rulebook> returned some(sent) { identical(sent, book) }
    }
  }

  coverage = get<Coverage>(@local, "/areas?address={address}", "the workplace's areas")
    else fail FetchError.unknown_address

  var areas = List<Name>(), books = List<Rulebook>()
  add_areas(edit areas, coverage.areas)
  while books.size < areas.size {
    invariant get<Rulebook>.calls.size == books.size
    invariant books.size <= areas.size <= max_areas and areas.all_distinct(area => area)
    invariant every at, book in books {
      book.authority == areas[at] and book.authority != ids.national
    }

    invariant every named in coverage.areas { areas.has(named) }
    invariant every book in books {
      every outer in book.within { areas.has(outer) }
    }

    area = areas[books.size]
    if area == ids.national {
      fail FetchError.unavailable("the local rules", "a local area can't be called {area}")
    }

    book = fetch_rulebook(@local, "/areas/{area}/rulebook", area)
    add_areas(edit areas, book.within)
    books.push(book)
  }

  books
}

// Stops at the first area that's too many, since one reply may name a million.
fn add_areas(edit areas: List<Name>, named: [Name]) {
  claim areas.size >= (old areas).size and areas[..(old areas).size] == old areas
  claim if (old areas).all_distinct(area => area) { areas.all_distinct(area => area) }
  claim if succeeds {
    every area in named { areas.has(area) }
  }

  claim if succeeds and (old areas).size <= max_areas { areas.size <= max_areas }

  for area in named {
    areas.push_unique(area)
    if areas.size > max_areas {
      fail FetchError.unavailable(
        "the local rules",
        "the local service gave more than {max_areas} areas",
      )
    }
  }
}

fn fetch_rulebook(service: web.Client, path: Url, authority: Name) -> Rulebook {
  what = "the {authority} rules"
  book =
    get<Rulebook>(service, path, what) else fail FetchError.unavailable(what, "they weren't found")
  if book.authority != authority {
    fail FetchError.unavailable(what, "the {book.authority} rules came instead")
  }

  book
}

// Returns none for a 404. An unknown field is refused, because it may be a misspelled or a new one
// that changes what a rule means.
fn get<T: Json + Owned>(service: web.Client, path: Url, what: Str) -> T? {
  reply = service.get_json<json.RawJson>(path) catch e {
    if e.code == "404" { return none }  // The cause `:missing` would include a 410.
    fail FetchError.unavailable(what, e.operator_message())
  }

  json.decode_strict<T>(reply.text()) catch e { fail FetchError.unavailable(what, "{e}") }
}
