// Short ways to write values in tests.
import time { Date }
import ./ids { Id }

pub fn date(text: Str) -> Date { Date.parse(text) else panic("{text} isn't a date") }

// A name with no authority is a national one.
pub fn id(text: Str) -> Id {
  Id.read(text) else Id.read("national/{text}") else panic("{text} isn't an id")
}

pub fn id_set(texts: [Str]) -> Set<Id> { Set.of(texts.map(text => id(text))) }
