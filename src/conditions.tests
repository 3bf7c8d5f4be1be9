import ./helpers { asks, facts, id, id_set }

fn verdict_of(condition: Condition, definitions: [Definition] = []) -> Verdict {
  Knowledge(facts(), definitions).verdict(condition)
}

fn because(truth: Truth, names: [Str]) -> Verdict { Verdict { truth, questions: id_set(names) } }

test "a missing answer is unknown, and so is its opposite" {
  expect verdict_of(asks("drives")) == because(:unknown, ["drives"])
  expect verdict_of(:negation(asks("drives"))) == because(:unknown, ["drives"])
  expect verdict_of(:negation(asks("nights"))) == because(:yes, ["nights"])
}

test "one known part can settle the whole, and is given as the reason" {
  parts: List<Condition> = [asks("drives"), asks("food"), asks("nights")]
  expect verdict_of(:all(parts)) == because(:no, ["nights"])
  expect verdict_of(:any(parts)) == because(:yes, ["food"])
}

test "a question that no longer matters isn't waited for" {
  condition =
    Condition.any([:all([asks("nights"), asks("alone")]), :all([asks("food"), asks("drives")])])
  expect verdict_of(condition) == because(:unknown, ["drives"])
}

test "all of nothing holds, and any of nothing doesn't" {
  expect verdict_of(always) == because(:yes, [])
  expect verdict_of(:any([])) == because(:no, [])
}

test "terms are followed down to their questions" {
  definitions = [
    Definition { id: id("driver"), means: asks("drives") },
    Definition { id: id("town/courier"), means: :all([:term(id("driver")), asks("food")]) },
  ]
  expect verdict_of(:term(id("town/courier")), definitions) == because(:unknown, ["drives"])
}

test "a condition is read from JSON" {
  text =
    `{"all": [{"not": {"term": "town/casual"}}, {"answer": ["national/hours", {"at_least": 7.5}]}]}`
  expect json.decode_strict<Condition>(text)
    == :all([:negation(:term(id("town/casual"))), :answer(id("hours"), :at_least(7.5))])
}
