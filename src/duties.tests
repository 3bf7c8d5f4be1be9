import ./helpers { asks, books, expired, facts, id, id_set, rule, start }

const met = asks("food")
const unmet = asks("nights")
const open = asks("drives")

// The status of the first rule.
fn status_among(rules: [Rule]) -> Status {
  law = Law.on(start, books(rules))
  status_of(rules[0], law, Knowledge(facts(), law.definitions))
}

test "a duty follows its own condition" {
  expect status_among([rule("tax", met)]) == :applies
  expect status_among([rule("tax", unmet)]) == :ruled_out(id_set(["nights"]))
  expect status_among([rule("tax", open)]) == :awaits(id_set(["drives"]))
}

test "a local rule of the same name replaces nothing" {
  expect status_among([rule("tax"), rule("town/tax")]) == :applies
}

test "a replacement counts only if it's in force and its condition is met" {
  tax = rule("tax")
  expect status_among([tax, rule("town/levy", met, replaces: ["tax"])])
    == :replaced(id("town/levy"))
  expect status_among([tax, rule("town/levy", unmet, replaces: ["tax"])]) == :applies
  expect status_among([tax, rule("town/levy", open, replaces: ["tax"])])
    == :awaits(id_set(["drives"]))
  expect status_among([tax, rule("town/levy", replaces: ["tax"], in_force: expired)]) == :applies
}

test "a duty that's surely replaced doesn't wait for its own answer" {
  expect status_among([rule("tax", open), rule("town/levy", replaces: ["tax"])]) is :replaced(_)
}

test "a chain of replacements reaches only as far as its conditions are met" {
  last = rule("town/fee", replaces: ["town/levy"])
  expect status_among([rule("tax"), rule("town/levy", met, replaces: ["tax"]), last])
    == :replaced(id("town/levy"))
  expect status_among([rule("tax"), rule("town/levy", unmet, replaces: ["tax"]), last]) == :applies
}
