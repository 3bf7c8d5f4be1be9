#!/usr/bin/env python3
# Runs the built program, $PROGRAM, on the demo's rules with a log that's due 7 days after the food
# notice. The county's card replaces that notice, and was done on 4 March.
from harness import EARLY, IF_EARLY, LOG, PAYDAY, PERMIT, bakery, demo_books, due, page_of

NOTICE, CARD = "national/food-notice", "northshire/food-card"
DUE = '    Due 7 days after "Notify the Food Agency of a food handler".'


def log_entry(permit=None, done={}, answers={}):
    """The log's lines, but for its source. `permit` has the fields that differ from a plain one."""
    rules = [LOG | due({"step": NOTICE}, days=7)]
    if permit is not None:
        rules.append(PERMIT | {"replaces": [NOTICE]} | permit)

    page = page_of(bakery(answers, done={CARD: "2027-03-04"} | done), "2027-03-22", books=demo_books(*rules))
    lines = page.splitlines()
    first = next(at for at, line in enumerate(lines) if line.endswith("  Keep a log"))
    return lines[first:lines.index("    Source: Republic of Arden, Act (national/log)")]


def expect_overdue(day, entry):
    assert entry == [f"[ ] {day}  Keep a log", DUE, "    OVERDUE."], entry


# The notice was sent too.
expect_overdue("Thu 2027-03-11", log_entry(done={NOTICE: "2027-03-19"}))
expect_overdue("Tue 2027-03-09", log_entry(done={NOTICE: "2027-03-02"}))

# An unfinished permit has no say.
expect_overdue("Thu 2027-03-11", log_entry({}))
expect_overdue("Thu 2027-03-11", log_entry({"due": {"from": {"answer": PAYDAY}}}))

# Nor has one that may not apply, unless it was done before the card.
expect_overdue("Thu 2027-03-11", log_entry(IF_EARLY))
expect_overdue("Thu 2027-03-11", log_entry(IF_EARLY, {PERMIT["id"]: "2027-03-04"}))

earlier = {PERMIT["id"]: "2027-03-02"}
entry = log_entry(IF_EARLY, earlier)
assert entry == ["[ ] (no date)       Keep a log", DUE, "    Needs an answer: Will any shift begin before 6 a.m.?"], entry
expect_overdue("Tue 2027-03-09", log_entry(IF_EARLY, earlier, {EARLY: True}))
expect_overdue("Thu 2027-03-11", log_entry(IF_EARLY, earlier, {EARLY: False}))

# The card's own replacement counts.
expect_overdue("Wed 2027-03-10", log_entry({"replaces": [CARD]}, {PERMIT["id"]: "2027-03-03"}))
