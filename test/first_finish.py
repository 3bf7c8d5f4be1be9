#!/usr/bin/env python3
# Runs the built program, $PROGRAM, on the demo's rules with a log that's due 7 days after the food
# notice. The county's card replaces that notice, and was done on 4 March.
import copy
import json
import os
import pathlib
import subprocess
import sys

DEMO = pathlib.Path(__file__).resolve().parent.parent / "demo"
sys.path.insert(0, str(DEMO))
import services

NOTICE, CARD, PERMIT = "national/food-notice", "northshire/food-card", "millbrook/permit"
EARLY = "millbrook/early-shifts"
DUE = '    Due 7 days after "Notify the Food Agency of a food handler".'


def log_entry(permit=None, done={}, answers={}):
    """The log's lines, but for its source. `permit` has the fields that differ from a plain one."""
    books = {book["authority"]: book for book in copy.deepcopy(services.RULEBOOKS)}
    due = {"from": {"step": NOTICE}, "plus": {"days": 7}}
    books["national"]["rules"].append({"id": "national/log", "title": "Keep a log", "source": "Act", "due": due})
    if permit is not None:
        plain = {"id": PERMIT, "title": "Get a permit", "source": "Bylaw", "due": {"from": "start"}, "replaces": [NOTICE]}
        books["millbrook"]["rules"].append(plain | permit)

    job = json.loads((DEMO / "bakery.json").read_text())
    job["done"] = {CARD: "2027-03-04"} | done
    job["answers"] |= answers
    command = [os.environ["PROGRAM"], "-", "--today", "2027-03-22"]
    with services.serving(rulebooks=books.values()) as environment:
        page = subprocess.check_output(command, input=json.dumps(job), env=environment, text=True, timeout=60)

    lines = page.splitlines()
    first = next(at for at, line in enumerate(lines) if line.endswith("  Keep a log"))
    return lines[first:lines.index("    Source: Republic of Arden, Act (national/log)")]


def expect_overdue(day, entry):
    assert entry == [f"[ ] {day}  Keep a log", DUE, "    OVERDUE."], entry


# The notice was sent too.
expect_overdue("Thu 2027-03-11", log_entry(done={NOTICE: "2027-03-19"}))
expect_overdue("Tue 2027-03-09", log_entry(done={NOTICE: "2027-03-02"}))

# An unfinished permit has no say.
expect_overdue("Thu 2027-03-11", log_entry({}))
expect_overdue("Thu 2027-03-11", log_entry({"due": {"from": {"answer": "national/first-payday"}}}))

# Nor has one that may not apply, unless it was done before the card.
unsure = {"when": {"answer": [EARLY, "yes"]}}
expect_overdue("Thu 2027-03-11", log_entry(unsure))
expect_overdue("Thu 2027-03-11", log_entry(unsure, {PERMIT: "2027-03-04"}))

earlier = {PERMIT: "2027-03-02"}
entry = log_entry(unsure, earlier)
assert entry == ["[ ] (no date)       Keep a log", DUE, "    Needs an answer: Will any shift begin before 6 a.m.?"], entry
expect_overdue("Tue 2027-03-09", log_entry(unsure, earlier, {EARLY: True}))
expect_overdue("Thu 2027-03-11", log_entry(unsure, earlier, {EARLY: False}))

# The card's own replacement counts.
expect_overdue("Wed 2027-03-10", log_entry({"replaces": [CARD]}, {PERMIT: "2027-03-03"}))
