#!/usr/bin/env python3
# Runs the built program, $PROGRAM, on the demo's rules and bakery job, with and without --through.
# Each case lists all of its changes, and the dates were worked out by hand.
import copy
import json
import os
import pathlib
import subprocess
import sys

DEMO = pathlib.Path(__file__).resolve().parent.parent / "demo"
sys.path.insert(0, str(DEMO))
import services

BORN, EARLY = "national/birth-date", "millbrook/early-shifts"
HOURS, PAYDAY = "national/weekly-hours", "national/first-payday"


def run(through, start="2027-03-01", answers={}, done={}, today="2027-06-01", rules=[], without=None):
    books = {book["authority"]: book for book in copy.deepcopy(services.RULEBOOKS)}
    books["national"]["rules"] = [rule for rule in books["national"]["rules"] if rule["id"] != without]
    for rule in rules:
        books[rule["id"].split("/")[0]]["rules"].append(rule)

    job = json.loads((DEMO / "bakery.json").read_text()) | {"start_date": start, "done": done}
    job["answers"] |= answers
    command = [os.environ["PROGRAM"], "-", "--today", today] + (["--through", through] if through else [])
    with services.serving(rulebooks=books.values()) as environment:
        return subprocess.run(command, input=json.dumps(job), env=environment, text=True, capture_output=True, timeout=60)


def expect_changes(entries, through, later="", **job):
    """Expects the start date's checklist, and then just these entries."""
    plain, result = run(job.get("start", "2027-03-01"), **job), run(through, **job)
    assert plain.returncode == result.returncode == 0, result.stderr
    checklist = plain.stdout.removesuffix("\nCHANGES AHEAD (0)\n")
    heading = "CHANGES AHEAD" if through else "CHANGES SINCE THE START DATE"
    section = f"\n{heading} ({len(entries)})\n{''.join(entries)}{later}" if through or entries else ""
    assert result.stdout == checklist + section, result.stdout
    assert run(None, **job).stdout.partition("\nCHANGES SINCE THE START DATE")[0] == checklist


def entries_for(title, source):
    return lambda turn, *notes: "\n    ".join([f"{turn}  {title}", *notes, f"Source: {source}\n"])


pension = entries_for("Enrol the worker in a pension", "Republic of Arden, Pensions Act s. 2 (national/pension)")
statement = entries_for("Give the worker a pay range statement", "Northshire County, Fair Pay Order 3 (northshire/pay-statement)")
youth = entries_for("Get a permit for a minor's early shifts", "Town of Millbrook, Bylaw 22 (millbrook/youth-permit)")
card = entries_for("Apply for a county food handler's card", "Northshire County, Health Code 7.2 (northshire/food-card)")
permit = entries_for("Get a permit", "Town of Millbrook, Bylaw (millbrook/permit)")
log = entries_for("Keep a log", "Republic of Arden, Act (national/log)")

# A new definition covers a short job, and then a new rule begins.
short = {"start": "2027-06-28", "answers": {HOURS: 15, BORN: "1990-05-05"}}
JULY, DUE = "Thu 2027-07-01  BEGINS", "Due Sat 2027-07-31, 30 days after it begins."
SEPTEMBER = statement("Wed 2027-09-01  BEGINS", "Due Wed 2027-09-01, on the day it begins.")
expect_changes([pension(JULY, DUE), SEPTEMBER], "2027-12-31", **short)
expect_changes([pension(JULY, DUE)], "2027-07-01", **short)
expect_changes([], "2027-06-30", **short)

# With no birth date. The checklist asks for it only while early shifts are possible.
unsure = [pension("Thu 2027-07-01  MAY BEGIN", DUE, "Needs an answer: When was the worker born?")]
later = f'\nQUESTIONS FOR LATER\n-   When was the worker born?\n    Answer "{BORN}" with a date, as "YYYY-MM-DD".\n'
expect_changes(unsure, "2027-07-01", start="2027-06-28", answers={HOURS: 15})
expect_changes(unsure, "2027-07-01", later, start="2027-06-28", answers={HOURS: 15, EARLY: False})

# The worker turns 18.
expect_changes([
    youth("Sun 2027-08-15  ENDS", "You answered: When was the worker born? 2009-08-15"),
    pension("Sun 2027-08-15  BEGINS", "Due Tue 2027-09-14, 30 days after it begins."),
], "2027-08-31", answers={EARLY: True, BORN: "2009-08-15"})
expect_changes([
    pension("Sun 2026-03-01  BEGINS", "Due Tue 2026-03-31, 30 days after it begins.", "OVERDUE."),
], "2026-12-31", start="2026-02-02", answers={EARLY: False, BORN: "2008-02-29"})

# The pension is late, or done.
expect_changes([pension(JULY, DUE, "OVERDUE."), SEPTEMBER], "2027-12-31", today="2027-08-02", **short)
done = {"national/pension": "2027-07-20"}
expect_changes([pension(JULY, "Done on Tue 2027-07-20."), SEPTEMBER], "2027-12-31", today="2027-08-02", done=done, **short)

# A permit replaces the card during May.
rule = {
    "id": "millbrook/permit", "title": "Get a permit", "source": "Bylaw",
    "in_force": {"from": "2027-05-01", "through": "2027-05-31"}, "when": {"answer": [EARLY, "yes"]},
    "due": {"from": "start", "plus": {"business_days": 5}}, "replaces": ["northshire/food-card"],
}
NEEDS = "Needs an answer: Will any shift begin before 6 a.m.?"
PERMIT_DUE, CARD_DUE = (f"Due {day}, 5 business days after it begins." for day in ["Sat 2027-05-08", "Tue 2027-06-08"])
LAPSED = permit("Tue 2027-06-01  ENDS", "It's no longer in force.")
expect_changes([
    permit("Sat 2027-05-01  MAY BEGIN", PERMIT_DUE, "This date has passed.", NEEDS),
    card("Sat 2027-05-01  MAY END", NEEDS),
    LAPSED,
    card("Tue 2027-06-01  BEGINS", CARD_DUE, "It may have begun sooner."),
], "2027-06-30", rules=[rule])
expect_changes([
    permit("Sat 2027-05-01  BEGINS", PERMIT_DUE, "OVERDUE."),
    card("Sat 2027-05-01  ENDS", 'Replaced by "Get a permit" (millbrook/permit).'),
    LAPSED,
    card("Tue 2027-06-01  BEGINS", CARD_DUE),
], "2027-06-30", rules=[rule], answers={EARLY: True})
expect_changes([], "2027-06-30", rules=[rule], answers={EARLY: False})

# A new rule counts from a step.
rule = {
    "id": "national/log", "title": "Keep a log", "source": "Act", "in_force": {"from": "2027-05-03"},
    "due": {"from": {"step": "national/register"}, "plus": {"days": 7}},
}
for done, notes in [
    ({}, [
        'Due 7 days after "Register as an employer", or counting from the day it begins if that\'s later.',
        'It has no date until "Register as an employer" (national/register) is surely finished.',
    ]),
    ({"national/register": "2027-02-12"}, ["Due Mon 2027-05-10, 7 days after it begins.", "OVERDUE."]),
    ({"national/register": "2027-05-06"}, ['Due Thu 2027-05-13, 7 days after "Register as an employer".']),
]:
    expect_changes([log("Mon 2027-05-03  BEGINS", *notes)], "2027-06-30", today="2027-05-11", rules=[rule], done=done)

# A second version overlaps the first from November.
rule = {"id": "northshire/pay-statement", "title": "Pay", "source": "Act", "in_force": {"from": "2027-11-01"}, "due": {"from": "start"}}
expect_changes([SEPTEMBER], "2027-10-31", rules=[rule])
for through in ["2027-11-01", "2027-12-31"]:
    result = run(through, rules=[rule])
    assert (result.returncode, result.stdout) == (4, "") and "2027-11-01" in result.stderr and rule["id"] in result.stderr, result

# The ends of the range.
for through in ["2027-02-28", "2027-02-30", "2032-08-22"]:
    result = run(through)
    assert (result.returncode, result.stdout) == (2, ""), result
expect_changes([], "2027-03-01")
expect_changes([SEPTEMBER], "2032-08-21")

# Without the option, the changes go through today.
LATE_SEPTEMBER = statement("Wed 2027-09-01  BEGINS", "Due Wed 2027-09-01, on the day it begins.", "OVERDUE.")
expect_changes([pension(JULY, DUE, "OVERDUE."), LATE_SEPTEMBER], None, today="2027-10-01", **short)
expect_changes([pension(JULY, DUE)], None, today="2027-07-01", **short)
expect_changes([], None, today="2027-06-30", **short)
expect_changes([], None, today="2027-06-01", **short)
expect_changes([pension(JULY, DUE, "OVERDUE.")], "2027-07-15", today="2027-10-01", **short)
expect_changes(unsure, None, later, today="2027-07-01", start="2027-06-28", answers={HOURS: 15, EARLY: False})

# So the overlap in November matters once it has come.
expect_changes([LATE_SEPTEMBER], None, today="2027-10-31", rules=[rule])
result = run(None, today="2027-11-01", rules=[rule])
assert (result.returncode, result.stdout) == (4, "") and "2027-11-01" in result.stderr, result
result = run("2027-03-01", today="2027-11-01", rules=[rule])
assert result.returncode == 0 and result.stdout.endswith("\nCHANGES AHEAD (0)\n"), result

# They stop 2,000 days after the start.
LOG = {"id": "national/log", "title": "Keep a log", "source": "Act", "due": {"from": "start"}}
rules = [LOG | {"in_force": {"from": "2032-08-21"}}, LOG | {"id": "national/diary", "in_force": {"from": "2032-08-22"}}]
expect_changes([
    LATE_SEPTEMBER,
    log("Sat 2032-08-21  BEGINS", "Due Sat 2032-08-21, on the day it begins.", "OVERDUE."),
], None, today="2035-01-01", rules=rules, answers={BORN: "1990-05-05"})

# A new version of the wage report shortens its deadline.
REPORT = {"id": "national/wage-report", "title": "File a report", "source": "Act", "when": {"term": "national/employee"}}
report = entries_for("File a report", "Republic of Arden, Act (national/wage-report)")
first = REPORT | {"in_force": {"through": "2027-03-14"}, "due": {"from": {"answer": PAYDAY}, "plus": {"days": 30}}}
second = REPORT | {"in_force": {"from": "2027-03-15"}, "due": {"from": {"answer": PAYDAY}, "plus": {"days": 3}}}
versions = {"today": "2027-04-10", "without": REPORT["id"], "rules": [first, second]}
paid = versions | {"answers": {PAYDAY: "2027-03-31"}}
SOONER = "The records don't say which deadline binds you, so meet the sooner."
AFTER_PAYDAY = '3 days after the date that answers "When is the first payday?"'
OR_LATER, NEEDS_PAYDAY = "or counting from the day it begins if that's later", "Needs an answer: When is the first payday?"
assert "[ ] Fri 2027-04-30  File a report\n" in run("2027-06-30", **paid).stdout
expect_changes([
    report("Mon 2027-03-15  NEW DEADLINE", f"Due Sat 2027-04-03, {AFTER_PAYDAY}.", "This date has passed.", SOONER),
], "2027-06-30", **paid)
expect_changes([
    report("Mon 2027-03-15  NEW DEADLINE", f"Due {AFTER_PAYDAY}, {OR_LATER}.", SOONER, NEEDS_PAYDAY),
], "2027-06-30", **versions)
expect_changes([], "2027-06-30", done={REPORT["id"]: "2027-04-02"}, **paid)
expect_changes([], "2027-06-30", **paid | {"rules": [first, second | {"title": "Report", "due": first["due"]}]})

# A new version is due sooner, and has another condition.
first = LOG | {"in_force": {"through": "2027-03-09"}, "when": {"answer": [HOURS, {"at_least": 20}]}, "due": {"from": "start", "plus": {"days": 90}}}
second = LOG | {"in_force": {"from": "2027-03-10"}, "when": {"answer": [HOURS, {"at_least": 12}]}}
THAT_DAY = "Due Wed 2027-03-10, on the day it begins."
for hours, entries in [
    (None, [log("Wed 2027-03-10  NEW DEADLINE", THAT_DAY, SOONER, "Needs an answer: How many hours a week is the job?")]),
    (25, [log("Wed 2027-03-10  NEW DEADLINE", THAT_DAY, SOONER)]),
    (15, [log("Wed 2027-03-10  BEGINS", THAT_DAY)]),
    (10, []),
]:
    expect_changes(entries, "2027-03-31", today="2027-03-05", rules=[first, second], answers={HOURS: hours})
expect_changes([
    log("Wed 2027-03-10  MAY END", THAT_DAY, SOONER, NEEDS),
], "2027-03-31", today="2027-03-05", rules=[first, second | {"when": {"answer": [EARLY, "yes"]}}], answers={HOURS: 25})

# A rule counts from a step that begins later.
rule = {"id": "northshire/copy", "title": "File a copy", "source": "Act", "due": {"from": {"step": "northshire/pay-statement"}, "plus": {"days": 5}}}
page = run("2027-12-31", today="2027-09-20", rules=[rule]).stdout
assert LATE_SEPTEMBER in page and "You don't have to do" not in page, page
assert """
[ ] (no date)       File a copy
    Due 5 days after "Give the worker a pay range statement".
    "Give the worker a pay range statement" isn't required on the start date, so ask the authority for a date.
    Source""" in page, page

# A rule that begins in September is due before its event.
BEGINS, THAT_DAY = "Wed 2027-09-01  BEGINS", "Due Wed 2027-09-01, on the day it begins."
rule = LOG | {"in_force": {"from": "2027-09-01"}, "due": {"from": "start", "plus": {"days": -14}}}
for today in ["2027-08-20", "2027-09-01"]:
    expect_changes([log(BEGINS, THAT_DAY), SEPTEMBER], "2027-09-30", today=today, rules=[rule])
expect_changes([log(BEGINS, THAT_DAY, "OVERDUE."), LATE_SEPTEMBER], "2027-09-30", today="2027-09-02", rules=[rule])

rule["due"]["from"] = {"answer": PAYDAY}
BEFORE_PAYDAY = '14 days before the date that answers "When is the first payday?"'
for payday, notes in [
    ("2027-09-10", [THAT_DAY]),
    ("2027-09-20", [f"Due Mon 2027-09-06, {BEFORE_PAYDAY}."]),
    (None, [f"Due {BEFORE_PAYDAY}, {OR_LATER}.", NEEDS_PAYDAY]),
]:
    expect_changes([log(BEGINS, *notes), SEPTEMBER], "2027-09-30", today="2027-08-20", rules=[rule], answers={PAYDAY: payday})
