#!/usr/bin/env python3
# Runs the built program, $PROGRAM, on the demo's rules and bakery job. Each case gives the whole
# numbered list of questions, with the line of each one that's urgent.
import re

from harness import BAKERY, bakery, page_of

HEADING = "\nQUESTIONS, MOST USEFUL FIRST\n"

DIRECTS = "Will you decide how and when the work is done?"
TRADE = "What kind of business is it?"
HOURS = "How many hours a week is the job?"
BORN = "When was the worker born?"
PAYDAY = "When is the first payday?"
DRIVES = "Will the worker drive for you?"
EARLY = "Will any shift begin before 6 a.m.?"

REGISTER = '\n    Urgent: "Register as an employer" may be due Fri 2027-02-19.'
PERMIT = '\n    Urgent: "Get a permit for a minor\'s early shifts" may be due Wed 2027-02-24.'
LICENCE = '\n    Urgent: "Check the worker\'s driving licence" may be due Mon 2027-03-01.'
PENSION = '\n    Urgent: "Enrol the worker in a pension" may be due Wed 2027-03-31.'


def expect_questions(expected, today, through=None, **job):
    page = page_of(bakery(**job), today, through)
    section = page.split(HEADING)[1].split("\nCHANGES AHEAD")[0]
    listed = re.sub(r"    (Settles|Needs other answers) .*\n    Answer .*\n", "", section)
    assert listed == "".join(f"{number}.  {lines}\n" for number, lines in enumerate(expected, 1)), page
    return page


# The youth permit is 8 days off, then 7, and then past. The pension is later, so it isn't named.
before = expect_questions([BORN, PAYDAY, EARLY], "2027-02-16")
page = expect_questions([BORN + PERMIT, EARLY + PERMIT, PAYDAY], "2027-02-17")
assert page.split(HEADING)[0] == before.split(HEADING)[0].replace("Tue 2027-02-16", "Wed 2027-02-17"), page
assert f"""
2.  {EARLY}{PERMIT}
    Settles 0 to 1 of the 1 item waiting for it, depending on the answer.
    Answer "millbrook/early-shifts" with true or false.
""" in page, page
expect_questions([BORN + PERMIT, EARLY + PERMIT, PAYDAY], "2027-03-24")

# The permit is ruled out, or done.
no_early_shifts = {"millbrook/early-shifts": False}
expect_questions([BORN, PAYDAY], "2027-03-23", answers=no_early_shifts)
expect_questions([BORN + PENSION, PAYDAY], "2027-03-24", answers=no_early_shifts)
expect_questions([BORN, PAYDAY], "2027-02-25", done={"millbrook/youth-permit": "2027-02-20"})

# Driving is unanswered.
may_drive = {"national/drives": None}
expect_questions([BORN + PERMIT, EARLY + PERMIT, DRIVES + LICENCE, PAYDAY], "2027-02-25", answers=may_drive)
expect_questions([BORN + PERMIT, EARLY + PERMIT, PAYDAY, DRIVES], "2027-02-17", answers=may_drive)

# Nothing is answered.
nothing = dict.fromkeys(BAKERY["answers"])
rest = [BORN + PERMIT, EARLY + PERMIT, TRADE, DRIVES, HOURS, PAYDAY]
expect_questions([DIRECTS + REGISTER, *rest], "2027-02-17", answers=nothing)

# The question that could settle the most stays first when it isn't urgent (rule 6 in NOTES.md).
expect_questions([DIRECTS, *rest], "2027-02-17", answers=nothing, done={"national/register": "2027-02-12"})

# A change ahead that's due in 3 days makes nothing urgent.
short = no_early_shifts | {"national/weekly-hours": 15}
page = expect_questions([PAYDAY], "2027-07-28", through="2027-07-01", answers=short, start_date="2027-06-28")
assert page.endswith(f"""
CHANGES AHEAD (1)
Thu 2027-07-01  MAY BEGIN  Enrol the worker in a pension
    Due Sat 2027-07-31, 30 days after it begins.
    Needs an answer: {BORN}
    Source: Republic of Arden, Pensions Act s. 2 (national/pension)

QUESTIONS FOR LATER
-   {BORN}
    Answer "national/birth-date" with a date, as "YYYY-MM-DD".
"""), page
