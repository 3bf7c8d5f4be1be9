#!/usr/bin/env python3
# Runs the built program, $PROGRAM, on far more rules than a workplace would have, and checks a long
# chain of deadlines against Python's calendar, the urgent questions, and then 2,000 days of changes.
# An argument sets the number of rules.
import datetime
import random
import re
import sys

from harness import headlines, page_of

RULE_COUNT = int(sys.argv[1]) if len(sys.argv) > 1 else 2000
QUESTION_COUNT = RULE_COUNT // 10
WEEKDAYS = ["monday", "tuesday", "wednesday", "thursday", "friday", "saturday", "sunday"]
START = datetime.date(2027, 3, 1)
JOB = {"address": "Here", "start_date": str(START)}
random.seed(1)


def empty_rulebook(authority):
    holidays = [str(START + datetime.timedelta(random.randint(-400, 400))) for _ in range(40)]
    calendar = {"from": "2000-01-01", "through": "2099-12-31", "weekend": random.sample(WEEKDAYS, 2), "holidays": holidays}
    return {"authority": authority, "name": authority, "calendar": calendar, "definitions": [], "rules": []}


def add_business_days(calendar, day, count):
    for _ in range(abs(count)):
        step = datetime.timedelta(1 if count > 0 else -1)
        day += step
        while WEEKDAYS[day.weekday()] in calendar["weekend"] or str(day) in calendar["holidays"]:
            day += step
    return day


areas = [f"area-{number}" for number in range(9)]
books = [empty_rulebook(authority) for authority in ["national"] + areas]
books[0]["questions"] = [
    {"id": f"national/q{number}", "text": f"Q{number}?", "kind": {"number": {"min": 0, "max": 100}}}
    for number in range(QUESTION_COUNT)
]

# Each link of the chain applies, and has a rule beside it that waits for an answer.
expected, event, day = [], "start", START
for number in range(RULE_COUNT // 2):
    book, count = random.choice(books), random.randint(-10, 10)
    link, term, extra = (f"{book['authority']}/{name}-{number}" for name in ["link", "term", "extra"])
    due = {"from": event, "plus": {"business_days": count}}
    means = {"answer": [f"national/q{number % QUESTION_COUNT}", {"at_least": random.randint(1, 100)}]}
    book["definitions"].append({"id": term, "means": means})
    book["rules"].append({"id": link, "title": link, "source": "Act", "due": due})
    book["rules"].append({"id": extra, "title": extra, "source": "Act", "due": due, "when": {"term": term}})

    event, day = {"step": link}, add_business_days(book["calendar"], day, count)
    expected += [f"[ ] {day:%a %F}  {link}", f"[?] {day:%a %F}  {extra}"]

page = page_of(JOB, books=books, addresses={"Here": areas}, timeout=120)
last_page = page_of(JOB, "9999-12-31", books=books, addresses={"Here": areas}, timeout=120)

assert sorted(headlines(page)) == sorted(expected)
assert page.count("Settles 5 of the 5 items") == QUESTION_COUNT

# On the last day there is, every question is urgent for the first entry that needs it. They tie in
# their counts, so they're in order of date, and then as published.
urgent = {}
for weekday, date, title, number in re.findall(r"\[\?\] (\w+) (\S+)  (.*)\n(?:    .*\n)*?    Needs an answer: Q(\d+)", last_page):
    urgent.setdefault(number, (date, int(number), f'Q{number}?\n    Urgent: "{title}" may be due {weekday} {date}.'))
assert len(urgent) == QUESTION_COUNT
assert re.findall(r"Q\d+\?\n    Urgent: .*", last_page) == [lines for _, _, lines in sorted(urgent.values())]

# As many rules again, each in force for 500 days, so that there are changes on every day.
book, expected = empty_rulebook("national"), []
for number in range(RULE_COUNT):
    name, first = f"national/rule-{number}", START + datetime.timedelta(1 + number % 2000)
    last = first + datetime.timedelta(499)
    due = {"from": "start", "plus": {"business_days": 5}}
    book["rules"].append({"id": name, "title": name, "source": "Act", "in_force": {"from": str(first), "through": str(last)}, "due": due})
    deadline = add_business_days(book["calendar"], first, 5)
    expected.append((first, name, "BEGINS", f"Due {deadline:%a %F}, 5 business days after it begins."))
    expected.append((last + datetime.timedelta(1), name, "ENDS", "It's no longer in force."))

through = START + datetime.timedelta(2000)
page = page_of(JOB, START, through, books=[book], addresses={"Here": []}, timeout=120)

entries = [f"{day:%a %F}  {turn}  {name}\n    {note}\n    Source: national, Act ({name})\n" for day, name, turn, note in sorted(expected) if day <= through]
assert page.endswith(f"\nCHANGES AHEAD ({len(entries)})\n{''.join(entries)}")
