#!/usr/bin/env python3
# Runs the built program, $PROGRAM, against the demo's services. The dates were worked out by hand.
from harness import BORN, HOURS, PAYDAY, REGISTER, bakery, headlines, page_of

TODAY = "2027-02-15"

page = page_of(bakery(), TODAY)
assert headlines(page) == [
    "[ ] Fri 2027-02-19  Register as an employer",
    "[ ] Mon 2027-03-08  Open a wage tax account",
    "[ ] Tue 2027-03-09  Apply for a county food handler's card",
    "[ ] (no date)       File the first wage report",
    "[?] Wed 2027-02-24  Get a permit for a minor's early shifts",
    "[?] Wed 2027-03-31  Enrol the worker in a pension",
    "[-] Notify the Food Agency of a food handler",
    "[-] Check the worker's driving licence",
    "[-] Give the worker a pay range statement",
], page
assert "1.  When was the worker born?" in page, page

# The owner registers early, and answers the first two questions.
job = bakery({BORN: "2009-03-01", PAYDAY: "2027-03-25"}, done={REGISTER: "2027-02-12"})
page = page_of(job, TODAY)
assert headlines(page) == [
    "[ ] Mon 2027-03-01  Open a wage tax account",
    "[ ] Tue 2027-03-09  Apply for a county food handler's card",
    "[ ] Wed 2027-03-31  Enrol the worker in a pension",
    "[ ] Thu 2027-04-01  File the first wage report",
    "[x] Fri 2027-02-12  Register as an employer",
    "[-] Notify the Food Agency of a food handler",
    "[-] Check the worker's driving licence",
    "[-] Get a permit for a minor's early shifts",
    "[-] Give the worker a pay range statement",
], page
assert page.endswith("No questions are open.\n"), page

# A definition changes in July.
job["answers"][HOURS] = 15
assert "[-] Enrol" in page_of(job | {"start_date": "2027-06-30"}, TODAY)
assert "[ ] Sat 2027-07-31  Enrol" in page_of(job | {"start_date": "2027-07-01"}, TODAY)

# Outside the county, nothing replaces the national notice.
assert "[ ] Mon 2027-03-15  Notify" in page_of(job | {"address": "1 Capital Square"}, TODAY)

# A birth date after the start date is pointed out, and judged like any other.
newborn = page_of(bakery({BORN: "2027-03-01"}), "2027-04-15")
assert "Check this:" not in newborn + page_of(bakery({PAYDAY: "2027-03-31"}), "2027-04-15")
for born in ["2090-05-05", "2027-03-02"]:
    lines = newborn.replace("born? 2027-03-01", f"born? {born}").splitlines()
    assert lines[3].startswith("Rules from:")
    lines.insert(4, f"Check this: When was the worker born? {born} is after the start date.")
    page = page_of(bakery({BORN: born}), "2027-04-15")
    assert page.splitlines() == lines, page
