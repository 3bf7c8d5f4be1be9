#!/usr/bin/env python3
# Runs the built program, $PROGRAM, against the demo's services. The dates were worked out by hand.
import json
import os
import pathlib
import subprocess
import sys

DEMO = pathlib.Path(__file__).resolve().parent.parent / "demo"
sys.path.insert(0, str(DEMO))
import services


def checklist(job, environment, today="2027-02-15"):
    command = [os.environ["PROGRAM"], "-", "--today", today]
    return subprocess.check_output(command, input=json.dumps(job), env=environment, text=True, timeout=60)


def expect_items(page, expected):
    assert [line for line in page.splitlines() if line.startswith("[")] == expected, page


with services.serving() as environment:
    job = json.loads((DEMO / "bakery.json").read_text())
    page = checklist(job, environment)
    expect_items(page, [
        "[ ] Fri 2027-02-19  Register as an employer",
        "[ ] Mon 2027-03-08  Open a wage tax account",
        "[ ] Tue 2027-03-09  Apply for a county food handler's card",
        "[ ] (no date)       File the first wage report",
        "[?] Wed 2027-02-24  Get a permit for a minor's early shifts",
        "[?] Wed 2027-03-31  Enrol the worker in a pension",
        "[-] Notify the Food Agency of a food handler",
        "[-] Check the worker's driving licence",
        "[-] Give the worker a pay range statement",
    ])
    assert "1.  When was the worker born?" in page, page

    # The owner registers early, and answers the first two questions.
    job["answers"] |= {"national/birth-date": "2009-03-01", "national/first-payday": "2027-03-25"}
    job["done"] = {"national/register": "2027-02-12"}
    page = checklist(job, environment)
    expect_items(page, [
        "[ ] Mon 2027-03-01  Open a wage tax account",
        "[ ] Tue 2027-03-09  Apply for a county food handler's card",
        "[ ] Wed 2027-03-31  Enrol the worker in a pension",
        "[ ] Thu 2027-04-01  File the first wage report",
        "[x] Fri 2027-02-12  Register as an employer",
        "[-] Notify the Food Agency of a food handler",
        "[-] Check the worker's driving licence",
        "[-] Get a permit for a minor's early shifts",
        "[-] Give the worker a pay range statement",
    ])
    assert page.endswith("No questions are open.\n"), page

    # A definition changes in July.
    job["answers"]["national/weekly-hours"] = 15
    assert "[-] Enrol" in checklist(job | {"start_date": "2027-06-30"}, environment)
    assert "[ ] Sat 2027-07-31  Enrol" in checklist(job | {"start_date": "2027-07-01"}, environment)

    # Outside the county, nothing replaces the national notice.
    assert "[ ] Mon 2027-03-15  Notify" in checklist(job | {"address": "1 Capital Square"}, environment)

    # A birth date after the start date is pointed out, and judged like any other.
    job = json.loads((DEMO / "bakery.json").read_text())

    def page_with(answers):
        return checklist(job | {"answers": job["answers"] | answers}, environment, today="2027-04-15")

    newborn = page_with({"national/birth-date": "2027-03-01"})
    assert "Check this:" not in newborn + page_with({"national/first-payday": "2027-03-31"})
    for born in ["2090-05-05", "2027-03-02"]:
        lines = newborn.replace("born? 2027-03-01", f"born? {born}").splitlines()
        assert lines[3].startswith("Rules from:")
        lines.insert(4, f"Check this: When was the worker born? {born} is after the start date.")
        page = page_with({"national/birth-date": born})
        assert page.splitlines() == lines, page
