#!/usr/bin/env python3
# Runs the built program, $PROGRAM, on the demo's rules and bakery job, with and without --through.
# Each case lists all of its changes, and the dates were worked out by hand. Every test_ function is run.
from harness import (
    BORN, EARLY, HOURS, IF_EARLY, LOG, PAYDAY, PERMIT, REGISTER,
    bakery, demo_books, demo_rule, due, expect_refusal, page_of, run,
)

AHEAD, SINCE = "CHANGES AHEAD", "CHANGES SINCE THE START DATE"
JUNE = "2027-06-01"


def expect_changes(entries, through=None, today=JUNE, job=bakery(), rules=[], later=""):
    """Expects the checklist, and then just these entries. Returns the checklist."""
    books = demo_books(*rules)

    # No day but the start date is looked at here, so this gives the checklist alone.
    checklist = page_of(job, today, job["start_date"], books).removesuffix(f"\n{AHEAD} (0)\n")

    section = f"\n{AHEAD if through else SINCE} ({len(entries)})\n{''.join(entries)}{later}" if through or entries else ""
    page = page_of(job, today, through, books)
    assert page == checklist + section, page

    # Leaving out the option changes which days are looked at, but mustn't change the checklist.
    if through:
        assert page_of(job, today, None, books).partition(f"\n{SINCE}")[0] == checklist

    return checklist


def entries_for(title, source):
    return lambda day_and_kind, *notes: "\n    ".join([f"{day_and_kind}  {title}", *notes, f"Source: {source}\n"])


pension = entries_for("Enrol the worker in a pension", "Republic of Arden, Pensions Act s. 2 (national/pension)")
statement = entries_for("Give the worker a pay range statement", "Northshire County, Fair Pay Order 3 (northshire/pay-statement)")
youth = entries_for("Get a permit for a minor's early shifts", "Town of Millbrook, Bylaw 22 (millbrook/youth-permit)")
card = entries_for("Apply for a county food handler's card", "Northshire County, Health Code 7.2 (northshire/food-card)")
permit = entries_for("Get a permit", "Town of Millbrook, Bylaw (millbrook/permit)")
log = entries_for("Keep a log", "Republic of Arden, Act (national/log)")
register = entries_for("Register as an employer", "Republic of Arden, Payroll Act s. 4 (national/register)")
report = entries_for("File a report", "Republic of Arden, Act (national/wage-report)")

SOONER = "The records don't say which deadline binds you, so meet the sooner."
OR_LATER = "or counting from the day it begins if that's later"
NEEDS_EARLY = "Needs an answer: Will any shift begin before 6 a.m.?"
NEEDS_PAYDAY = "Needs an answer: When is the first payday?"
UNTIL_REGISTERED = [
    f'Due 7 days after "Register as an employer", {OR_LATER}.',
    'It has no date until "Register as an employer" (national/register) is surely finished.',
]

# In the demo, the county's pay statement begins in September.
STATEMENT = statement("Wed 2027-09-01  BEGINS", "Due Wed 2027-09-01, on the day it begins.")
LATE_STATEMENT = statement("Wed 2027-09-01  BEGINS", "Due Wed 2027-09-01, on the day it begins.", "OVERDUE.")


def short_job(answers={BORN: "1990-05-05"}, **fields):
    """A job of 15 hours a week, which the demo's pension covers from July if the worker is an adult."""
    return bakery({HOURS: 15} | answers, start_date="2027-06-28", **fields)


PENSION_DUE = "Due Sat 2027-07-31, 30 days after it begins."
PENSION = pension("Thu 2027-07-01  BEGINS", PENSION_DUE)
LATE_PENSION = pension("Thu 2027-07-01  BEGINS", PENSION_DUE, "OVERDUE.")


# ## Duties that begin and end

def test_a_new_definition_and_a_new_rule():
    expect_changes([PENSION, STATEMENT], "2027-12-31", job=short_job())
    expect_changes([PENSION], "2027-07-01", job=short_job())
    expect_changes([], "2027-06-30", job=short_job())


def test_a_question_for_later():
    """The checklist asks for the birth date only while early shifts are possible."""
    unsure = [pension("Thu 2027-07-01  MAY BEGIN", PENSION_DUE, "Needs an answer: When was the worker born?")]
    later = f'\nQUESTIONS FOR LATER\n-   When was the worker born?\n    Answer "{BORN}" with a date, as "YYYY-MM-DD".\n'
    expect_changes(unsure, "2027-07-01", job=short_job({}))
    expect_changes(unsure, "2027-07-01", job=short_job({EARLY: False}), later=later)
    expect_changes(unsure, today="2027-07-01", job=short_job({EARLY: False}), later=later)


def test_the_worker_turns_18():
    expect_changes([
        youth("Sun 2027-08-15  ENDS", "You answered: When was the worker born? 2009-08-15"),
        pension("Sun 2027-08-15  BEGINS", "Due Tue 2027-09-14, 30 days after it begins."),
    ], "2027-08-31", job=bakery({EARLY: True, BORN: "2009-08-15"}))
    expect_changes([
        pension("Sun 2026-03-01  BEGINS", "Due Tue 2026-03-31, 30 days after it begins.", "OVERDUE."),
    ], "2026-12-31", job=bakery({EARLY: False, BORN: "2008-02-29"}, start_date="2026-02-02"))


def test_a_permit_replaces_the_card_during_may():
    may = {"in_force": {"from": "2027-05-01", "through": "2027-05-31"}}
    rules = [PERMIT | may | IF_EARLY | due("start", business_days=5) | {"replaces": ["northshire/food-card"]}]
    permit_due, card_due = (f"Due {day}, 5 business days after it begins." for day in ["Sat 2027-05-08", "Tue 2027-06-08"])
    lapsed = permit("Tue 2027-06-01  ENDS", "It's no longer in force.")
    expect_changes([
        permit("Sat 2027-05-01  MAY BEGIN", permit_due, "This date has passed.", NEEDS_EARLY),
        card("Sat 2027-05-01  MAY END", NEEDS_EARLY),
        lapsed,
        card("Tue 2027-06-01  BEGINS", card_due, "It may have begun sooner."),
    ], "2027-06-30", rules=rules)
    expect_changes([
        permit("Sat 2027-05-01  BEGINS", permit_due, "OVERDUE."),
        card("Sat 2027-05-01  ENDS", 'Replaced by "Get a permit" (millbrook/permit).'),
        lapsed,
        card("Tue 2027-06-01  BEGINS", card_due),
    ], "2027-06-30", job=bakery({EARLY: True}), rules=rules)
    expect_changes([], "2027-06-30", job=bakery({EARLY: False}), rules=rules)


def test_a_finished_replacement_lapses():
    rules = [PERMIT | {"in_force": {"through": "2027-03-31"}, "replaces": [REGISTER]}]
    checklist = expect_changes([
        permit("Thu 2027-04-01  ENDS", "It's no longer in force.", "Done on Sat 2027-02-20."),
        register("Thu 2027-04-01  BEGINS", "Due Thu 2027-04-01, on the day it begins.", "OVERDUE."),
    ], today="2027-04-02", job=bakery(done={PERMIT["id"]: "2027-02-20"}), rules=rules)
    assert '[-] Register as an employer\n    Replaced by "Get a permit" (millbrook/permit).\n' in checklist, checklist
    assert """
[ ] Mon 2027-03-08  Open a wage tax account
    Due 10 business days after "Register as an employer".
    OVERDUE.
""" in checklist, checklist


# ## When they're due

def test_a_duty_is_late_or_done():
    expect_changes([LATE_PENSION, STATEMENT], "2027-12-31", "2027-08-02", short_job())
    done = pension("Thu 2027-07-01  BEGINS", "Done on Tue 2027-07-20.")
    expect_changes([done, STATEMENT], "2027-12-31", "2027-08-02", short_job(done={"national/pension": "2027-07-20"}))


def test_a_new_rule_counts_from_a_step():
    rules = [LOG | {"in_force": {"from": "2027-05-03"}} | due({"step": REGISTER}, days=7)]
    for done, notes in [
        ({}, UNTIL_REGISTERED),
        ({REGISTER: "2027-02-12"}, ["Due Mon 2027-05-10, 7 days after it begins.", "OVERDUE."]),
        ({REGISTER: "2027-05-06"}, ['Due Thu 2027-05-13, 7 days after "Register as an employer".']),
    ]:
        expect_changes([log("Mon 2027-05-03  BEGINS", *notes)], "2027-06-30", "2027-05-11", bakery(done=done), rules)


def test_a_rule_counts_from_a_step_that_begins_later():
    rule = {"id": "northshire/copy", "title": "File a copy", "source": "Act"} | due({"step": "northshire/pay-statement"}, days=5)
    page = page_of(bakery(), "2027-09-20", "2027-12-31", demo_books(rule))
    assert LATE_STATEMENT in page and "You don't have to do" not in page, page
    assert """
[ ] (no date)       File a copy
    Due 5 days after "Give the worker a pay range statement".
    "Give the worker a pay range statement" isn't required on the start date, so ask the authority for a date.
    Source""" in page, page


def test_a_new_rule_is_due_before_its_event():
    from_september = LOG | {"in_force": {"from": "2027-09-01"}}
    begins, that_day = "Wed 2027-09-01  BEGINS", "Due Wed 2027-09-01, on the day it begins."

    before_start = [from_september | due("start", days=-14)]
    for today in ["2027-08-20", "2027-09-01"]:
        expect_changes([log(begins, that_day), STATEMENT], "2027-09-30", today, rules=before_start)
    expect_changes([log(begins, that_day, "OVERDUE."), LATE_STATEMENT], "2027-09-30", "2027-09-02", rules=before_start)

    before_payday = [from_september | due({"answer": PAYDAY}, days=-14)]
    words = '14 days before the date that answers "When is the first payday?"'
    for payday, notes in [
        ("2027-09-10", [that_day]),
        ("2027-09-20", [f"Due Mon 2027-09-06, {words}."]),
        (None, [f"Due {words}, {OR_LATER}.", NEEDS_PAYDAY]),
    ]:
        expect_changes([log(begins, *notes), STATEMENT], "2027-09-30", "2027-08-20", bakery({PAYDAY: payday}), before_payday)


# ## New versions

def log_versions(first, second):
    """The log has a new version from 10 March."""
    return [LOG | {"in_force": {"through": "2027-03-09"}} | first, LOG | {"in_force": {"from": "2027-03-10"}} | second]


def test_a_new_version_shortens_a_deadline():
    wage_report = demo_rule("national/wage-report") | {"title": "File a report", "source": "Act"}
    first = wage_report | {"in_force": {"through": "2027-03-14"}} | due({"answer": PAYDAY}, days=30)
    second = wage_report | {"in_force": {"from": "2027-03-15"}} | due({"answer": PAYDAY}, days=3)
    days, paid = {"through": "2027-06-30", "today": "2027-04-10"}, bakery({PAYDAY: "2027-03-31"})
    words = '3 days after the date that answers "When is the first payday?"'

    checklist = expect_changes([
        report("Mon 2027-03-15  NEW DEADLINE", f"Due Sat 2027-04-03, {words}.", "This date has passed.", SOONER),
    ], **days, job=paid, rules=[first, second])
    assert "[ ] Fri 2027-04-30  File a report\n" in checklist, checklist
    expect_changes([
        report("Mon 2027-03-15  NEW DEADLINE", f"Due {words}, {OR_LATER}.", SOONER, NEEDS_PAYDAY),
    ], **days, rules=[first, second])
    expect_changes([], **days, job=paid | {"done": {wage_report["id"]: "2027-04-02"}}, rules=[first, second])
    expect_changes([], **days, job=paid, rules=[first, second | {"title": "Report", "due": first["due"]}])


def test_a_new_version_is_due_sooner_and_has_another_condition():
    first = {"when": {"answer": [HOURS, {"at_least": 20}]}} | due("start", days=90)
    second = {"when": {"answer": [HOURS, {"at_least": 12}]}}
    that_day = "Due Wed 2027-03-10, on the day it begins."
    for hours, entries in [
        (None, [log("Wed 2027-03-10  NEW DEADLINE", that_day, SOONER, "Needs an answer: How many hours a week is the job?")]),
        (25, [log("Wed 2027-03-10  NEW DEADLINE", that_day, SOONER)]),
        (15, [log("Wed 2027-03-10  BEGINS", that_day)]),
        (10, []),
    ]:
        expect_changes(entries, "2027-03-31", "2027-03-05", bakery({HOURS: hours}), log_versions(first, second))
    expect_changes([
        log("Wed 2027-03-10  MAY END", that_day, SOONER, NEEDS_EARLY),
    ], "2027-03-31", "2027-03-05", bakery({HOURS: 25}), log_versions(first, IF_EARLY))


def test_a_new_version_settles_that_a_duty_applies():
    rules = log_versions(IF_EARLY | due("start", days=90), due("start", days=2))
    expect_changes([
        log("Wed 2027-03-10  BEGINS", "Due Fri 2027-03-12, 2 days after it begins.", "OVERDUE.", "It may have begun sooner."),
    ], today="2027-03-13", rules=rules)


def test_a_new_version_counts_from_a_step():
    rules = log_versions(due("start", days=90), due({"step": REGISTER}, days=7))
    for done, notes in [
        ({}, UNTIL_REGISTERED),
        ({REGISTER: "2027-02-12"}, ["Due Wed 2027-03-17, 7 days after it begins."]),
        ({REGISTER: "2027-03-12"}, ['Due Fri 2027-03-19, 7 days after "Register as an employer".']),
    ]:
        expect_changes([log("Wed 2027-03-10  NEW DEADLINE", *notes, SOONER)], today="2027-03-15", job=bakery(done=done), rules=rules)


def test_a_deadline_is_new_on_the_same_date_and_changes_no_other_duty():
    after_log = {"id": "national/copy", "title": "File a copy", "source": "Act"} | due({"step": LOG["id"]}, days=5)
    checklist = expect_changes([
        log("Wed 2027-03-10  NEW DEADLINE", "Due Wed 2027-03-31, 21 days after it begins.", SOONER),
    ], today="2027-03-15", rules=log_versions(due("start", days=30), due("start", days=21)) + [after_log])
    assert "[ ] Wed 2027-03-31  Keep a log\n" in checklist and "[ ] Mon 2027-04-05  File a copy\n" in checklist, checklist


# ## Which days are looked at

def test_the_range_of_the_option():
    for through in ["2027-02-28", "2027-02-30", "2032-08-22"]:
        expect_refusal(run(bakery(), JUNE, through), 2)
    expect_changes([], "2027-03-01")
    expect_changes([STATEMENT], "2032-08-21")


def test_without_the_option_the_changes_go_through_today():
    expect_changes([LATE_PENSION, LATE_STATEMENT], today="2027-10-01", job=short_job())
    expect_changes([PENSION], today="2027-07-01", job=short_job())
    expect_changes([], today="2027-06-30", job=short_job())
    expect_changes([], today="2027-06-01", job=short_job())


def test_the_option_may_stop_before_today():
    expect_changes([LATE_PENSION], "2027-07-15", "2027-10-01", short_job())


def test_the_changes_stop_2000_days_after_the_start():
    rules = [LOG | {"in_force": {"from": "2032-08-21"}}, LOG | {"id": "national/diary", "in_force": {"from": "2032-08-22"}}]
    expect_changes([
        LATE_STATEMENT,
        log("Sat 2032-08-21  BEGINS", "Due Sat 2032-08-21, on the day it begins.", "OVERDUE."),
    ], today="2035-01-01", job=bakery({BORN: "1990-05-05"}), rules=rules)


# ## Flawed days

# A second version of the pay statement overlaps the first from November.
OVERLAP = [
    demo_rule("northshire/pay-statement"),
    {"id": "northshire/pay-statement", "title": "Pay", "source": "Act", "in_force": {"from": "2027-11-01"}, "due": {"from": "start"}},
]


def test_an_overlap_matters_once_its_day_is_looked_at():
    books = demo_books(*OVERLAP)
    expect_changes([STATEMENT], "2027-10-31", rules=OVERLAP)
    expect_changes([LATE_STATEMENT], today="2027-10-31", rules=OVERLAP)
    for today, through in [(JUNE, "2027-11-01"), (JUNE, "2027-12-31"), ("2027-11-01", None)]:
        expect_refusal(run(bakery(), today, through, books), 4, "2027-11-01", "northshire/pay-statement")
    assert page_of(bakery(), "2027-11-01", "2027-03-01", books).endswith(f"\n{AHEAD} (0)\n")


def test_a_mistake_in_the_job_comes_after_the_start_dates_flaws_and_before_later_ones():
    job = bakery({"national/trade": "bakry"})
    expect_refusal(run(job, "2027-11-01", books=demo_books(*OVERLAP)), 1, "national/trade")

    books = demo_books(demo_rule(REGISTER), demo_rule(REGISTER))
    expect_refusal(run(job, "2027-11-01", books=books), 4)
    expect_refusal(run(job, "2027-03-02", books=books), 4, "a mistake on 2027-03-01:")
    expect_refusal(run(job, "2027-03-01", books=books), 4, "a mistake:")


for name, test in list(globals().items()):
    if name.startswith("test_"):
        test()
