# First Hire Checklist

This command tells someone who is hiring their first employee which registrations and notices are
needed, and when each is due. You describe the job, and it fetches the rules for your workplace from
a national and a local government service. It prints a dated checklist with sources, and then the
questions that would settle the most items. The rules in this project are invented.

## Running it
You need Stet and Python 3. From the top of the project, these commands build the program and run it
for a bakery, against stand-ins for the two services:

    stet build
    python3 demo/services.py tmp/main demo/bakery.json --today 2027-02-15

Here is part of what it prints:

    [ ] Fri 2027-02-19  Register as an employer
        Due 5 business days before the start date.
        Source: Republic of Arden, Payroll Act s. 4 (national/register)

    [?] Wed 2027-03-31  Enrol the worker in a pension
        Due 30 days after the start date.
        Needs an answer: When was the worker born?
        Source: Republic of Arden, Pensions Act s. 2 (national/pension)

    [-] Notify the Food Agency of a food handler
        Replaced by "Apply for a county food handler's card" (northshire/food-card).
        Source: Republic of Arden, Food Act s. 19 (national/food-notice)

    1.  When was the worker born?
        Settles 1 to 2 of the 2 items waiting for it, depending on the answer.
        Answer "national/birth-date" with a date, as "YYYY-MM-DD".

`[ ]` marks a duty that applies, `[?]` one that awaits an answer, `[x]` one that's done and `[-]`
one that's left off. An item is settled once it's left off or done, or it applies and its date needs
no more answers. A duty is OVERDUE if it surely applies, isn't done, and has a date before today
that supposes no unfinished step. Today is `--today`, or else this computer's date.

### Your own job
The job is a JSON file, or `-` for standard input. Begin with just the address and the start date.
Add answers as you're asked for them, and steps as you finish them, and run it again:

    python3 demo/services.py tmp/main - --today 2027-02-15 <<'END'
    {
      "address": "12 Mill Lane, Millbrook",
      "start_date": "2027-03-01",
      "answers": {"national/trade": "bakery", "national/birth-date": "2009-03-01"},
      "done": {"national/register": "2027-02-12"}
    }
    END

If a date that you give is after the start date, and any fetched rule or definition asks how many
years ago it was, the page has a "Check this:" warning at the top. The date is still used as you
gave it, since the records don't say which dates are births. Other mistyped dates aren't caught.

To use other services, which [API.md](API.md) describes, set `NATIONAL_URL` and `LOCAL_URL` and run
`tmp/main` by itself. They're sent the address, and none of your answers.

The program exits with 0 for a checklist, 1 for a mistake in the job, 2 for a wrong option or
setting, 3 if a service fails or can't be understood, 4 if the rules are inconsistent, and 5 if
output was lost.

## Urgent questions
A question is urgent if an entry on the checklist needs its answer, and shows a date that has passed
or is at most 7 days after today. It names the earliest such entry. With `--today 2027-02-17`:

    2.  Will any shift begin before 6 a.m.?
        Urgent: "Get a permit for a minor's early shifts" may be due Wed 2027-02-24.
        Settles 0 to 1 of the 1 item waiting for it, depending on the answer.
        Answer "millbrook/early-shifts" with true or false.

Urgent questions move ahead of the others, soonest first. But the first question is always one that
could settle the most items, so the most urgent one may be second.

## Changes after the start date
The checklist is for the start date. With `--through DATE`, which may be up to 2,000 days after it,
the same page is followed by each day on which a duty BEGINS, MAY BEGIN, MAY END, ENDS or has a NEW
DEADLINE. Each day is judged with your same answers, by that day's rules, definitions, replacements
and ages:

    python3 demo/services.py tmp/main demo/bakery.json --today 2027-02-15 --through 2027-12-31

    CHANGES AHEAD (1)
    Wed 2027-09-01  BEGINS  Give the worker a pay range statement
        Due Wed 2027-09-01, on the day it begins.
        Source: Northshire County, Fair Pay Order 3 (northshire/pay-statement)

Without `--through`, if today is after the start date, DATE is today, or 2,000 days after the start
if that's sooner. The section is then headed CHANGES SINCE THE START DATE, and is left out if it's
empty.

Questions that only these entries need are listed last, under QUESTIONS FOR LATER. If the rules are
inconsistent on any day through DATE, there's no page, and the message names the first such day.

**These deadlines are our reading.** The records don't say how a deadline treats someone who's
already hired. We count it from its event, or from the day of the change if that's later. If it
comes out before that day, it's due on that day. A step counts from its first finish, judged by that
day's rules, and until it's surely finished there's no date. A duty's end cancels no deadline.
A change is OVERDUE if it BEGINS, isn't done and was due before today.

**So is a NEW DEADLINE.** It's listed when an unfinished duty applies or may apply as it did the day
before, and its new version counts from another event or by another offset. We work it out as above,
and leave the checklist's entry as it is. The records don't say which of the two binds you, so the
entry tells you to meet the sooner, and is never OVERDUE. A MAY END with such a version gets
that deadline and that advice too.

## Limits
- Near either end of an authority's calendar, a duty may have no date, and then it's never OVERDUE.
  An entry with no date makes no question urgent.
- A change that counts from a ruled-out step has no date until that step is finished.
- A finished replacement stops counting when it lapses, so the duty it replaced can begin again.
- A misspelled `replaces` has no effect and gets no warning, so both duties are listed.
- A rule that's out of force is cited on the checklist by its first published version.
- Changes stop 2,000 days after the start, and the page doesn't say so.

### How long it takes
The demo takes no noticeable time. Large rulebooks can be slow in two ways.
- **Ranking the questions** works out the checklist for each kind of answer to each one. With plain
  conditions, that takes about 2 seconds for 2,000 rules, and 50 for 10,000. It's slower if each
  link in a chain of definitions, or of replacements whose last is done, adds an open question:
  about 1 second for a chain of 250, and 8 for 500.
- **Listing the changes** judges every rule again on each day when a record begins or ends, or a
  date that you gave has an anniversary. If that's every one of 2,000 days, it takes about 8 seconds
  for 2,000 rules, and 50 for 10,000. Those times hold only for plain conditions. It took 14 seconds
  for 500 rules that each name 200 of 1,000 trade codes, with changes on 250 days.

## What's proved
The compiler proves these for every run that prints a checklist. The proofs begin with the job and
the rulebooks as they were read. A run could still crash, but then it prints nothing.

**Duties.** Every fetched rule that's in force is judged, by the definitions of that day. However
you answer the open questions, a duty that's left off isn't owed, and one that's said to apply is. A
rule is replaced only by one that names it. A duty awaits an answer only if the known facts leave it
open, with each part of a condition judged alone, so "x or not x" waits for x.

**Dates.** Business days skip exactly the issuer's weekends and holidays. A deadline after another
step counts from that step or its replacement, as [NOTES.md](NOTES.md) describes. Answering a
question never moves a date on the checklist. Once a date counts from a finished step, steps that
are done on the same day or later never move it.

**Questions.** You're asked just the questions that some item waits for, each once, and never one
that you've answered. The counts of what each could settle are right, and no question could settle
more than the first. Questions are marked urgent and put in order as described above.

**The page.** It's for your job, under the rulebooks of the nation and of every area that the
service named or that one of those lies in. No more than 100 local rulebooks are fetched. Each rule
has one entry, in the right section and in order of date, with its title, date and source. OVERDUE
and "Check this:" appear exactly as described above.

**Changes.** The days that are looked at are those described above. For each of them, the checklist
and the changes so far say exactly which duties apply, may apply or are ruled out. No change or new
deadline is missed or invented, and each has one entry, in order of day. Its date follows our
reading, and is never before its own day. An answer never moves the date of a change that stays on
the same day, though it may show that the duty begins on another. The questions for later are those
that a change needs and the numbered list lacks.

**Flawed records.** Leaving aside circles, records are refused exactly if an id is repeated or isn't
its publisher's, or a condition or a deadline refers to something that's missing or of the wrong
kind. Records that aren't in force are checked only for their publisher. The day that's refused is
the first with such a flaw.

Two more rules are checked on every run, since a library puts the records in order. They're refused
for a circle only if it's really there, and a term or a step is worked out before it's used.

## What's only tested
- Reading the job and the rulebooks is only tested, and so is accepting a valid job, or an address
  with up to 100 areas, and refusing an unknown question or step.
- So are the requests that are sent, retries, failures of the services, error messages, exit codes
  and reading today's date from the clock.
- Tests check that every circle is found, and that a date is said to move exactly when putting off
  the unfinished steps would move it.
- They check which answers a change's deadline needs, which version a lapsed rule is shown by, and
  that looking at more days never alters an earlier change.
- They check the order of one day's changes, of the warnings, of the questions for later, and of
  entries or questions that tie.
- The rest of the page's words are only tested. That includes its first four lines, why a duty is
  left off, how a deadline is described, which answers an entry says it needs, the advice to meet
  the sooner deadline, and the sentences that give a question's counts.

## Working on it
Run `stet prove --thorough`, and then `stet test --thorough --scripts`. [NOTES.md](NOTES.md) has the
rules that must always hold, and the finer ones that aren't given here.

| In src/ | What's there |
|-|-|
| main, span, job, services | The command, the days that it looks at, and its inputs |
| records, law, conditions, duties | The published rules, and which of them apply on a day |
| deadlines, calendar, finishes | When a duty or a change is due |
| checklist, ranking, urgency | The items, and the order of the open questions |
| changes | What a change is, what the changes have to say, and the search for them |
| report, report_questions, report_changes, wording, suspect_dates | The page |
| schedule, answering, consistency, proofs/ | Definitions and lemmas that only claims use |

The scripts in test/ run the built program, by way of test/harness.py.
