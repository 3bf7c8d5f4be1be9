# First Hire Checklist

Lists an employer's duties for a new job. It finds the areas that cover the workplace, fetches the
national and local rules, and works out which apply on the start date, which await an answer and
when each is due. Then it ranks the open questions by how many items they could settle, and says
which of them can't wait.

## Running it
The demo starts stand-ins for the two services, with invented rules:

    stet build
    python3 demo/services.py tmp/main demo/bakery.json --today 2027-02-15

Here is part of what it prints:

    [ ] Fri 2027-02-19  Register as an employer
        Due 5 business days before the start date.
        Source: Republic of Arden, Payroll Act s. 4 (national/register)

    [?] Wed 2027-03-31  Enrol the worker in a pension
        Due 30 days after the start date.
        Needs an answer: When was the worker born?
        Source: Republic of Arden, Pensions Act s. 2 (national/pension)

    [-] Notify the Food Agency of a food handler
        Replaced by "Apply for a county food handler's card" (northshire/food-card).
        Source: Republic of Arden, Food Act s. 19 (national/food-notice)

    1.  When was the worker born?
        Settles 1 to 2 of the 2 items waiting for it, depending on the answer.
        Answer "national/birth-date" with a date, as "YYYY-MM-DD".

To use other services, which [API.md](API.md) describes, set `NATIONAL_URL` and `LOCAL_URL` and run
the program by itself. They're sent the address, and none of your answers.

The job is a JSON file, or `-` for standard input. Begin with just the address and the start date.
Add answers as you're asked for them, and steps as you finish them, and run it again:

    {
      "address": "12 Mill Lane, Millbrook",
      "start_date": "2027-03-01",
      "answers": {"national/trade": "bakery", "national/birth-date": "2009-03-01"},
      "done": {"national/register": "2027-02-12"}
    }

A date that's after the start date gets a warning at the top of the page, if any fetched rule or
definition asks how many years ago it was. It's still used as you gave it, since the records don't
say which dates are births. Other mistyped dates aren't caught.

    Check this: When was the worker born? 2090-05-05 is after the start date.

It exits with 0 for a checklist, 1 for a mistake in the job, 2 for a wrong option or setting, 3 if a
service fails or can't be understood, 4 if the rules are inconsistent, and 5 if output was lost.

## Urgent questions
A question is urgent if an entry on the checklist needs its answer, and shows a date that has passed
or is at most 7 days after today. It names the earliest such entry. With `--today 2027-02-17`:

    2.  Will any shift begin before 6 a.m.?
        Urgent: "Get a permit for a minor's early shifts" may be due Wed 2027-02-24.
        Settles 0 to 1 of the 1 item waiting for it, depending on the answer.
        Answer "millbrook/early-shifts" with true or false.

Urgent questions move ahead of the others, soonest first. But the first question is always one that
could settle the most items, so the most urgent one may be second.

## Looking ahead
The checklist is for the start date. With `--through DATE`, which may be up to 2,000 days after it,
the same page is followed by each day on which a duty BEGINS, MAY BEGIN, MAY END, ENDS or has a NEW
DEADLINE. Each day is judged with your same answers, by that day's rules, definitions, replacements
and ages:

    python3 demo/services.py tmp/main demo/bakery.json --today 2027-02-15 --through 2027-12-31

    CHANGES AHEAD (1)
    Wed 2027-09-01  BEGINS  Give the worker a pay range statement
        Due Wed 2027-09-01, on the day it begins.
        Source: Northshire County, Fair Pay Order 3 (northshire/pay-statement)

Without `--through`, if today is after the start date, DATE is today, or 2,000 days after the start
if that's sooner. The section is then headed CHANGES SINCE THE START DATE, and is left out if it's
empty.

Questions that only these entries need are listed last, under QUESTIONS FOR LATER. If the rules are
inconsistent on any day through DATE, there's no page, and the message names the first such day.

**These deadlines are our reading.** The records don't say how a deadline treats someone who's
already hired. We count it from its event, or from the day of the change if that's later. If it
comes out before that day, it's due on that day. A step counts from its first finish, judged by that
day's rules, and until it's surely finished there's no date. A duty's end cancels no deadline.

**So is a NEW DEADLINE.** It's listed when an unfinished duty applies or may apply as it did the day
before, and its new version counts from another event or by another offset. We work it out as above,
and leave the checklist's entry as it is. The records don't say which of the two binds you, so the
entry tells you to meet the sooner, and is never OVERDUE. A MAY END with such a version gets
that deadline and that advice too.

## Limits
- Near either end of an authority's calendar, a duty may have no date, and then it's never OVERDUE.
  An entry with no date makes no question urgent.
- A change that counts from a ruled-out step has no date until that step is finished.
- A finished replacement stops counting when it lapses, so the duty that it replaced can begin again.
  A misspelled `replaces` has no effect and gets no warning, so both duties are listed.
- A rule that's out of force is cited on the checklist by its first published version.
- Changes stop 2,000 days after the start, and the page doesn't say so.

### How long it takes
The demo takes no noticeable time. Large rulebooks can be slow in two ways.
- **Ranking the questions** works out the checklist for each kind of answer to each one. With plain
  conditions, that takes about 2 seconds for 2,000 rules, and 50 for 10,000. It's slower if each
  link in a chain of definitions, or of replacements whose last is done, adds an open question:
  about 1 second for a chain of 250, and 8 for 500.
- **Listing the changes** judges every rule again on each day when a record begins or ends, or a
  date that you gave has an anniversary. If that's every one of 2,000 days, it takes about 8 seconds
  for 2,000 rules, and 50 for 10,000. Those times hold only for plain conditions. It took 14 seconds
  for 500 rules that each name 200 of 1,000 trade codes, with changes on 250 days.

## What's proved
These hold for every run that prints a checklist. It isn't proved that a run can't panic, but one
that does prints nothing. The proofs begin with the job and the rulebooks as they were read. Reading
them, down to a number's digits, and sending the right address are only tested.

**Duties**
- Every fetched rule that's in force on the start date is judged, by definitions in force that day.
- However the open questions are answered, a duty that's left off isn't owed, and one that's said
  to apply is. What a limit, a choice, an age and a period mean is stated apart from the code.
- A rule is replaced only by one in force that names it, and whose own condition is met.
- A duty awaits an answer only if the known facts leave its condition open, or that of a rule that
  would replace it. Each part of a condition is judged alone.

**Dates**
- A count of business days skips exactly the weekends and holidays of the rulebook that has the
  rule. It gives no date only if that calendar doesn't cover the days.
- A deadline after a finished step counts from the first day on which that step, or a rule that
  surely replaces it, was done. If something that may count was done earlier, it awaits the
  questions that decide that. After an unfinished step, it counts from the earliest of the rules
  that replace it, or else from its own deadline. src/schedule.stet has the whole rule.
- Once a deadline counts from a finished step, recording other steps as done on the same day or
  later never moves it.
- If a date supposes that a step is done on time, that step surely applies and isn't done yet.
- Answering an open question never moves a date on the checklist, or changes whether a decided duty
  applies. It may still rule out a duty that was in doubt.

**Questions**
- An item on the checklist is settled once it's left off or done, or it applies and its date needs
  no more answers. Until then it waits for at least one question, and never for one that's been
  answered. No answers to other questions could settle it.
- The questions listed are exactly the published ones that some item waits for, each once.
- Each one's counts are the fewest and the most items that any acceptable answer settles. Printing
  the counts is only tested.
- A question is marked urgent exactly if an entry on the checklist needs its answer and is dated no
  later than 7 days after today. Its line has the title and date of the earliest such entry, or in a
  tie of the one that comes first in the rulebooks.
- No question could settle more items than the first one. If several could settle as many, the most
  urgent of them is first.
- After the first question come the urgent ones, soonest first, and then the rest. Where urgency is
  equal, one that could settle more items goes first.

**The page**
- Each published rule has one entry, under the right section, with its title, date and source. A
  section's entries are in order of date, and the questions are in the order given above.
- An entry has the line OVERDUE exactly if the duty surely applies, isn't done, and has a date before
  today that supposes no unfinished step. Today is `--today`, or else the date read from the clock.
- An answer has a "Check this:" line exactly if it's a date after the start date, and a fetched rule
  or definition, in force or not, asks how many years ago it was. Their order is only tested.
- The page is for the job that was read and the rulebooks that were fetched. They include the
  nation's, and one for each area that the local service named, or that one of those lies in.
- No run fetches more than 100 local rulebooks, even one that prints nothing. A retry isn't counted.
- The answers used are just those in the job, and a null is no answer.

**Changes**
- Without `--through`, the changes are those through today, for 2,000 days at most. All that follows
  holds with that day as DATE.
- For every day through DATE, the checklist and the changes up to that day give exactly the duties
  that apply, may apply and are ruled out, by the rules, definitions and ages of that day. Each
  change is a real one, and they're in order of day, with no duty twice on a day.
- Whenever a new version counts a duty's deadline from another event or by another offset, and the
  duty isn't done and applies or may apply that day, it has a change that day with that deadline.
  Zero days and zero business days are the same offset.
- Any other change has a deadline exactly if it BEGINS or MAY BEGIN and isn't done.
- However the open questions are answered, a duty that BEGINS is owed that day, and one that ENDS
  isn't.
- A change's due date, if it has one, follows "our reading" above, and is never before the
  change's own day.
- Answering an open question never moves the deadline of a change that stays on the same day. But an
  answer may show that a duty begins on another day, with a sooner or a later deadline.
- Each change has one entry, with its day, its kind, and the title and source of that day's version
  if one is in force. It has the line OVERDUE exactly if it BEGINS, isn't done and was due before
  today.
- The questions for later are exactly those that a change needs and the numbered list lacks. Which
  ones a change's deadline needs is only tested.
- The checklist is printed first, and is the same whatever DATE is. That looking further never
  alters an earlier entry is only tested.

**Flawed records**

These leave out circles, which are records that depend on themselves. See the next two sections.
- Records that could be read are refused exactly if they have a flaw: an id that's repeated or isn't
  the publisher's, or a condition or a deadline that refers to something that's missing or to a
  question of the wrong kind. Rules and definitions that aren't in force are checked only for their
  publisher. An id in `replaces` isn't checked, so a misspelled one replaces nothing.
- There's a page only if no day through DATE has a flaw. The day that's refused is the first that
  has one.

## What's checked on every run
- Records are refused for a circle only if it's really there. A library finds it, and its answer is
  checked.
- A term or a step is worked out before it's used. The same library chooses the order, and a wrong
  one would be a panic and not a wrong checklist.

## What's only tested
- That every circle is found, and that the library's order always works.
- That a date is said to move exactly when putting off the unfinished steps would move it.
- That a valid job is accepted, and that one with an unknown question or step is refused. That a
  refused entry is named.
- That an address with up to 100 local areas is accepted.
- The requests that are sent, and that no other area's rules are fetched. Retries, failures of the
  services, exit codes, and reading the date from the clock in the local time zone.
- The range of `--through`, the order of one day's changes and of the questions for later, which
  version a lapsed rule is shown by, and that the message names the flawed day. An entry's notes
  other than OVERDUE, such as what its deadline counts from, or to meet the sooner.
- That of entries with the same date, the one that an urgent question names is first on the page.
- That questions which tie in urgency and in every count keep their order in the rulebooks.
- The page's other words: its first four lines, the names of sections and weekdays, why a duty is left
  off, how a deadline is described, the warnings, which answers an entry says it needs, a
  question's number, and the sentences that give its counts and say how to answer it.
