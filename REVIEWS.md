# Reviews

## 2027-01-08, at cc082f3
**No bug found.** All of this was tried through the built program:
- 5,000 random jobs and rulebooks against a separate model of NOTES.md. Sections, dates, needed
  answers, urgent lines and their ties, 30 days of changes and the questions for later all agreed.
- Odd addresses, numbers, dates, time zones and options. Jobs and records that were cut short, or
  had repeated, null, unknown or deeply nested fields.
- Services that fail, stall, hang up, send too much or ask for a wait, and areas in a circle.
- Large rulebooks: a chain of 50,000 deadlines, 1,000 choices, and 1,000 replacements over 2,000
  days. The slowest took 13 s, for 2,000 rules that each wait for the same 200 questions.

### For the owner to decide
These follow from rules in README.md or NOTES.md, but could hurt a user. The worst is first. The
start date is 2027-03-01 unless another is given.

1. **With `--through`, an answer can change the date given for a duty,** although rule 9 says that
   none does. The duty turns out to begin on another day.
   - Sooner: a rule is due 90 days after the start for 20 hours or more. Its version from 2027-03-10
     is due at once for 12 or more. With hours unanswered and `--today 2027-03-05 --through
     2027-12-31`, it's `[?] Sun 2027-05-30`, with no change ahead and nothing urgent. Answer 15, and
     it BEGINS and is due on 2027-03-10, 81 days sooner. Should a new version of a duty that's still
     in doubt be shown?
   - Later: take the bakery job from 2027-06-28, for 15 hours, `--through 2027-08-31`. The pension
     MAY BEGIN, due 2027-07-31. Answer the birth date 2009-08-15, and it's due 2027-09-14. That's
     right, so should rule 9 be about the checklist alone?
2. **An entry with no date is never urgent or overdue, even when it's surely close.**
   - Start the bakery job on 2027-01-05, with `--today 2027-01-08`. Registration and the youth
     permit were due before the start, but the calendars begin on 1 January. So neither has a date,
     registration isn't OVERDUE, and no question is urgent.
   - Rule S is due 30 days after the start, and R is due 25 days before S. Both wait for the same
     question. With `--today 2027-03-05`, R is due tomorrow if it applies at all, but it has no date
     and the question isn't urgent.
3. **A duty that begins after a step that's ruled out gets no date, and no way to get one.** Rule R
   is in force from 2027-09-01, and is due 5 days after S, which the answers rule out. Its BEGINS
   entry says "It has no date until [S] is surely finished". On the checklist, the same case says
   "You don't have to do [S], so ask the authority for a date."
4. **A duty can be OVERDUE before its rule is in force.** A rule from 2027-09-01 is due 14 days
   before the start. With `--today 2027-08-20 --through 2027-09-01`, it BEGINS on 2027-09-01, was
   due on 2027-08-18 and is OVERDUE.
5. **The first question may not be urgent while others are,** which is NOTES.md's open question. At
   the bakery, give no answers, with registration done on 2027-02-12 and `--today 2027-02-17`. "Will
   you decide how and when the work is done?" is ahead of two urgent questions. The ticket puts
   urgent ones first.
6. **A misspelled `replaces` gives no warning.** If the county's card replaces
   `national/food-notise`, the bakery is told to do both the card and the national notice.
