# Reviews

## 2027-01-08, at cc082f3
**No bug found.** All of this was tried through the built program:
- 5,000 random jobs and rulebooks against a separate model of NOTES.md. Sections, dates, needed
  answers, urgent lines and their ties, 30 days of changes and the questions for later all agreed.
- Odd addresses, numbers, dates, time zones and options. Jobs and records that were cut short, or
  had repeated, null, unknown or deeply nested fields.
- Services that fail, stall, hang up, send too much or ask for a wait, and areas in a circle.
- Large rulebooks: a chain of 50,000 deadlines, 1,000 choices, and 1,000 replacements over 2,000
  days. The slowest took 13 s, for 2,000 rules that each wait for the same 200 questions.

### For the owner to decide
These follow from rules in README.md or NOTES.md, but could hurt a user. The worst is first. The
start date is 2027-03-01 unless another is given.

1. **With `--through`, an answer can change the date given for a duty,** although rule 9 says that
   none does. The duty turns out to begin on another day.
   - Sooner: a rule is due 90 days after the start for 20 hours or more. Its version from 2027-03-10
     is due at once for 12 or more. With hours unanswered and `--today 2027-03-05 --through
     2027-12-31`, it's `[?] Sun 2027-05-30`, with no change ahead and nothing urgent. Answer 15, and
     it BEGINS and is due on 2027-03-10, 81 days sooner. Should a new version of a duty that's still
     in doubt be shown?
   - Later: take the bakery job from 2027-06-28, for 15 hours, `--through 2027-08-31`. The pension
     MAY BEGIN, due 2027-07-31. Answer the birth date 2009-08-15, and it's due 2027-09-14. That's
     right, so should rule 9 be about the checklist alone?
2. **An entry with no date is never urgent or overdue, even when it's surely close.**
   - Start the bakery job on 2027-01-05, with `--today 2027-01-08`. Registration and the youth
     permit were due before the start, but the calendars begin on 1 January. So neither has a date,
     registration isn't OVERDUE, and no question is urgent.
   - Rule S is due 30 days after the start, and R is due 25 days before S. Both wait for the same
     question. With `--today 2027-03-05`, R is due tomorrow if it applies at all, but it has no date
     and the question isn't urgent.
3. **A duty that begins after a step that's ruled out gets no date, and no way to get one.** Rule R
   is in force from 2027-09-01, and is due 5 days after S, which the answers rule out. Its BEGINS
   entry says "It has no date until [S] is surely finished". On the checklist, the same case says
   "You don't have to do [S], so ask the authority for a date."
4. **A duty can be OVERDUE before its rule is in force.** A rule from 2027-09-01 is due 14 days
   before the start. With `--today 2027-08-20 --through 2027-09-01`, it BEGINS on 2027-09-01, was
   due on 2027-08-18 and is OVERDUE.
5. **The first question may not be urgent while others are,** which is NOTES.md's open question. At
   the bakery, give no answers, with registration done on 2027-02-12 and `--today 2027-02-17`. "Will
   you decide how and when the work is done?" is ahead of two urgent questions. The ticket puts
   urgent ones first.
6. **A misspelled `replaces` gives no warning.** If the county's card replaces
   `national/food-notise`, the bakery is told to do both the card and the national notice.

## 2027-01-08, at 31d661f
**No bug found.** This review looked where the one above didn't, all through the built program:
- 1,500 random jobs, checked by doing what the page says. Doing a step on its due date kept the date
  that counts from it. The answers quoted for a duty that's left off ruled it out by themselves. The
  printed counts matched answering each question in turn. Looking further ahead altered no earlier
  entry, and shuffling the records moved no section, date or OVERDUE on the checklist.
- Each field of the demo's rulebooks left out or given a wrong type, in 2,340 runs, and conditions
  with two names. None that API.md requires was filled in with a default.
- HTTPS with good and bad certificates. Replies that were compressed, chunked, slow or cut off
  partway, other statuses, and service URLs with a query or a last slash.
- The job through links and pipes, in UTF-16 or with a byte-order mark, twice over, and the page
  piped back in. A full or closed output. Titles in other scripts, and the years 0 and 9999.
- Large rulebooks with 300 holidays, and with 1,000 trade codes. See 6 below.

### For the owner to decide
None of these breaks a rule in NOTES.md, but each could hurt a user. The worst is first. They use
the demo's rules and the bakery job, except for 6.

1. **Without `--through`, a page "as of" today omits duties that have begun since the start.** Start
   on 2027-06-28, for 15 hours, with the birth date 1990-05-05 and `--today 2027-10-01`. The pension
   and the pay statement are LEFT OFF, with no hint to look ahead. Add `--through 2027-10-01`, and
   both are OVERDUE. Should the page say so when today is after the start date?
2. **A new version that shortens a deadline isn't shown.** Make the wage report due 30 days after
   the first payday, and 3 days after it in a version from 2027-03-15. With the payday 2027-03-31
   and `--today 2027-04-10 --through 2027-06-30`, it's due 2027-04-30, with `CHANGES AHEAD (0)`. By
   the version in force on the payday, it was due on 2027-04-03.
3. **A birth date in the future is accepted, and rules duties out.** Type 2090-05-05 for 1990-05-05,
   with `--today 2027-04-15`. The worker counts as a minor, and the pension is LEFT OFF, though it's
   really OVERDUE. The entry does quote the date. Should a negative age be refused?
4. **The page can say "You don't have to do" a step that it also calls OVERDUE.** Add a county rule
   that's due 5 days after the pay statement. With `--today 2027-09-20 --through 2027-12-31`, its
   entry says that I don't have to do the pay statement, which below BEGINS and is OVERDUE. The new
   rule never gets a date.
5. **A finished replacement stops counting when it lapses.** Add a town permit, in force through
   2027-03-31, which replaces registration and was done on 2027-02-20. With `--today 2027-06-15
   --through 2027-12-31`, the checklist counts registration as finished. Below, it BEGINS on
   2027-04-01 and is OVERDUE, and a later rule that counts from it has no date.
6. **Looking ahead can take far longer than README.md says.** It gives about 8 s for 2,000 rules
   with a change on each of 2,000 days. If each rule names 100 of 1,000 trade codes, that takes
   about 2 minutes. I didn't count it, since real rules hardly change daily: 500 rules that name 200
   codes each, with changes on 250 days, took 9 s.
7. **A rule that's out of force is cited by whichever version is published first.** Give a rule
   versions from 1990, 2010 and 2027-03-02, with the second ending on 2027-02-27. LEFT OFF has the
   title and source from 1990, and says only "Not in force on the start date", though the duty
   begins the next day.
