# Notes

## Rules that must always hold
1. A duty is left off my checklist, or ENDS, only when known facts rule it out. Something that I
   haven't answered never counts as a no.
2. A local rule replaces a national one only where the records say so.
3. A business-day deadline skips exactly the weekends and holidays that the rule's issuing
   authority lists.
4. I'm told that a duty applies, or BEGINS, only when no missing answer could change that.
5. A deadline that depends on another step counts from that step, or from the one that replaces it.
   For a duty or a new version that begins after the start date, it counts from that beginning if
   it's later. No change is due before its own day.
6. The first question that I'm asked is the one that could settle the most items.
7. If some of the areas or rules can't be fetched or understood, I get an error and never a shorter
   checklist.
8. Once a deadline counts from a finished step, recording another step as done on the same day or
   later never moves it.
9. Answering an open question never moves a date on the checklist, or the deadline of a change that
   stays on the same day.
10. The days that are looked at go from the start date to the `--through` date, or without it to
    today, for 2,000 days at most. For each of them, the checklist and the changes up to that day
    tell me exactly which duties apply, which may and which are ruled out, and every new deadline
    for an unfinished duty that I may owe. No change is missed or invented.
11. Looking at more days never alters the checklist, or a change that I was already shown.
12. A question is marked urgent exactly if an entry on the checklist needs its answer and is dated
    no later than 7 days after today.

## Other rules

### Duties
- Any authority's rule may replace any other. One that only might be replaced stays on the
  checklist, awaiting an answer.
- If C replaces B and B replaces A, then A is replaced only when B's own condition is met.
- Someone born on 29 February is a year older on 1 March in other years.
- The page never says that a duty isn't required, or that its condition can't be met, without saying
  on which day.

### Dates
- A count of business days never includes the day that it starts from. A deadline in plain days, or
  of zero business days, isn't moved off a closed day.
- A step is finished on the earliest day on which it, or a rule that replaces it, was done, even if
  it's left off. A replacement counts only if it's in force and its own condition is met, and its
  own replacements count in the same way. Deadlines count from that day, with no warning that they
  move, and unfinished replacements have no say.
- If something was done on a still earlier day, and open questions decide whether it counts, the
  deadline has no date and awaits those questions. Each chain of replacements that leads to it is
  judged alone, so it awaits the open conditions on all of them.
- Until a step is surely finished, a deadline counts from the step's own deadline, with a warning
  that it moves. If rules replace the step, it counts from the earliest of them, or in a tie from
  the one that was published first, and has no date until all of them have one.
- A duty is listed with no date, and the reason, if it counts from a step that isn't required on the
  start date, or over days that its issuer's calendar doesn't cover.
- A date that has passed is noted, on the checklist or in a change, even if it isn't OVERDUE.

### Questions
- Questions that could settle as many items are ranked by how many they surely settle, then by how
  many wait for them, and then in the order that they were published.
- Urgency goes by plain days, and by the date that an entry shows, even one that may move. A change
  makes nothing urgent.
- An urgent question's line has the same words if the date has passed. Of entries with the same
  date, it names the first on the page.
- Questions that are equally urgent, or aren't urgent, keep their ranked order. Then, for rule 6,
  the first of those that could settle the most items goes to the top. They're numbered as they're
  listed.
- "Check this:" lines, and the questions for later, come once each and in published order.

### Changes
- Changes are in order of day, and then of id, as its text is written.
- An entry has the title and source of that day's version, or of the last one if none is in force.
  So it is with the title of a step or a replacement that it names.
- A deadline can be new even if its date comes out the same. Zero days and zero business days are
  one offset. A duty that only counts from a step with a new deadline has no change of its own.
- If a step is surely finished by the day of a change, the change's deadline has its date, even
  while open questions decide whether the step was finished sooner still.
- A deadline that's moved to the day of its change reads "on the day it begins", and stays there
  even if the authority is closed. One that has no date keeps its words, such as "5 business days
  before it begins".
- If the duty is done, any of its entries says when, has no deadline and needs no answer.
- An entry needs each open question that its standing or its deadline waits for. A deadline after a
  step that isn't surely finished waits only for those that decide whether something done counts.

### Mistakes in the job and the records
- A null answer is no answer. An answer or a finished step that the fetched records don't know is
  refused, and so is a step that's done after today.
- A refused entry of `answers` or `done` is named as it was written, with what's wrong. If the file
  isn't JSON at all, the message gives the byte where it goes wrong.
- A job that can't be read, or a `--through` date that's out of range, is refused before any request
  is made. A mistake in the job's answers or steps is reported after a flaw on the start date, and
  ahead of one that begins later.
- Records in force are refused if they overlap, refer to something that's missing, or form a circle
  of definitions, replacements or deadlines, even one that this job wouldn't reach. A flaw after the
  last day that's looked at doesn't matter.
- A flaw's message names no day if there's no `--through` and today isn't after the start date.

### The services
- There's no limit on rules, definitions or questions. More than 100 local areas is the service's
  failure, and so is a national rulebook that says it lies within an area.
- A 404 for the address may also mean a wrong LOCAL_URL. The exit code is 1, and the message gives
  the address and says to check LOCAL_URL.
- A call is tried up to three times, for 10 seconds each, if it times out, its connection fails or
  it gets a 429, 500, 502, 503 or 504. It waits as Retry-After asks, and gives up if that would take
  over 36 seconds in all. A reply that can't be understood isn't asked for again. Redirects aren't
  followed, and a reply may be up to 16 MiB, as the HTTP library has it.
