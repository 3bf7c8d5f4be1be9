# Notes

## Open questions
- Should rule 5 name a new version too? It lets a deadline count from the day that a duty begins. A
  NEW DEADLINE is to be worked out in the same way, so for now the version's first day is taken as
  that beginning, even if the step was finished before it.
- Should a change that has no date also say that it isn't due before its own day? It keeps its old
  words for now, so one that's outside its issuer's calendar can read "Due 5 business days before it
  begins", with the reason that it has no date.

## Rules that must always hold
1. A duty is left off my checklist only when known facts rule it out. Something that I haven't
   answered never counts as a no.
2. A local rule replaces a national one only where the records say so.
3. A business-day deadline skips exactly the weekends and holidays that the rule's issuing
   authority lists.
4. I'm told that a duty applies only when no missing answer could change that.
5. A deadline that depends on another step counts from that step, or from the one that replaces it.
   For a duty that begins after the start date, it counts from that beginning if it's later.
6. The first question that I'm asked is the one that could settle the most items.
7. If some of the areas or rules can't be fetched or understood, I get an error and never a shorter
   checklist.
8. Once a deadline counts from a finished step, recording another step as done on the same day or
   later never moves it.
9. Answering an open question never moves a date on the checklist, or the deadline of a change that
   stays on the same day.
10. For every day that's looked at, the checklist and the changes up to that day tell me exactly
    which duties apply then, which may, and which are ruled out. No change is missed or invented.
11. However I answer the open questions, a duty that BEGINS is owed that day, and one that ENDS
    isn't.
12. Looking further ahead never alters the checklist, or a change that I was already shown.
13. A question is marked urgent exactly if an entry on the checklist needs its answer and is dated
    no later than 7 days after today.
14. Urgency never changes which questions I'm asked, each once, or their counts, or a duty's entry.
15. Without `--through`, I'm shown every change from the start date through today, for 2,000 days at
    most.
16. On the days that are looked at, I'm told of every new deadline for an unfinished duty that I may
    owe.
17. No change is due before its own day.

## Other rules
- A rule that only might be replaced stays on the checklist, awaiting an answer.
- Any authority's rule may replace any other. A `replaces` that names no fetched rule has no
  effect, since listing both duties is the safe side.
- If C replaces B and B replaces A, then A is replaced only when B's own condition is met.
- Each part of a condition is judged alone, so "x or not x" waits for x.
- A duty is listed with no date, and the reason, if it counts from a step that isn't required on the
  start date, or over days that its issuer's calendar doesn't cover.
- The page never says that a duty isn't required, or that its condition can't be met, without saying
  on which day.
- A step is finished on the earliest day on which it, or a rule that replaces it, was done, even if
  it's left off. A replacement counts only if it's in force and its own condition is met, and its
  own replacements count in the same way. Deadlines count from that day, with no warning that they
  move, and unfinished replacements have no say.
- If something was done on a still earlier day, and open questions decide whether it counts, the
  deadline has no date and awaits those questions. Each chain of replacements that leads to it is
  judged alone, so it awaits the open conditions on all of them.
- Until a step is surely finished, a deadline counts from the step's own deadline, with a warning
  that it moves. If rules replace the step, it counts from the earliest of them, or in a tie from
  the one that was published first, and has no date until all of them have one.
- A count of business days never includes the day that it starts from. A deadline in plain days, or
  of zero business days, isn't moved off a closed day.
- Someone born on 29 February is a year older on 1 March in other years.
- A duty is OVERDUE only if it surely applies and its date supposes no unfinished step. Other past
  dates are noted.
- An item is settled once it's left off or done, or it applies and its date needs no more answers.
- Questions are ranked by the most items that one answer could settle. Ties go by how many they
  surely settle, then by how many wait for them, and then in the order that they were published.
- Urgency goes by plain days, and by the date that an entry shows, even one that has passed or may
  move. An entry with no date makes nothing urgent, and neither does a change.
- An urgent question has one more line, straight after its text. It names the earliest entry that
  makes it urgent, or in a tie the first on the page, in the same words if the date has passed.
- Urgent questions are listed ahead of the others, soonest first. Those with the same date, and
  those that aren't urgent, keep their ranked order. Then, for rule 6, the first in that order of
  those that could settle the most items goes to the top. They're numbered as they're listed.
- "Check this:" lines are in the order that their questions were published.
- A null answer is no answer. An answer or a finished step that the fetched records don't know is
  refused, and so is a step that's done after today.
- A refused entry of `answers` or `done` is named as it was written, with what's wrong. If the file
  isn't JSON at all, the message gives the byte where it goes wrong.
- Records in force are refused if they overlap, refer to something that's missing, or form a circle
  of definitions, replacements or deadlines, even one that this job wouldn't reach.
- API.md is the services' API. There's no limit on rules, definitions or questions.
- An address may have up to 100 different local areas, counting those that the service names and
  those that they lie in. More is the service's failure, and no more than 100 are ever fetched.
- A 404 for the address may also mean a wrong LOCAL_URL. The exit code is 1, and the message gives
  the address and says to check LOCAL_URL.
- A national rulebook that says it lies within an area is refused.
- A call is tried up to three times, for 10 seconds each, if it times out, its connection fails or
  it gets a 429, 500, 502, 503 or 504. It waits as Retry-After asks, and gives up if that would take
  over 36 seconds in all. A reply that can't be understood isn't asked for again. Redirects aren't
  followed, and a reply may be up to 16 MiB, as the HTTP library has it.

## Other rules for looking ahead
- Each day is judged with the same answers, by that day's rules, definitions, replacements and ages.
  A new version that leaves a duty standing as it did is no change, unless it has a new deadline.
- A deadline is new if it counts from another event or by another offset, even if its date comes out
  the same. Zero days and zero business days are one offset. A duty that only counts from a step
  with a new deadline has no change of its own.
- Changes are in order of day, and then of id, as its text is written.
- An entry has the title and source of that day's version, or of the last one if none is in force.
  So it is with the title of a step or a replacement that it names.
- If a step is surely finished by the day of a change, the change's deadline has its date, even
  while open questions decide whether the step was finished sooner still.
- A deadline that comes out before its change is due on the day of the change, even if the authority
  is closed then, and reads "on the day it begins". One that has no date still has none.
- An entry is OVERDUE exactly if it BEGINS, isn't done, and is due before today. A past date on any
  other is noted. An end cancels no deadline, here or on the checklist.
- If the duty is done, any of its entries says when, has no deadline and needs no answer.
- An entry needs each open question that its standing or its deadline waits for. A deadline after a
  step that isn't surely finished waits only for those that decide whether something done counts.
- The questions that entries need and the ranked list lacks follow once each, in published order.
- A flaw in the records of any day that's looked at gives no page and exit code 4. The message names
  the first such day, unless there's no `--through` and today isn't after the start date. Later
  flaws don't matter.
- If today is over 2,000 days after the start, the page doesn't say where the changes stop.
- A `--through` date that's out of range is refused before any request is made. A mistake in the
  job's answers or steps is reported ahead of a flaw that begins after the start date.
