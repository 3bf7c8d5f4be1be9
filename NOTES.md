# Notes

## Open questions
- SPEC.md gives no API for the two services, so this program defines one. Is there another that it
  has to match?
- How many items a question settles depends on its answer. Questions are ranked by the most that
  one answer would settle. Should the number that's settled whatever the answer come first?
- A deadline may count from a step that isn't done yet. It's then counted from that step's own
  deadline, with a warning that it moves. Should it have no date until the step is done?

## Rules that must always hold
1. A duty is left off my checklist only when known facts rule it out. Something that I haven't
   answered never counts as a no.
2. A local rule replaces a national one only where the records say so.
3. A business-day deadline skips exactly the weekends and holidays that the rule's issuing
   authority lists.
4. I'm told that a duty applies only when no missing answer could change that.
5. A deadline that depends on another step counts from that step, or from the one that replaces it.
6. The first question that I'm asked is the one that could settle the most items.
7. If some of the rules can't be fetched or understood, I get an error and never a shorter checklist.
