// How the duties change after the start date. Each day is judged as if the job began then.
part changes_meaning, changes_search, proofs/changes

import time { Date }
import ./answering { like_jobs_have_the_same_duties }
import ./conditions { Knowledge, Truth, World, is_possible }
import ./consistency { records_on }
import ./deadlines { LaterDue, Timeline, is_about }
import ./duties { Status, is_owed, is_right, is_status_of, status_of, truth_of_duty }
import ./flaws { Flaw }
import ./ids { Id }
import ./job { Job }
import ./law { Law, have_same_records, is_law_on }
import ./records { Deadline, Rule, Rulebook }
import ./schedule { later_deadline_of }

// A duty that stands differently from the day before, when it stood as `was`, or whose new version
// has another deadline. If no version is in force, `status` is none and `rule` is the last one that
// was. It has a `deadline` if its kind does and it isn't done.
pub type Change {
  pub readonly day: Date,
  pub readonly kind: ChangeKind,
  pub readonly rule: Rule,
  pub readonly was: Truth,
  pub readonly status: Status?,
  pub readonly done: Date?,
  pub readonly deadline: LaterDue?,
}
  claim kind_of(@was, standing(@status), is_redated: @deadline is not none) == @kind

// A duty `begins_at_latest` if it was in doubt the day before, since it may have begun sooner.
pub table ChangeKind        | label: Str     | has_deadline: Bool {
  begins                    | "BEGINS"       | true
  begins_at_latest          | "BEGINS"       | true
  may_begin                 | "MAY BEGIN"    | true
  new_deadline              | "NEW DEADLINE" | true
  may_end_with_new_deadline | "MAY END"      | true
  may_end                   | "MAY END"      | false
  ends                      | "ENDS"         | false
}

// How a duty has changed since the day before, or none if it hasn't.
table kind_of(was: Truth, now: Truth, is_redated: Bool) -> ChangeKind? {
  :no              | :yes     | _     => :begins
  :unknown         | :yes     | _     => :begins_at_latest
  :no              | :unknown | _     => :may_begin
  :yes             | :unknown | true  => :may_end_with_new_deadline
  :yes             | :unknown | false => :may_end
  :yes or :unknown | :no      | _     => :ends
  :yes or :unknown | _        | true  => :new_deadline
  _                | _        | _     => none
}

pub table standing(status: Status?) -> Truth {
  some(:applies)                                    => :yes
  some(:awaits(_))                                  => :unknown
  some(:ruled_out(_)) or some(:replaced(_)) or none => :no
}

pub spec fn Change.needs(self, question: Id) -> Bool {
  @done is none
    and ((@status is some(:awaits(questions)) and questions.has(question))
      or (@deadline is some(deadline) and deadline.waits_for(question)))
}

// The open questions that the duty's standing or its deadline waits for.
pub fn Change.open_questions(self) -> Set<Id> {
  claim every question: Id { result.has(question) == @needs(question) }

  var open = Set<Id>()
  if @done is not none { return open }
  if @status is some(:awaits(questions)) { open.add_all(questions) }
  if @deadline is some(:awaits(questions) | :after_unfinished(_, questions)) {
    open.add_all(questions)
  }

  open
}
