// Every rule in force, with what it means for this job.
import time { Date }
import ./answering { waits_for }
import ./conditions { Knowledge, World, is_possible }
import ./deadlines { Due, Timeline, is_deadline_of }
import ./duties { Status, is_left_off, is_owed, is_right, is_status_of, status_of }
import ./ids { Id }
import ./job { Job }
import ./law { Law }
import ./records { Rule }

pub data Item { rule: read Rule, status: Status, due: Due, done: Date? }

pub spec fn is_item_for(item: Item, law: Law, job: Job) -> Bool {
  is_status_of(item.status, item.rule, law, job.facts)
    and is_deadline_of(item.due, item.rule, law, job)
    and item.done == job.done.get(item.rule.id)
}

pub fn assemble(law: Law, job: Job) -> List<Item> {
  claim result.size == law.rules.size and every at, item in result { item.rule == law.rules[at] }
  claim every item in result {
    every world: World {
      if is_possible(world, job.facts, law.definitions) {
        is_right(item.status, item.rule, law, world)
      }
    }
  }

  claim every item in result { is_item_for(item, law, job) }
  claim every item in result {
    every question: Id {
      item.needs(question) == waits_for(item.rule, question, law, job)
    }
  }

  // The employer never turns out to have a duty that was left off.
  claim every item in result {
    every world: World {
      if is_possible(world, job.facts, law.definitions) and is_owed(item.rule, law, world) {
        not is_left_off(item.status)
      }
    }
  }

  claim every item in result {
    if item.status is :replaced(id) {
      any other in law.rules { other.id == id and other.replaces.has(item.rule.id) }
    }
  }

  known = Knowledge(job.facts, law.definitions)
  timeline = Timeline(law, job, known)
  law.rules.map(rule => Item {
    rule,
    status: status_of(rule, law, known),
    due: timeline.due(rule),
    done: job.done.get(rule.id),
  })
}

pub spec fn Item.needs(self, question: Id) -> Bool {
  @done is none and match @status {
    :applies => @due.waits_for(question)
    :awaits(questions) => questions.has(question) or @due.waits_for(question)
    :ruled_out(_) | :replaced(_) => false
  }
}

pub spec fn Item.needs_nothing(self) -> Bool {
  every question: Id { not @needs(question) }
}

// The questions that stand between this item and knowing whether and when to do it. An item that
// has none is settled.
pub fn Item.open_questions(self) -> Set<Id> {
  claim every question: Id { result.has(question) == @needs(question) }
  claim result.is_empty() == @needs_nothing()

  var open = Set<Id>()
  if is_left_off(@status) or @done is not none { return open }
  if @status is :awaits(questions) { open.add_all(questions) }
  if @due is :awaits(questions) { open.add_all(questions) }
  open
}
