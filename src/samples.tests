// Generated laws, which use few questions so that their rules often depend on each other.
import ./conditions { Condition, Definition, Facts }
import ./helpers { adult, asks, books, date, id, payday, rule, start }
import ./job { Job }
import ./law { Law }
import ./questions { Answer }
import ./records { Event, Rule }

pub type Atom = food | nights | many_hours | few_hours | baker | adult | local_term

// One atom, or its opposite.
pub data Literal { atom: Atom, is_negated: Bool }
pub type Anchor = start | payday | earlier(u8)

// A rule refers only to those before it, so there are no circles.
pub data Sketch { when: [[Literal; 2]; 2], anchor: Anchor, replaced_by: u8?, is_local: Bool }

pub type Sketches = List<Sketch> where it.size <= 5

fn Literal.condition(self) -> Condition {
  plain: Condition = match @atom {
    :food => asks("food")
    :nights => asks("nights")
    :many_hours => :answer(id("hours"), :at_least(30))
    :few_hours => :answer(id("hours"), :at_most(10))
    :baker => :answer(id("trade"), :one_of(["bakery"]))
    :adult => adult
    :local_term => :term(id("town/risky"))
  }

  if @is_negated { :negation(plain) } else { plain }
}

pub fn law_of(sketches: [Sketch]) -> Law {
  var rules = List<Rule>()
  for at, sketch in sketches {
    from: Event = match sketch.anchor {
      :payday => payday
      :earlier(pick) if at > 0 => :step(rules[pick % at].id)
      else => :start
    }

    when =
      Condition.any(sketch.when.map(parts => Condition.all(parts.map(part => part.condition()))))
    name = if sketch.is_local { "town/r{at}" } else { "r{at}" }
    if sketch.replaced_by is some(pick) and at > 0 { rules[pick % at].replaces.push(id(name)) }
    rules.push(rule(name, when, from, :business_days(2)))
  }

  Law.on(start, books(rules, [
    Definition { id: id("town/risky"), means: :any([asks("nights"), :term(id("overworked"))]) },
    Definition { id: id("overworked"), means: :negation(:answer(id("hours"), :at_most(48))) },
  ]))
}

// For each question, one answer from each group that the rules above can tell apart.
pub const answer_groups: List<(Text, List<Answer>)> = [
  ("food", [:yes_no(false), :yes_no(true)]),
  ("nights", [:yes_no(false), :yes_no(true)]),
  ("hours", [:number(5), :number(20), :number(40), :number(60)]),
  ("trade", [:choice("bakery"), :choice("office")]),
  ("born", [:date(date("1990-01-01")), :date(date("2011-01-01"))]),
  ("payday", [:date(date("2027-03-31"))]),
]

// Each pick chooses an answer to one question, or leaves it open.
pub fn job_of(picks: [u8?; 6]) -> Job {
  var job = Job { facts: Facts { start, answers: Map() } }
  for at, (name, answers) in answer_groups {
    if picks[at] is some(pick) { job.facts.answers[id(name)] = answers[pick % answers.size] }
  }

  job
}
