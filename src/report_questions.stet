// The open questions, as the employer reads them.
import ./questions { Question }
import ./urgency { ListedQuestion }
import ./wording { day_text, with_weekday }

// The numbered list that ends the checklist.
pub fn question_section(questions: [ListedQuestion]) -> List<Text> {
  claim result.size >= 2 and (result[1] == "No questions are open.") == (questions.size == 0)
  claim result[2..]
    == range_list(0, questions.size).flat_map(at => question_lines(at + 1, questions[at]))

  var lines: List<Text> = [
    "",
    if questions.is_empty() { "No questions are open." } else { "QUESTIONS, MOST USEFUL FIRST" },
  ]
  for at, listed in questions { lines += question_lines(at + 1, listed) }

  lines
}

fn question_lines(number: Int, listed: ListedQuestion) -> List<Text> {
  claim result.size == if listed.urgency is none { 3 } else { 4 }
  claim result[0].ends_with(listed.open.question.text)
  claim if listed.urgency is some(entry) {
    result[1].bytes
      == "    Urgent: \"{entry.title}\" may be due ".bytes + day_text(entry.date) + ['.']
  }

  claim if listed.urgency is none {
    every line in result[1..] { not line.starts_with("    Urgent") }
  }

  open = listed.open
  waiting = "{open.waiting.with_noun("item")} waiting for it"
  effect = if open.most == 0 {
    "Needs other answers too, to settle the {waiting}."
  } else if open.fewest == open.most {
    "Settles {open.most} of the {waiting}."
  } else {
    "Settles {open.fewest} to {open.most} of the {waiting}, depending on the answer."
  }

  var lines: List<Text> = ["{"{number}.".pad_end(3)} {open.question.text}"]
  if listed.urgency is some(entry) {
    lines.push("    Urgent: \"{entry.title}\" may be due {with_weekday(entry.date)}.")
  }

  lines + ["    {effect}", how_to_answer(open.question)]
}

// The list that follows the changes.
pub fn later_section(questions: [Question]) -> List<Text> {
  claim result.size == if questions.size == 0 { 0 } else { 2 + 2 * questions.size }
  claim every at, question in questions { result[2 + 2 * at].ends_with(question.text) }

  if questions.is_empty() { return [] }
  var lines: List<Text> = ["", "QUESTIONS FOR LATER"]
  for question in questions { lines += ["-   {question.text}", how_to_answer(question)] }

  lines
}

fn how_to_answer(question: Question) -> Text {
  "    Answer \"{question.id}\" with {question.kind.hint()}."
}
