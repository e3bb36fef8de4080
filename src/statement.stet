// Puts together what a code says. The candidate's preview comes from here too, so it can't differ
// from what the recipient gets.
import ../share/question
import ../share/terms { Detail, Statement }
import ./state { Candidate, Code, Correction }

pub fn of(candidate: Candidate, code: Code) -> Statement {
  spec gradings = candidate.gradings
  claim result.question == code.terms.question and result.recipient == code.terms.recipient
  claim result.made_on == code.made_on() and result.last_day == code.terms.last_day
  claim result.answer == question.answer(code.terms.question, gradings[gradings.size - 1].marks)
  claim result.is_changed == any i in code.first_grading..gradings.size {
    question.answer(code.terms.question, gradings[i].marks)
      != question.answer(code.terms.question, gradings[code.first_grading].marks)
  }

  claim if code.terms.details.has(:name) {
    result.name == candidate.details.name
  } else {
    result.name is none
  }

  claim if code.terms.details.has(:born) {
    result.born == candidate.details.born
  } else {
    result.born is none
  }

  claim if code.terms.details.has(:number) {
    result.number == candidate.details.number
  } else {
    result.number is none
  }

  claim every detail: Detail {
    result.corrected.has(detail)
      == (code.terms.details.has(detail)
        and any i in code.first_correction..candidate.corrections.size {
          Correction { was, now, .. } = candidate.corrections[i]
          (detail is :name and was.name != now.name)
            or (detail is :born and was.born != now.born)
            or (detail is :number and was.number != now.number)
        })
  }

  terms = code.terms
  history = candidate.gradings[code.first_grading..].map(grading => grading.marks)
  corrections = candidate.corrections[code.first_correction..]
  Statement {
    recipient: terms.recipient,
    name: if terms.details.has(:name) { candidate.details.name } else { none },
    born: if terms.details.has(:born) { candidate.details.born } else { none },
    number: if terms.details.has(:number) { candidate.details.number } else { none },
    question: terms.question,
    answer: question.answer(terms.question, candidate.marks()),
    is_changed: question.has_changed(terms.question, history),
    corrected: Detail.all.filter(detail => {
      terms.details.has(detail) and corrections.any(correction => changes(correction, detail))
    }),
    made_on: code.made_on(),
    last_day: terms.last_day,
  }
}

fn changes(correction: Correction, detail: Detail) -> Bool {
  match detail {
    :name => correction.was.name != correction.now.name
    :born => correction.was.born != correction.now.born
    :number => correction.was.number != correction.now.number
  }
}
