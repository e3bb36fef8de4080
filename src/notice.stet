// What My codes says that a recipient can work out today. Unlike the warning, this goes only by the
// current answers of their active codes, whose questions are in `active`.
import ../share/marks { Marks, Subject }
import ../share/question { Question }
import ./deduction { Sighting }
import ./subtraction

// The marks that follow from those answers, though none shows them.
pub fn given_away(active: [Question], current: Marks) -> List<Subject> {
  claim every subject in result { not is_on_show(subject, active, current) }

  // The harm is that they subtract their way to a mark, and the candidate isn't told.
  claim every subject: Subject {
    if any total in active { is_left_over(subject, total, active, current) } { result.has(subject) }
  }

  answering = active.filter(asked => has_answer(asked, current))
  sightings = answering.map(question => Sighting { question, marks: current })
  deduced = deduction.marks_given_away(sightings).map(it => it.subject)
  shown = subtraction.shown_by(answering)
  prove every other: Subject { is_on_show(other, active, current) == shown.has(other) }

  prove every subject: Subject {
    every total in active {
      if is_left_over(subject, total, active, current) {
        subtraction.leaves(total, subject, shown)
          and any asked in answering { identical(asked, total) }
      }
    }
  }

  prove every subject: Subject {
    if any total in active { is_left_over(subject, total, active, current) } {
      is_exposed(subject, answering, shown, deduced)
    }
  }

  Subject.all.filter(subject => is_exposed(subject, answering, shown, deduced))
}

fn is_exposed(
  subject: Subject,
  answering: [Question],
  shown: [Subject],
  deduced: [Subject],
) -> Bool {
  not shown.has(subject)
    and (deduced.has(subject) or answering.any(total => subtraction.leaves(total, subject, shown)))
}

// What withdrawing the code for `asked`, which is one of `active`, would add to those.
pub fn left_if_withdrawn(asked: Question, active: [Question], current: Marks) -> List<Subject> {
  // Fewer answers give no more away, so that can only be a mark which no other code shows. Few
  // codes have one, which saves a deduction for each of the rest.
  only_here = asked.subjects.filter(subject => {
    shows_now(asked, subject, current) and active.count(it => shows_now(it, subject, current)) == 1
  })

  if only_here.is_empty() { return [] }
  given_away(active.filter(it => it != asked), current).filter(subject => only_here.has(subject))
}

fn shows_now(asked: Question, subject: Subject, current: Marks) -> Bool {
  subtraction.shows(asked, subject) and has_answer(asked, current)
}

fn has_answer(asked: Question, current: Marks) -> Bool {
  asked.subjects.all(subject => current.has(subject))
}

spec fn is_left_over(
  subject: Subject,
  total: Question,
  active: [Question],
  current: Marks,
) -> Bool {
  total.extent is :total
    and total.subjects.has(subject)
    and not is_on_show(subject, active, current)
    and every other in total.subjects {
      current.has(other) and (other == subject or is_on_show(other, active, current))
    }
}

spec fn is_on_show(subject: Subject, active: [Question], current: Marks) -> Bool {
  any asked in active {
    asked.extent is :marks
      and asked.subjects.has(subject)
      and every chosen in asked.subjects { current.has(chosen) }
  }
}
