// The plain way to work out a mark: take a total's other marks away from it. The warning and the
// notice both find this by itself, since it's proved and the cleverer deductions aren't.
import ../share/marks { Subject }
import ../share/question { Question }

// Whether `total` is a total that has this subject, and all of its others are among those `shown`.
pub fn leaves(total: Question, subject: Subject, shown: [Subject]) -> Bool {
  claim result
    == (total.extent is :total
      and total.subjects.has(subject)
      and every other in total.subjects { other == subject or shown.has(other) })

  total.extent is :total
    and total.subjects.has(subject)
    and total.subjects.all(other => other == subject or shown.has(other))
}

pub fn shown_by(questions: [Question]) -> List<Subject> {
  claim every subject: Subject {
    result.has(subject)
      == any asked in questions { asked.extent is :marks and asked.subjects.has(subject) }
  }

  Subject.all.filter(subject => questions.any(asked => shows(asked, subject)))
}

pub fn shows(asked: Question, subject: Subject) -> Bool {
  asked.extent is :marks and asked.subjects.has(subject)
}
