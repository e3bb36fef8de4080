// What a candidate is warned of before a code is made: the marks that its recipient could work out,
// though no active code shows them.
import ../share/marks { Mark, Marks, Subject }
import ../share/question { Question }
import ../share/terms { Terms, recipient_key }
import ./deduction { Sighting }

// One of the candidate's earlier codes. It counts even if it no longer works, since its recipient
// may have written the answer down.
pub data Earlier { terms: Terms, is_active: Bool }

// `total` has the subjects of the total that leaves this mark once the others are subtracted. It's
// none if working the mark out takes more than that.
pub data Exposure { key subject: Subject, mark: Mark, total: List<Subject>? }

pub fn exposures(new: Terms, codes: [Earlier], marks: Marks) -> List<Exposure> {
  theirs = codes.filter(code => recipient_key(code.terms.recipient) == recipient_key(new.recipient))
  given = theirs.map(code => code.terms.question)
  active = theirs.filter(code => code.is_active).map(code => code.terms.question)
  exposed(new.question, given, active, marks).map(subject => Exposure {
    subject,
    mark: marks[subject],
    total: total_that_leaves(subject, new.question, given)?.subjects,
  })
}

// `given` is all that the recipient has been given before, and `active` is what still works.
fn exposed(new: Question, given: [Question], active: [Question], marks: Marks) -> List<Subject> {
  // The harm is that they subtract their way to a mark, and the candidate isn't told.
  claim every subject: Subject {
    if marks.has(subject) and not is_listed(subject, new, active) {
      if leaves_only(subject, new, new, given) { result.has(subject) } and every total in given {
        if leaves_only(subject, total, new, given)
            and any other in total.subjects { is_listed(other, new, []) } {
          result.has(subject)
        }
      }
    }
  }

  claim every subject in result { marks.has(subject) and not is_listed(subject, new, active) }

  // They may or may not remember the codes that have ended, so this tries it both ways.
  deduced = newly_known(new, given, marks) + newly_known(new, active, marks)
  Subject.all.filter(subject => {
    marks.has(subject)
      and not is_shown(subject, new, active)
      and (total_that_leaves(subject, new, given) is not none or deduced.has(subject))
  })
}

fn newly_known(new: Question, held: [Question], marks: Marks) -> List<Subject> {
  before = held.map(question => Sighting { question, marks })
  known = deduction.marks_given_away(before)
  deduction.marks_given_away(before + [Sighting { question: new, marks }])
    .filter(found => not known.has(found))
    .map(found => found.subject)
}

// Finds a total of which every other mark is shown, where the new code is the total or shows one.
fn total_that_leaves(subject: Subject, new: Question, given: [Question]) -> Question? {
  if leaves(new, subject, new, given) { return new }
  given.first_where(total => {
    leaves(total, subject, new, given) and total.subjects.any(other => shows(new, other))
  })
}

fn leaves(total: Question, subject: Subject, new: Question, given: [Question]) -> Bool {
  total.extent is :total
    and total.subjects.has(subject)
    and total.subjects.all(other => other == subject or is_shown(other, new, given))
}

fn is_shown(subject: Subject, new: Question, others: [Question]) -> Bool {
  shows(new, subject) or others.any(asked => shows(asked, subject))
}

fn shows(asked: Question, subject: Subject) -> Bool {
  asked.extent is :marks and asked.subjects.has(subject)
}

// ## What the claims mean
// These are kept apart from the code above, so that one slip can't change both.

spec fn is_listed(subject: Subject, new: Question, others: [Question]) -> Bool {
  (new.extent is :marks and new.subjects.has(subject))
    or any asked in others { asked.extent is :marks and asked.subjects.has(subject) }
}

spec fn leaves_only(subject: Subject, total: Question, new: Question, given: [Question]) -> Bool {
  total.extent is :total
    and total.subjects.has(subject)
    and every other in total.subjects { other == subject or is_listed(other, new, given) }
}
