// What a candidate is warned of before a code is made: the marks that its recipient could work out,
// though no active code shows them. holdings.stet says which codes the recipient may have,
// subtraction.stet finds the plain cases, and recipient_notes.stet finds the harder ones.
import ../share/marks { Mark, Marks, Subject, SubjectMark }
import ../share/question { Question }
import ../share/terms { Terms }
import ./holdings { Earlier, questions_answered, questions_given }
import ./recipient_notes
import ./subtraction

// `total` has the subjects of the total that leaves this mark once the others are subtracted. It's
// none if working the mark out takes more than that.
pub data Exposure {
  key subject: Subject,
  mark: Mark,
  is_former: Bool = false,  // A regrade has since changed or removed it.
  total: List<Subject>?,
}

// `history` has the marks of each grading, and ends with today's.
pub fn exposures(new: Terms, codes: [Earlier], history: [Marks]) -> List<Exposure> {
  claim every subject: Subject {
    if needs_warning(
      subject,
      new.question,
      questions_given(new, codes),
      questions_answered(new, codes, history[history.size - 1]),
    ) {
      any exposure in result { exposure.subject == subject }
    }
  }

  (current, latest) = (history[history.size - 1], latest_marks(history))
  given = questions_given(new, codes)
  news = recipient_notes.news_from(new.question, holdings.of(new, codes), current, latest)
  subjects = exposed(new.question, given, questions_answered(new, codes, current), news.subjects())
  subjects.map(subject => {
    mark = mark_to_quote(subject, news.from_notes, latest)
    Exposure {
      subject,
      mark,
      is_former: current.get(subject) != mark,
      total: total_that_leaves(subject, new.question, given)?.subjects,
    }
  })
}

// That's the subject's latest mark, unless the recipient's notes lead only to earlier ones.
fn mark_to_quote(subject: Subject, from_notes: [SubjectMark], latest: Marks) -> Mark {
  found = from_notes.filter(it => it.subject == subject).map(it => it.mark)
  if found.is_empty() or found.has(latest[subject]) { latest[subject] } else { found[0] }
}

// `given` is all that the recipient has been given before, and `answering` is what gives an answer
// today.
fn exposed(
  new: Question,
  given: [Question],
  answering: [Question],
  deduced: [Subject],
) -> List<Subject> {
  // The harm is that they subtract their way to a mark, and the candidate isn't told.
  claim every subject: Subject {
    if needs_warning(subject, new, given, answering) { result.has(subject) }
  }

  claim every subject in result { not is_mark_shown(subject, new, answering) }

  Subject.all.filter(subject => {
    not (subtraction.shows(new, subject) or answering.any(it => subtraction.shows(it, subject)))
      and (total_that_leaves(subject, new, given) is not none or deduced.has(subject))
  })
}

// Finds a total of which every other mark is shown, where the new code is the total or shows one.
fn total_that_leaves(subject: Subject, new: Question, given: [Question]) -> Question? {
  claim (result is not none) == is_left_over(subject, new, given)

  shown = subtraction.shown_by(given) + subtraction.shown_by([new])
  if subtraction.leaves(new, subject, shown) { return new }
  given.first_where(total => {
    subtraction.leaves(total, subject, shown)
      and total.subjects.any(other => subtraction.shows(new, other))
  })
}

// The marks that `new` could leave as the only one missing from a total, whatever else its
// recipient has been given.
pub fn at_risk(new: Question, history: [Marks]) -> List<Subject> {
  claim every subject: Subject {
    result.has(subject)
      == if new.subjects.has(subject) {
        new.extent is :total
      } else {
        new.extent is :marks and any marks in history { marks.has(subject) }
      }
  }

  match new.extent {
    :total => new.subjects
    :marks =>
      Subject.all.filter(it => not new.subjects.has(it) and history.any(marks => marks.has(it)))
    :threshold(_) => []
  }
}

// Each subject's last mark, even if a regrade has removed it, since another may put it back.
fn latest_marks(history: [Marks]) -> Marks {
  var latest: Marks = Map()
  for marks in history {
    for subject, mark in marks { latest[subject] = mark }
  }

  latest
}

// ## What the claims mean
// These are kept apart from the code above, so that one slip can't change both.

pub spec fn needs_warning(
  subject: Subject,
  new: Question,
  given: [Question],
  answering: [Question],
) -> Bool {
  not is_mark_shown(subject, new, answering) and is_left_over(subject, new, given)
}

// The new code has to play a part, as the total or as one of its marks.
spec fn is_left_over(subject: Subject, new: Question, given: [Question]) -> Bool {
  leaves_only(subject, new, new, given) or any total in given {
    leaves_only(subject, total, new, given)
      and any other in total.subjects { is_mark_shown(other, new, []) }
  }
}

pub spec fn is_mark_shown(subject: Subject, new: Question, others: [Question]) -> Bool {
  (new.extent is :marks and new.subjects.has(subject))
    or any asked in others { asked.extent is :marks and asked.subjects.has(subject) }
}

pub spec fn leaves_only(
  subject: Subject,
  total: Question,
  new: Question,
  given: [Question],
) -> Bool {
  total.extent is :total
    and total.subjects.has(subject)
    and every other in total.subjects { other == subject or is_mark_shown(other, new, given) }
}
