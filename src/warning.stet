// What a candidate is warned of before a code is made: the marks that its recipient could work out,
// though no active code shows them.
import ../share/marks { Mark, Marks, Subject, SubjectMark }
import ../share/question { Question }
import ../share/terms { Terms, recipient_key }
import ./deduction { Sighting }

// One of the candidate's earlier codes. It counts even if it no longer works, since its recipient
// may have written the answer down. `history` has the marks as they stood while it worked.
pub data Earlier { terms: Terms, is_active: Bool, history: List<Marks>, new_name: Text? = none }

// `total` has the subjects of the total that leaves this mark once the others are subtracted. It's
// none if working the mark out takes more than that.
pub data Exposure {
  key subject: Subject,
  mark: Mark,
  is_former: Bool = false,  // A regrade has since changed or removed it.
  total: List<Subject>?,
}

// `history` has the marks of each grading, and ends with today's.
pub fn exposures(new: Terms, codes: [Earlier], history: [Marks]) -> List<Exposure> {
  claim every subject: Subject {
    if needs_warning(
      subject,
      new.question,
      questions_given(new, codes),
      questions_answered(new, codes, history[history.size - 1]),
    ) {
      any exposure in result { exposure.subject == subject }
    }
  }

  (current, latest) = (history[history.size - 1], latest_marks(history))
  listed = listed_with(new, codes)
  others = linked_to(new, codes).filter(code => not listed.has(code))
  (given, answering) = (questions_given(new, codes), questions_answered(new, codes, current))
  answer = Sighting { question: new.question, marks: current }
  from_notes = newly_known(answer, notes_taken(listed, current), notes_taken(others, current))
  versions = [copy current, copy latest]
  deduced = from_notes
    + newly_known(answer, notes_as_if_fresh(listed, versions), notes_as_if_fresh(others, versions))
  exposed(new.question, given, answering, deduced.map(it => it.subject)).map(subject => {
    found = from_notes.filter(it => it.subject == subject).map(it => it.mark)
    mark = if found.is_empty() or found.has(latest[subject]) { latest[subject] } else { found[0] }
    Exposure {
      subject,
      mark,
      is_former: current.get(subject) != mark,
      total: total_that_leaves(subject, new.question, given)?.subjects,
    }
  })
}

// The codes that My codes would list the new one with.
fn listed_with(new: Terms, codes: [Earlier]) -> List<Earlier> {
  claim identical(result, codes.filter(code => is_listed_with(new, code.terms, code.new_name)))

  key = recipient_key(new.recipient)
  var theirs = List<Earlier>()
  for code in codes {
    if recipient_key(code.new_name else code.terms.recipient) == key { theirs.push(code) }
  }

  theirs
}

// Those, and any others that its recipient may hold. A code's old name may have been theirs or
// someone else's, so it's linked to the new one, and the links are followed both ways.
fn linked_to(new: Terms, codes: [Earlier]) -> List<Earlier> {
  claim every code in codes {
    if any link in codes {
      may_be_for(new, link.terms, link.new_name, code.terms, code.new_name)
    } {
      any kept in result { identical(kept, code) }
    }
  }

  links = codes.map(code => {
    (recipient_key(code.terms.recipient), recipient_key(code.new_name else code.terms.recipient))
  })

  keys = reached_from(recipient_key(new.recipient), links)
  prove every code in codes {
    keys.has(recipient_key(code.terms.recipient))
      == keys.has(recipient_key(code.new_name else code.terms.recipient))
  }

  prove every code in codes {
    if any link in codes {
      may_be_for(new, link.terms, link.new_name, code.terms, code.new_name)
    } {
      keys.has(recipient_key(code.terms.recipient))
    }
  }

  codes.filter(code => keys.has(recipient_key(code.terms.recipient)))
}

fn reached_from(first: Str, links: [(Text, Text)]) -> Set<Text> {
  claim result.has(first)
  claim every link in links { result.has(link.0) == result.has(link.1) }

  var reached = Set<Text>()
  reached.add(first)
  while links.find_where(link => reached.has(link.0) != reached.has(link.1)) is some(at) {
    invariant reached.has(first)

    reached.add(links[at].0)
    reached.add(links[at].1)
  }

  reached
}

pub fn questions_given(new: Terms, codes: [Earlier]) -> List<Question> {
  claim every code in codes {
    if any link in codes {
      may_be_for(new, link.terms, link.new_name, code.terms, code.new_name)
    } {
      any asked in result { identical(asked, code.terms.question) }
    }
  }

  linked_to(new, codes).map(code => code.terms.question)
}

pub fn questions_answered(new: Terms, codes: [Earlier], current: Marks) -> List<Question> {
  claim every asked in result {
    any code in codes {
      identical(code.terms.question, asked)
        and is_listed_with(new, code.terms, code.new_name)
        and code.is_active
        and every chosen in asked.subjects { current.has(chosen) }
    }
  }

  listed_with(new, codes)
    .filter(code => code.is_active and code.terms.question.subjects.all(it => current.has(it)))
    .map(code => code.terms.question)
}

// `given` is all that the recipient has been given before, and `answering` is what gives an answer
// today.
fn exposed(
  new: Question,
  given: [Question],
  answering: [Question],
  deduced: [Subject],
) -> List<Subject> {
  // The harm is that they subtract their way to a mark, and the candidate isn't told.
  claim every subject: Subject {
    if needs_warning(subject, new, given, answering) { result.has(subject) }
  }

  claim every subject in result { not is_listed(subject, new, answering) }

  Subject.all.filter(subject => {
    not is_shown(subject, new, answering)
      and (total_that_leaves(subject, new, given) is not none or deduced.has(subject))
  })
}

// The marks that `new` could leave as the only one missing from a total, whatever else its
// recipient has been given.
pub fn at_risk(new: Question, history: [Marks]) -> List<Subject> {
  claim every subject: Subject {
    result.has(subject)
      == if new.subjects.has(subject) {
        new.extent is :total
      } else {
        new.extent is :marks and any marks in history { marks.has(subject) }
      }
  }

  match new.extent {
    :total => new.subjects
    :marks =>
      Subject.all.filter(it => not new.subjects.has(it) and history.any(marks => marks.has(it)))
    :threshold(_) => []
  }
}

// Each subject's last mark, even if a regrade has removed it, since another may put it back.
fn latest_marks(history: [Marks]) -> Marks {
  var latest: Marks = Map()
  for marks in history {
    for subject, mark in marks { latest[subject] = mark }
  }

  latest
}

// ## Harder deductions
// Nobody knows when a recipient looked, or what they wrote down. A mark that's no news with one set
// of notes may be with another, so several are tried.

type Notes = List<Sighting>

// Each set of notes is in two parts: from the codes that are listed with the new one, and from
// those under other headings, of which its recipient may hold any or none.
fn newly_known(new: Sighting, listed: [Notes], others: [Notes]) -> List<SubjectMark> {
  var found = List<SubjectMark>()
  for i, notes in listed {
    is_repeat = List.filled_by(i, at => listed[at] == notes and others[at] == others[i]).has(true)
    if not is_repeat {
      found.append(deduction.newly_given_away(new, notes, others[i]))
    }
  }

  found
}

// They may have noted every answer that their codes ever gave, or just the first and today's.
fn notes_taken(codes: [Earlier], current: Marks) -> List<Notes> {
  var every_answer = Notes(), first_and_current = Notes()
  for code in codes {
    question = code.terms.question
    for marks in code.history { every_answer.push(Sighting { question, marks }) }
    first_and_current.push(Sighting { question, marks: code.history[0] })
    if code.is_active and code.history.size > 1 {
      first_and_current.push(Sighting { question, marks: current })
    }
  }

  [every_answer, first_and_current]
}

// To err toward warning, these take every answer to be up to date, with the ended codes and
// without.
fn notes_as_if_fresh(codes: [Earlier], versions: [Marks]) -> List<Notes> {
  active = codes.filter(code => code.is_active)
  versions.flat_map(marks => [
    codes.map(code => Sighting { question: code.terms.question, marks }),
    active.map(code => Sighting { question: code.terms.question, marks }),
  ])
}

// ## One mark left over from a total

// Finds a total of which every other mark is shown, where the new code is the total or shows one.
fn total_that_leaves(subject: Subject, new: Question, given: [Question]) -> Question? {
  if leaves(new, subject, new, given) { return new }
  given.first_where(total => {
    leaves(total, subject, new, given) and total.subjects.any(other => shows(new, other))
  })
}

pub fn leaves(total: Question, subject: Subject, new: Question, given: [Question]) -> Bool {
  claim result == leaves_only(subject, total, new, given)

  total.extent is :total
    and total.subjects.has(subject)
    and total.subjects.all(other => other == subject or is_shown(other, new, given))
}

fn is_shown(subject: Subject, new: Question, others: [Question]) -> Bool {
  shows(new, subject) or others.any(asked => shows(asked, subject))
}

pub fn shows(asked: Question, subject: Subject) -> Bool {
  asked.extent is :marks and asked.subjects.has(subject)
}

// ## What the claims mean
// These are kept apart from the code above, so that one slip can't change both.

spec fn are_same(one: Str, other: Str) -> Bool {
  recipient_key(one) returns _
    and recipient_key(other) returns _
    and recipient_key(one) == recipient_key(other)
}

pub spec fn is_listed_with(new: Terms, terms: Terms, new_name: Text?) -> Bool {
  are_same(new.recipient, new_name else terms.recipient)
}

// Whether a code was made for this name, or has it now.
spec fn goes_by(name: Str, terms: Terms, new_name: Text?) -> Bool {
  are_same(name, terms.recipient) or are_same(name, new_name else terms.recipient)
}

// Whether a code shares a name with `link`, which goes by the new code's. It may be `link` itself.
pub spec fn may_be_for(
  new: Terms,
  link: Terms,
  link_name: Text?,
  terms: Terms,
  new_name: Text?,
) -> Bool {
  goes_by(new.recipient, link, link_name)
    and (goes_by(link.recipient, terms, new_name)
      or goes_by(link_name else link.recipient, terms, new_name))
}

pub spec fn needs_warning(
  subject: Subject,
  new: Question,
  given: [Question],
  answering: [Question],
) -> Bool {
  not is_listed(subject, new, answering)
    and (leaves_only(subject, new, new, given) or any total in given {
      leaves_only(subject, total, new, given)
        and any other in total.subjects { is_listed(other, new, []) }
    })
}

pub spec fn is_listed(subject: Subject, new: Question, others: [Question]) -> Bool {
  (new.extent is :marks and new.subjects.has(subject))
    or any asked in others { asked.extent is :marks and asked.subjects.has(subject) }
}

pub spec fn leaves_only(
  subject: Subject,
  total: Question,
  new: Question,
  given: [Question],
) -> Bool {
  total.extent is :total
    and total.subjects.has(subject)
    and every other in total.subjects { other == subject or is_listed(other, new, given) }
}
