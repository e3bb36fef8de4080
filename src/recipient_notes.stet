// What a recipient may have written down. Nobody knows when they looked, and a mark that's no news
// with one set of notes may be with another, so several are tried.
import ../share/marks { Marks, Subject, SubjectMark }
import ../share/question { Question }
import ./deduction { Notes, Sighting }
import ./holdings { Earlier, Holdings }

// The marks that a new code could be news of. Those `from_notes` follow from answers that were
// really given. To err toward warning, those `if_fresh` take every answer to be up to date.
pub data News { from_notes: List<SubjectMark>, if_fresh: List<SubjectMark> }

pub fn News.subjects(self) -> List<Subject> { (@from_notes + @if_fresh).map(it => it.subject) }

// `latest` has each subject's last mark, even one that's no longer among the `current` ones.
pub fn news_from(new: Question, held: Holdings, current: Marks, latest: Marks) -> News {
  answer = Sighting { question: new, marks: current }
  News {
    from_notes: news_with_any(answer, [
      notes_of(held, code => every_answer(code)),
      notes_of(held, code => first_and_current(code, current)),
    ]),
    if_fresh: news_with_any(answer, fresh_notes(held, current) + fresh_notes(held, latest)),
  }
}

fn news_with_any(new: Sighting, possible: [Notes]) -> List<SubjectMark> {
  var found = List<SubjectMark>()
  for i, notes in possible {
    // Without a regrade or an ended code, several sets are the same.
    if not possible[..i].has(notes) { found.append(deduction.newly_given_away(new, notes)) }
  }

  found
}

fn notes_of(held: Holdings, noted: fn(Earlier) -> List<Sighting>) -> Notes {
  Notes { certain: held.certain.flat_map(noted), doubtful: held.doubtful.flat_map(noted) }
}

fn every_answer(code: Earlier) -> List<Sighting> {
  code.history.map(marks => sighting(code, marks))
}

fn first_and_current(code: Earlier, current: Marks) -> List<Sighting> {
  first = sighting(code, code.history[0])
  if code.is_active and code.history.size > 1 { [first, sighting(code, current)] } else { [first] }
}

// The answers that these marks would give, with the ended codes and without.
fn fresh_notes(held: Holdings, marks: Marks) -> List<Notes> {
  [
    notes_of(held, code => [sighting(code, marks)]),
    notes_of(held, code => if code.is_active { [sighting(code, marks)] } else { [] }),
  ]
}

fn sighting(code: Earlier, marks: Marks) -> Sighting {
  Sighting { question: code.terms.question, marks }
}
