// A record's marks, regrades and corrections, as its candidate and the officers are shown them.
import ../share/details { Details }
import ../share/marks { Mark, Marks, Subject }
import ./account
import ./state { Candidate, State }

// A side is none if the subject had no mark.
pub data MarkChange { key subject: Subject, was: Mark?, now: Mark? }

pub data Regrade { at: Moment, officer: Text, reason: Text, changes: List<MarkChange> }

pub data DetailsChange { at: Moment, officer: Text, was: Details, now: Details }

// The newest regrade is first, and so is the newest correction.
pub data Transcript {
  details: Details,
  marks: Marks,
  entered_at: Moment,
  regrades: List<Regrade>,
  corrections: List<DetailsChange>,
}

pub fn transcript(db: State, candidate: Candidate) -> Transcript {
  gradings = candidate.gradings
  var regrades = List<Regrade>()
  for index in reverse 1..gradings.size {
    grading = gradings[index]
    regrades.push(Regrade {
      at: grading.at,
      officer: account.name_of(db, grading.officer_id),
      reason: grading.reason,
      changes: changes_between(gradings[index - 1].marks, grading.marks),
    })
  }

  Transcript {
    details: candidate.details,
    marks: candidate.marks(),
    entered_at: gradings[0].at,
    regrades,
    corrections: candidate.corrections.reversed().map(correction => DetailsChange {
      at: correction.at,
      officer: account.name_of(db, correction.officer_id),
      was: correction.was,
      now: correction.now,
    }),
  }
}

fn changes_between(earlier: Marks, later: Marks) -> List<MarkChange> {
  Subject.all
    .map(subject => MarkChange { subject, was: earlier.get(subject), now: later.get(subject) })
    .filter(change => change.was != change.now)
}
