// Entering many candidates at once. Only officers can call these.
import calls
import server/backend { Now, Staff, Tx }
import ../share/details { Details }
import ./access
import ./register { RecordSummary }
import ./spreadsheet { Problem, Reading }
import ./state { State }

// Each row's id is its line.
pub data ImportPreview { rows: List<RecordSummary>, problems: List<Problem> }

export query preview(officer: Staff, db: State, now: Now, text: Text) -> ImportPreview {
  Reading { rows, problems } = checked(db, officer, now, text)
  ImportPreview {
    rows: rows.map(row => RecordSummary("{row.line}", row.details, row.marks)),
    problems,
  }
}

// Saves every row or none, and returns how many there were. It only adds, so that a mark can't be
// changed without a regrade.
export mutation save(officer: Staff, edit db: State, edit tx: Tx, text: Text) -> Int {
  Reading { rows, problems } = checked(db, officer, tx.now, text)
  if problems.first() is some(problem) {
    fail calls.invalid("Nothing was imported. Line {problem.line}: {problem.message}")
  }

  if rows.is_empty() { fail calls.invalid("There are no candidates to import.") }
  for row in rows {
    // The officer neither gains a record nor changes the one that they have.
    invariant tx.user_id == (old tx).user_id
    invariant db.record_held_by(tx.user_id) == (old db).record_held_by(tx.user_id)
    invariant if db.record_held_by(tx.user_id) is some(own) {
      identical(db.candidates.row(own), (old db).candidates.row(own))
    }

    // Each record that's been added is new and was checked, and has their id on it, and the time.
    invariant tx.now == (old tx).now
    invariant every id: Text {
      identical(db.candidates.row(id), (old db).candidates.row(id))
        or ((old db).candidates.row(id) is none
          and db.saved_record(id) is some(added)
          and added.corrections.is_empty()
          and added.details.born.year >= 1900
          and every grading in added.gradings {
            grading.officer_id == tx.user_id and grading.at == tx.now
          })
    }

    _ = register.enter(edit db, edit tx, row.details, row.marks)
  }

  rows.size
}

// Reads the text, and checks each row against the register and the rows above it.
fn checked(db: State, officer: Staff, now: Moment, text: Str) -> Reading {
  Reading { rows, problems } = spreadsheet.read(text)
  var reading = Reading { problems }
  for row in rows {
    if clash(db, officer, now, row.details, reading.rows) is some(message) {
      reading.problems.push(Problem { line: row.line, message })
    } else {
      reading.rows.push(row)
    }
  }

  reading.problems.sort_by(problem => problem.line)
  reading
}

fn clash(
  db: State,
  officer: Staff,
  now: Moment,
  details: Details,
  above: [spreadsheet.Row],
) -> Text? {
  if access.is_own_address(db, officer, details.email) { return access.own_record_refusal }
  register.check_details(db, now, details) catch refusal { return refusal.message }
  twin = try above.first_where(
    row => row.details.number == details.number or row.details.email == details.email
  )
  "Line {twin.line} has the same number or email address."
}
