// Entering many candidates at once. Only officers can call these.
import calls
import server/backend { Now, Staff, Tx }
import ../share/details { Details }
import ./register { Listed }
import ./spreadsheet { Problem, Reading }
import ./state { State }

// Each row's id is its line.
pub data ImportPreview { rows: List<Listed>, problems: List<Problem> }

export query preview(_officer: Staff, db: State, now: Now, text: Text) -> ImportPreview {
  Reading { rows, problems } = checked(db, now, text)
  ImportPreview { rows: rows.map(row => Listed("{row.line}", row.details, row.marks)), problems }
}

// Saves every row or none, and returns how many there were. It only adds, so that a mark can't be
// changed without a regrade.
export mutation save(_officer: Staff, edit db: State, edit tx: Tx, text: Text) -> Int {
  Reading { rows, problems } = checked(db, tx.now, text)
  if problems.first() is some(problem) {
    fail calls.invalid("Nothing was imported. Line {problem.line}: {problem.message}")
  }

  if rows.is_empty() { fail calls.invalid("There are no candidates to import.") }
  for row in rows { _ = register.enter(edit db, edit tx, row.details, row.marks) }
  rows.size
}

// Reads the text, and checks each row against the register and the rows above it.
fn checked(db: State, now: Moment, text: Str) -> Reading {
  Reading { rows, problems } = spreadsheet.read(text)
  var reading = Reading { problems }
  for row in rows {
    if clash(db, now, row.details, reading.rows) is some(message) {
      reading.problems.push(Problem { line: row.line, message })
    } else {
      reading.rows.push(row)
    }
  }

  reading.problems.sort_by(problem => problem.line)
  reading
}

fn clash(db: State, now: Moment, details: Details, above: [spreadsheet.Row]) -> Text? {
  register.check_details(db, now, details) catch refusal { return refusal.message }
  twin = try above.first_where(
    row => row.details.number == details.number or row.details.email == details.email
  )
  "Line {twin.line} has the same number or email address."
}
