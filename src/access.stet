// Who may see what. Records are private rows, which can only be read through this file.
import calls
import server/backend { Staff, User }
import server/private_rows
import ./state { Candidate, State }

// Only an officer's call has a `Staff`, and officers may read every record.
pub fn record_for_office(db: State, _officer: Staff, id: Str) -> Candidate {
  stored = db.candidates.get(id) else fail calls.not_found("There's no such candidate.")
  stored.read(private_rows.read_as(id)) else panic("a record is saved under its owner's id")
}

pub fn check_not_own_record(db: State, officer_id: Str, id: Str) {
  if db.record_held_by(officer_id) == id {
    fail calls.forbidden("Another officer has to look after your own record.")
  }
}

pub fn own_record(db: State, user: User) -> Candidate? {
  id = try db.record_held_by(user.id)
  stored = try db.candidates.get(id)
  stored.read(private_rows.read_as(id))
}
