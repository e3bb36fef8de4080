// Who may see what. Records and codes are private rows, which exports read only through this file.
import calls
import email { Email }
import server/backend { Staff, User }
import server/private_rows
import ../share/office_time
import ../share/terms { Statement }
import ./state { Candidate, Code, State }
import ./statement

// Only an officer's call has a `Staff`, and officers may read every record.
pub fn record_for_office(db: State, _officer: Staff, id: Str) -> Candidate {
  stored = db.candidates.get(id) else fail calls.not_found("There's no such candidate.")
  stored.read(private_rows.read_as(id)) else panic("a record is saved under its owner's id")
}

pub const own_record_refusal = "Another officer has to look after your own record."

pub fn is_own_address(db: State, officer: Staff, address: Email) -> Bool {
  db.addresses.get(officer.id) == "{address}"
}

pub fn check_not_own_record(db: State, officer_id: Str, id: Str) {
  if db.record_held_by(officer_id) == id { fail calls.forbidden(own_record_refusal) }
}

pub fn own_record(db: State, user: User) -> Candidate? {
  claim if db.record_held_by(user.id) is some(held) {
    identical(result, db.saved_record(held))
  } else {
    result is none
  }

  id = try db.record_held_by(user.id)
  stored = try db.candidates.get(id)
  stored.read(private_rows.read_as(id))
}

pub fn own_code(db: State, user: User, id: Str) -> Code? {
  claim if result is not none { db.is_code_of(user.id, id) }

  if not db.is_code_of(user.id, id) { return none }
  stored = try db.codes.get(id)
  stored.read(private_rows.read_as(stored.owner))
}

// Gives the oldest first.
pub fn own_codes(db: State, user: User) -> List<Code> {
  claim if db.record_held_by(user.id) is some(record_id) {
    every code in result {
      any id: Text {
        db.is_code_of(user.id, id) and identical(db.saved_code(record_id, id), some(code))
      }
    }
  } else {
    result.is_empty()
  }

  claim if db.record_held_by(user.id) is some(record_id) {
    every id: Text {
      if db.is_code_of(user.id, id) and db.saved_code(record_id, id) is some(saved) {
        any code in result { identical(code, saved) }
      }
    }
  }

  owner = db.record_held_by(user.id) else return []
  db.code_ids_of(owner).filter_map(id => own_code(db, user, id)).sorted_by(code => code.made_at)
}

// A visitor gets just the statement, and never the record or the code that it's made from.
pub fn statement_for_visitor(db: State, typed: Str, now: Moment) -> Statement? {
  claim if db.withdrawals.has(state.code_id(typed)) { result is none }
  claim if not db.codes.has(state.code_id(typed)) { result is none }
  claim if result?.last_day is some(last) { not (last < office_time.today(now)) }
  claim if db.codes.row(state.code_id(typed)) is some(row)
      and db.saved_code(row.owner, state.code_id(typed))?.terms.last_day is some(last)
      and last < office_time.today(now) {
    result is none
  }

  // Refusing every code would meet those claims, so this says that an active one is answered, from
  // its own candidate's record.
  claim if not db.withdrawals.has(state.code_id(typed))
      and db.codes.row(state.code_id(typed)) is some(row)
      and row.read(private_rows.read_as(row.owner)) is some(found)
      and not (found.terms.last_day is some(last) and last < office_time.today(now))
      and db.candidates.row(row.owner) is some(held)
      and held.read(private_rows.read_as(row.owner)) is some(candidate) {
    result == statement.of(candidate, found)
  }

  id = state.code_id(typed)
  if db.withdrawals.has(id) { return none }
  stored = try db.codes.get(id)
  reader = private_rows.read_as(stored.owner)
  code = try stored.read(reader)
  if code.terms.has_expired(office_time.today(now)) { return none }
  record = try db.candidates.get(stored.owner)
  statement.of(try record.read(reader), code)
}
