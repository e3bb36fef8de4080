// Proofs that a reply doesn't depend on what's hidden from its caller. Nothing calls these. Each
// gets a reply, changes a secret, and asks again. A refusal could give a secret away too, so it's
// compared, or else counts as a leak.
import server/backend { Now, Staff, User }
import server/private_rows { Private }
import ../share/question
import ../share/terms { Recipient, Statement }
import ./codes
import ./register
import ./state { Candidate, Code, Correction, Grading, State }
import ./statement
import ./visitors

// A withdrawn code gets the reply that it would on a server which has never heard of it, whatever
// else either server has saved.
pub fn withdrawn_code_reveals_nothing(edit db: State, other_db: State, now: Now, code: Text) -> Bool
    fails nothing {
  claim result

  if other_db.codes.has(state.code_id(code)) { return true }
  db.withdraw(state.code_id(code), now)
  (visitors.look_up(db, now, code) == visitors.look_up(other_db, now, code)) catch _ { false }
}

// Nothing in another candidate's record makes any difference to a code.
pub fn code_reveals_no_other_record(
  edit db: State,
  now: Now,
  code: Text,
  other_id: Text,
  other: Private<Candidate>,
) -> Bool fails nothing {
  claim result

  if db.codes.get(state.code_id(code))?.owner == other_id { return true }
  before = visitors.look_up(db, now, code) catch _ { return false }
  db.candidates.put(other_id, other)
  (visitors.look_up(db, now, code) == before) catch _ { false }
}

// A regrade that leaves a code's answer alone leaves all of its statement alone.
pub fn harmless_regrade_is_unseen(candidate: Candidate, regrade: Grading, code: Code) -> Bool
    fails nothing {
  claim result

  if code.first_grading >= candidate.gradings.size { return true }
  before = statement.of(candidate, code)
  if question.answer(code.terms.question, regrade.marks) != before.answer { return true }
  regraded = Candidate { ..candidate, gradings: candidate.gradings + [regrade] }
  statement.of(regraded, code) == before
}

// So does a correction that leaves alone the details that it shows.
pub fn hidden_correction_is_unseen(candidate: Candidate, correction: Correction, code: Code) -> Bool
    fails nothing {
  claim result

  Correction { was, now, .. } = correction
  if was != candidate.details or code.first_correction > candidate.corrections.size { return true }
  if code.terms.details.has(:name) and now.name != was.name { return true }
  if code.terms.details.has(:born) and now.born != was.born { return true }
  if code.terms.details.has(:number) and now.number != was.number { return true }
  before = statement.of(candidate, code)
  corrections = candidate.corrections + [correction]
  corrected = Candidate { ..candidate, details: now, corrections }
  statement.of(corrected, code) == before
}

// To anyone but its maker, a code's id is like one that was never used, even if they hold its
// record.
pub fn anothers_code_is_unseen(
  edit db: State,
  user: User,
  now: Now,
  id: Text,
  record_id: Text,
  code: Code,
) -> ProofOnly<Bool> fails nothing {
  claim result

  if code.maker_id is none or code.maker_id == user.id { return proof_only(true) }
  db.codes.remove(id)
  without = outcome(() => codes.one(user, db, now, id))
  db.codes.put(id, Private(record_id, code))
  with_code = outcome(() => codes.one(user, db, now, id))
  proof_only(identical(without, with_code))
}

// Making and withdrawing a code changes nothing in the record that an officer is shown.
pub fn record_reveals_no_code(
  edit db: State,
  officer: Staff,
  record_id: Text,
  id: Text,
  code: Private<Code>,
  withdrawn_at: Moment?,
) -> ProofOnly<Bool> fails nothing {
  claim result

  before = outcome(() => register.record(officer, db, record_id))
  db.codes.put(id, code)
  if withdrawn_at is some(moment) { db.withdraw(id, moment) }
  after = outcome(() => register.record(officer, db, record_id))
  proof_only(identical(before, after))
}

// Nor does a rename, and it makes no difference to what any code gives a visitor.
pub fn rename_is_unseen(
  edit db: State,
  now: Now,
  code: Text,
  officer: Staff,
  record_id: Text,
  id: Text,
  new_name: Private<Recipient>,
) -> ProofOnly<Bool> fails nothing {
  claim result

  answer = outcome(() => visitors.look_up(db, now, code))
  record = outcome(() => register.record(officer, db, record_id))
  db.new_names.put(id, new_name)
  later_answer = outcome(() => visitors.look_up(db, now, code))
  later_record = outcome(() => register.record(officer, db, record_id))
  proof_only(identical(answer, later_answer) and identical(record, later_record))
}

type Outcome<T, E> = replied(T) | refused(E)

fn outcome<T, E>(ask: fn() -> T fails E) -> Outcome<T, E> {
  :replied(ask() catch refusal { return :refused(refusal) })
}
