// Proofs that a visitor's reply doesn't depend on what's hidden from them. Nothing calls these.
// Each looks a code up, changes a secret, and looks it up again. A refusal could give a secret
// away too, so it counts as a leak.
import time
import server/backend { Now }
import server/private_rows { Private }
import ../share/question
import ../share/terms { Statement, Terms }
import ./state { Candidate, Grading, State }
import ./statement
import ./visitors

// A withdrawn code gets the reply that it would on a server which has never heard of it, whatever
// else either server has saved.
pub fn withdrawn_code_reveals_nothing(edit db: State, other_db: State, now: Now, code: Text) -> Bool
    fails nothing {
  claim result

  if other_db.codes.has(state.code_id(code)) { return true }
  db.withdraw(state.code_id(code), now)
  (visitors.look_up(db, now, code) == visitors.look_up(other_db, now, code)) catch _ { false }
}

// Nothing in another candidate's record makes any difference to a code.
pub fn code_reveals_no_other_record(
  edit db: State,
  now: Now,
  code: Text,
  other_id: Text,
  other: Private<Candidate>,
) -> Bool fails nothing {
  claim result

  if db.codes.get(state.code_id(code))?.owner == other_id { return true }
  before = visitors.look_up(db, now, code) catch _ { return false }
  db.candidates.put(other_id, other)
  (visitors.look_up(db, now, code) == before) catch _ { false }
}

// A regrade that leaves a code's answer alone leaves all of its statement alone.
pub fn harmless_regrade_is_unseen(
  candidate: Candidate,
  regrade: Grading,
  terms: Terms,
  first_grading: Size,
  made_on: time.Date,
) -> Bool fails nothing {
  claim result

  if first_grading >= candidate.gradings.size { return true }
  before = statement.of(candidate, terms, first_grading, made_on)
  if question.answer(terms.question, regrade.marks) != before.answer { return true }
  regraded = Candidate { ..candidate, gradings: candidate.gradings + [regrade] }
  statement.of(regraded, terms, first_grading, made_on) == before
}
