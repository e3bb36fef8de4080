// A candidate's own codes. This file withdraws them, and its parts list, make and rename them.
// They're one module so that each call keeps its address, under /_calls/codes/.
part codes_listing, codes_making, codes_renaming

import calls { Edit }
import server/backend { Now, Tx, User }
import server/private_rows { Private }
import ../share/code_text
import ../share/marks { Marks, Subject }
import ../share/office_time
import ../share/question { Question }
import ../share/terms { Recipient, Statement, Terms, recipient_key }
import ./access
import ./headings { Entry, RecipientGroup }
import ./notice
import ./state { Candidate, Code, State }
import ./statement
import ./warning { Exposure }
import ./warning_rule

// A code never changes, so its id says all that the candidate decided on.
export mutation withdraw(_user: User, edit db: State, edit tx: Tx, id: Text) {
  claim succeeds == (old db).is_code_of((old tx).user_id, id)
  claim if succeeds { db.withdrawals.row(id) is not none }

  if not db.is_code_of(tx.user_id, id) { fail no_such_code() }
  db.withdraw(id, tx.now)
}

fn own_record(db: State, user: User) -> Candidate {
  access.own_record(db, user) else fail no_marks()
}

fn no_marks() -> calls.CallError {
  calls.forbidden("You can share your marks once the office has entered them.")
}

fn no_such_code() -> calls.CallError { calls.not_found("You have no such code.") }
