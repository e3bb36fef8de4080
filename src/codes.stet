// A candidate's own codes.
import calls { Edit }
import server/backend { Now, Tx, User }
import server/private_rows { Private }
import ../share/code_text
import ../share/marks { Marks, Subject }
import ../share/office_time
import ../share/question { Question }
import ../share/terms { Recipient, Statement, Terms, recipient_key }
import ./access
import ./headings { Entry, Group }
import ./notice
import ./state { Candidate, Code, State }
import ./statement
import ./warning { Exposure }
import ./warning_rule

// No code is ever deleted, so this keeps one candidate from filling the server.
const max_codes = 200

pub type Status = active | expired | withdrawn

pub data OwnCode {
  key id: Text,
  text: Text,
  status: Status,
  recipient: Text,  // their new name if they have one, which the statement never does
  statement: Statement,
  left_if_withdrawn: List<Subject> = [],  // what withdrawing it would add to `given_away`
}

pub data RecipientCodes {
  key id: Text,  // their oldest code's
  name: Text,    // as it was typed for the last rename, or else for their newest code
  codes: List<OwnCode>,
  given_away: List<Subject>,  // the marks that their active codes give away, and don't show
}

// Gives the newest first, among recipients and among each one's codes.
export query by_recipient(user: User, db: State, now: Now) -> List<RecipientCodes> {
  claim if succeeds {
    every group in result {
      every listed in group.codes { is_among(listed, access.own_codes(db, user)) }
    }
  }

  claim if succeeds and every id: Text { not db.is_code_of(user.id, id) } { result.is_empty() }

  // Grouping them neither drops a code nor repeats one.
  claim if succeeds and access.own_record(db, user) is not none {
    every id: Text {
      result.sum(group => group.codes.count(listed => listed.id == id))
        == access.own_codes(db, user).count(code => state.code_id(code.text) == id)
    }
  }

  // A notice goes by nothing but those codes and the current marks.
  claim if succeeds and access.own_record(db, user) is some(record) {
    every group in result {
      group.given_away == notice.given_away(active_questions(group.codes), record.marks())
    }
  }

  candidate = access.own_record(db, user) else return []
  headings.all(db, user).map(group => listing(db, candidate, group, now))
}

fn listing(db: State, candidate: Candidate, group: Group, now: Moment) -> RecipientCodes {
  claim result.given_away == notice.given_away(active_questions(result.codes), candidate.marks())
  claim every listed in result.codes { is_among(listed, group.entries.map(entry => entry.code)) }
  claim every id: Text {
    result.codes.count(listed => listed.id == id) == group.entries.count(entry => entry.id == id)
  }

  (theirs, current) = (shown(db, candidate, group, now), candidate.marks())
  active = active_questions(theirs)
  codes = theirs.map(code => with_withdrawal(code, active, current))
  RecipientCodes {
    id: group.id() else panic("a listed recipient has a code"),
    name: group.heading(),
    given_away: notice.given_away(active_questions(codes), current),
    codes,
  }
}

// It's as `by_recipient` lists it, without the deductions for the recipient's other codes.
export query one(user: User, db: State, now: Now, id: Text) -> OwnCode {
  code = access.own_code(db, user, id) else fail no_such_code()
  candidate = own_record(db, user)
  theirs = shown(db, candidate, headings.under(db, user, headings.key_of(db, user, code)), now)
  wanted = theirs.first_where(it => it.id == id) else panic("a code is under its own heading")
  with_withdrawal(wanted, active_questions(theirs), candidate.marks())
}

fn shown(db: State, candidate: Candidate, group: Group, now: Moment) -> List<OwnCode> {
  group.entries.map(entry => {
    Entry { id, code } = entry
    OwnCode {
      id,
      text: code_text.in_groups(code.text),
      status: status_of(db.withdrawals.has(id), code.terms.has_expired(office_time.today(now))),
      recipient: group.name_for(code),
      statement: statement.of(candidate, code),
    }
  })
}

table status_of(is_withdrawn: Bool, has_expired: Bool) -> Status {
  true  | _     => :withdrawn
  false | true  => :expired
  false | false => :active
}

// `active` has the questions of its recipient's active codes.
fn with_withdrawal(code: OwnCode, active: [Question], current: Marks) -> OwnCode {
  if code.status is not :active { return code }
  OwnCode {
    ..code,
    left_if_withdrawn: notice.left_if_withdrawn(code.statement.question, active, current),
  }
}

fn active_questions(codes: [OwnCode]) -> List<Question> {
  // The code and its claim both call this, so only this claim would notice a mistake in it.
  claim every asked: Question {
    (any listed in result { identical(listed, asked) }) == any code in codes {
      code.status is :active and identical(code.statement.question, asked)
    }
  }

  codes.filter(code => code.status is :active).map(code => code.statement.question)
}

spec fn is_among(listed: OwnCode, made: [Code]) -> Bool {
  any code in made {
    listed.statement.recipient == code.terms.recipient
      and listed.statement.question == code.terms.question
  }
}

// `at_risk` has the marks that codes which this account can't see might help to give away.
pub data Preview { statement: Statement, exposures: List<Exposure>, at_risk: List<Subject> }

// What the recipient would see, and could work out, if a code were made now.
export query preview(user: User, db: State, now: Now, terms: Terms) -> Preview {
  claim if succeeds and db.record_held_by(user.id) is some(record_id) {
    every subject: Subject {
      if warning_rule.gives_away(db, record_id, terms, now, subject) {
        (any exposure in result.exposures { exposure.subject == subject })
          or result.at_risk.has(subject)
      }
    }
  }

  // It refuses only terms that no code could be made for.
  claim succeeds
    == (db.record_held_by(user.id) is some(record_id)
      and db.saved_record(record_id) is some(record)
      and terms.question.problem() is none
      and not (terms.last_day is some(last) and last < office_time.today(now))
      and every subject in terms.question.subjects { record.marks().has(subject) })

  candidate = own_record(db, user)
  check_terms(candidate, terms, now)
  Preview {
    statement: statement.of(candidate, draft(candidate, terms, now)),
    exposures: db.exposures(user.id, candidate, access.own_codes(db, user), terms, now),
    at_risk: db.marks_at_risk(user.id, candidate, terms),
  }
}

// `accepted` has the marks that the candidate was warned of and is willing to give away. Returns
// the new code's id.
export mutation make(
  user: User,
  edit db: State,
  edit tx: Tx,
  terms: Terms,
  accepted: List<Subject>,
) -> Text {
  require user.id == tx.user_id

  // It saves just what was chosen, against the marks and details that are current.
  claim if succeeds {
    db.codes.differs_only_at(old db.codes, result)
      and (old db).record_held_by(user.id) is some(record_id)
      and (old db).saved_record(record_id) is some(record)
      and db.saved_code(record_id, result) is some(saved)
      and identical(saved.terms, terms)
      and saved.first_grading == record.gradings.size - 1
      and saved.first_correction == record.corrections.size
      and saved.made_at == (old tx).now
      and saved.maker_id == user.id
      and state.code_id(saved.text) == result
  }

  // The candidate has accepted each mark that it gives away, and the code records that.
  claim if succeeds
      and (old db).record_held_by(user.id) is some(record_id)
      and db.saved_code(record_id, result) is some(saved) {
    (every subject in saved.accepted { accepted.has(subject) }) and every subject: Subject {
      if warning_rule.gives_away(old db, record_id, terms, (old tx).now, subject) {
        saved.accepted.has(subject)
      }
    }
  }

  // Below the limit, it's made just when all of the preview's warning has been accepted.
  claim if preview(user, old db, (old tx).now, terms) returns previewed {
    if access.own_codes(old db, user).size < 200 {
      succeeds
        == ((every exposure in previewed.exposures { accepted.has(exposure.subject) })
          and every subject in previewed.at_risk { accepted.has(subject) })
    }
  }

  owner = db.record_held_by(tx.user_id) else fail no_marks()
  candidate = own_record(db, user)
  Preview { exposures, at_risk, .. } = preview(user, db, tx.now, terms)
  if access.own_codes(db, user).size >= max_codes {
    fail calls.invalid("You've made {max_codes} codes, which is the most that anyone may.")
  }

  exposed = exposures.map(it => it.subject)
  if exposed.first_where(subject => not accepted.has(subject)) is some(subject) {
    fail calls.invalid(
      "They could work out your mark in {subject.title}. Accept the warning, or share less."
    )
  }

  if not at_risk.all(subject => accepted.has(subject)) {
    fail calls.invalid("They may hold earlier codes for this record. Accept the warning to go on.")
  }

  code = Code {
    ..draft(candidate, terms, tx.now),
    text: code_text.random(),
    accepted: exposed + copy at_risk,
    maker_id: tx.user_id,
  }

  prove every exposure in exposures { code.accepted.has(exposure.subject) }
  prove every subject: Subject {
    if at_risk.has(subject) { code.accepted.has(subject) }
  }

  prove every subject: Subject {
    if warning_rule.gives_away(db, owner, code.terms, tx.now, subject) {
      code.accepted.has(subject)
    }
  }

  id = state.code_id(code.text)
  spec made = code
  db.codes.insert(id, Private(owner, code))
  prove identical(db.saved_code(owner, id), some(made))
  id
}

// A code never changes, so its id says all that the candidate decided on.
export mutation withdraw(_user: User, edit db: State, edit tx: Tx, id: Text) {
  claim succeeds == (old db).is_code_of((old tx).user_id, id)
  claim if succeeds { db.withdrawals.row(id) is not none }

  if not db.is_code_of(tx.user_id, id) { fail no_such_code() }
  db.withdraw(id, tx.now)
}

// Renames the recipient that this code is listed under. `joining` is the id of the other recipient
// that has the new name, if there is one, and says that the candidate has agreed to join the two.
export mutation rename(
  user: User,
  edit db: State,
  edit tx: Tx,
  id: Text,
  joining: Text?,
  change: Edit<Text>,
) -> Text {
  require user.id == tx.user_id

  // It names all the codes of that recipient and of any that it joins, and no others.
  claim if succeeds {
    (old db).record_held_by(user.id) is some(record_id)
      and access.own_code(old db, user, id) is some(chosen)
      and every other_id: Text {
        if access.own_code(old db, user, other_id) is some(other)
            and (headings.key_of(old db, user, other) == headings.key_of(old db, user, chosen)
              or headings.key_of(old db, user, other) == recipient_key(result)) {
          db.saved_new_name(record_id, other_id) == result
        } else {
          identical(db.new_names.row(other_id), (old db).new_names.row(other_id))
        }
      }
  }

  // The harm is a join that the candidate didn't agree to, since it can't be undone.
  claim if succeeds and joining is none and access.own_code(old db, user, id) is some(chosen) {
    every other in access.own_codes(old db, user) {
      headings.key_of(old db, user, other) == headings.key_of(old db, user, chosen)
        or headings.key_of(old db, user, other) != recipient_key(result)
    }
  }

  code = access.own_code(db, user, id) else fail no_such_code()
  old_key = headings.key_of(db, user, code)
  theirs = headings.under(db, user, old_key)
  name = Recipient.of(change.over(theirs.heading()).trim())
    else fail calls.invalid("Say who it's for, in up to 120 characters.")

  new_key = recipient_key(name)
  namesake = if new_key == old_key { none } else { some(headings.under(db, user, new_key)) }
  if joining != namesake?.id() {
    fail calls.invalid("Your other recipients have just changed. Check the name, and try again.")
  }

  owner = db.record_held_by(user.id) else fail no_marks()
  renamed = (theirs.entries + (namesake?.entries else [])).map(entry => copy entry.id)
  db.put_new_name(owner, renamed, name)
  name
}

// A code as the preview shows it, which has no text or maker yet.
fn draft(candidate: Candidate, terms: Terms, now: Moment) -> Code {
  Code {
    text: "",
    terms,
    accepted: [],
    made_at: now,
    first_grading: candidate.gradings.size - 1,
    first_correction: candidate.corrections.size,
  }
}

fn check_terms(candidate: Candidate, terms: Terms, now: Moment) {
  if terms.question.problem() is some(problem) { fail calls.invalid(problem) }
  for subject in terms.question.subjects {
    if not candidate.marks().has(subject) {
      fail calls.invalid("You have no mark in {subject.title}.")
    }
  }

  if terms.has_expired(office_time.today(now)) {
    fail calls.invalid("That last day has already passed.")
  }
}

fn own_record(db: State, user: User) -> Candidate {
  access.own_record(db, user) else fail no_marks()
}

fn no_marks() -> calls.CallError {
  calls.forbidden("You can share your marks once the office has entered them.")
}

fn no_such_code() -> calls.CallError { calls.not_found("You have no such code.") }
