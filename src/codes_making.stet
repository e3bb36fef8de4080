// Previewing a code, and making it.
part of codes

// No code is ever deleted, so this keeps one candidate from filling the server.
const max_codes = 200

// `at_risk` has the marks that codes which this account can't see might help to give away.
pub data Preview { statement: Statement, exposures: List<Exposure>, at_risk: List<Subject> }

// What the recipient would see, and could work out, if a code were made now.
export query preview(user: User, db: State, now: Now, terms: Terms) -> Preview {
  claim if succeeds and db.record_held_by(user.id) is some(record_id) {
    every subject: Subject {
      if warning_rule.gives_away(db, record_id, terms, now, subject) {
        (any exposure in result.exposures { exposure.subject == subject })
          or result.at_risk.has(subject)
      }
    }
  }

  // It refuses only terms that no code could be made for.
  claim succeeds
    == (db.record_held_by(user.id) is some(record_id)
      and db.saved_record(record_id) is some(record)
      and terms.question.problem() is none
      and not (terms.last_day is some(last) and last < office_time.today(now))
      and every subject in terms.question.subjects { record.marks().has(subject) })

  candidate = own_record(db, user)
  check_terms(candidate, terms, now)
  Preview {
    statement: statement.of(candidate, draft(candidate, terms, now)),
    exposures: db.exposures(user.id, candidate, access.own_codes(db, user), terms, now),
    at_risk: db.marks_at_risk(user.id, candidate, terms),
  }
}

// `accepted` has the marks that the candidate was warned of and is willing to give away. Returns
// the new code's id.
export mutation make(
  user: User,
  edit db: State,
  edit tx: Tx,
  terms: Terms,
  accepted: List<Subject>,
) -> Text {
  require user.id == tx.user_id

  // It saves just what was chosen, against the marks and details that are current.
  claim if succeeds {
    db.codes.differs_only_at(old db.codes, result)
      and (old db).record_held_by(user.id) is some(record_id)
      and (old db).saved_record(record_id) is some(record)
      and db.saved_code(record_id, result) is some(saved)
      and identical(saved.terms, terms)
      and saved.first_grading == record.gradings.size - 1
      and saved.first_correction == record.corrections.size
      and saved.made_at == (old tx).now
      and saved.maker_id == user.id
      and state.code_id(saved.text) == result
  }

  // The candidate has accepted each mark that it gives away, and the code records that.
  claim if succeeds
      and (old db).record_held_by(user.id) is some(record_id)
      and db.saved_code(record_id, result) is some(saved) {
    (every subject in saved.accepted { accepted.has(subject) }) and every subject: Subject {
      if warning_rule.gives_away(old db, record_id, terms, (old tx).now, subject) {
        saved.accepted.has(subject)
      }
    }
  }

  // Below the limit, it's made just when all of the preview's warning has been accepted.
  claim if preview(user, old db, (old tx).now, terms) returns previewed {
    if access.own_codes(old db, user).size < 200 {
      succeeds
        == ((every exposure in previewed.exposures { accepted.has(exposure.subject) })
          and every subject in previewed.at_risk { accepted.has(subject) })
    }
  }

  owner = db.record_held_by(tx.user_id) else fail no_marks()
  candidate = own_record(db, user)
  Preview { exposures, at_risk, .. } = preview(user, db, tx.now, terms)
  if access.own_codes(db, user).size >= max_codes {
    fail calls.invalid("You've made {max_codes} codes, which is the most that anyone may.")
  }

  exposed = exposures.map(it => it.subject)
  if exposed.first_where(subject => not accepted.has(subject)) is some(subject) {
    fail calls.invalid(
      "They could work out your mark in {subject.title}. Accept the warning, or share less."
    )
  }

  if not at_risk.all(subject => accepted.has(subject)) {
    fail calls.invalid("They may hold earlier codes for this record. Accept the warning to go on.")
  }

  code = Code {
    ..draft(candidate, terms, tx.now),
    text: code_text.random(),
    accepted: exposed + copy at_risk,
    maker_id: tx.user_id,
  }

  prove every exposure in exposures { code.accepted.has(exposure.subject) }
  prove every subject: Subject {
    if at_risk.has(subject) { code.accepted.has(subject) }
  }

  prove every subject: Subject {
    if warning_rule.gives_away(db, owner, code.terms, tx.now, subject) {
      code.accepted.has(subject)
    }
  }

  id = state.code_id(code.text)
  spec made = code
  db.codes.insert(id, Private(owner, code))
  prove identical(db.saved_code(owner, id), some(made))
  id
}

// A code as the preview shows it, which has no text or maker yet.
fn draft(candidate: Candidate, terms: Terms, now: Moment) -> Code {
  Code {
    text: "",
    terms,
    accepted: [],
    made_at: now,
    first_grading: candidate.gradings.size - 1,
    first_correction: candidate.corrections.size,
  }
}

fn check_terms(candidate: Candidate, terms: Terms, now: Moment) {
  if terms.question.problem() is some(problem) { fail calls.invalid(problem) }
  for subject in terms.question.subjects {
    if not candidate.marks().has(subject) {
      fail calls.invalid("You have no mark in {subject.title}.")
    }
  }

  if terms.has_expired(office_time.today(now)) {
    fail calls.invalid("That last day has already passed.")
  }
}
