// My codes, and a code's own page.
part of codes

pub type Status = active | expired | withdrawn

pub data OwnCode {
  key id: Text,
  text: Text,
  status: Status,
  recipient: Text,  // their new name if they have one, which the statement never does
  statement: Statement,
  left_if_withdrawn: List<Subject> = [],  // what withdrawing it would add to `given_away`
}

pub data RecipientCodes {
  key id: Text,  // their oldest code's
  name: Text,    // as it was typed for the last rename, or else for their newest code
  codes: List<OwnCode>,
  given_away: List<Subject>,  // the marks that their active codes give away, and don't show
}

// Gives the newest first, among recipients and among each one's codes.
export query by_recipient(user: User, db: State, now: Now) -> List<RecipientCodes> {
  claim if succeeds {
    every group in result {
      every listed in group.codes { is_among(listed, access.own_codes(db, user)) }
    }
  }

  claim if succeeds and every id: Text { not db.is_code_of(user.id, id) } { result.is_empty() }

  // Grouping them neither drops a code nor repeats one.
  claim if succeeds and access.own_record(db, user) is not none {
    every id: Text {
      result.sum(group => group.codes.count(listed => listed.id == id))
        == access.own_codes(db, user).count(code => state.code_id(code.text) == id)
    }
  }

  // A notice goes by nothing but those codes and the current marks.
  claim if succeeds and access.own_record(db, user) is some(record) {
    every group in result {
      group.given_away == notice.given_away(active_questions(group.codes), record.marks())
    }
  }

  candidate = access.own_record(db, user) else return []
  headings.all(db, user).map(group => listing(db, candidate, group, now))
}

fn listing(db: State, candidate: Candidate, group: RecipientGroup, now: Moment) -> RecipientCodes {
  claim result.given_away == notice.given_away(active_questions(result.codes), candidate.marks())
  claim every listed in result.codes { is_among(listed, group.entries.map(entry => entry.code)) }
  claim every id: Text {
    result.codes.count(listed => listed.id == id) == group.entries.count(entry => entry.id == id)
  }

  (theirs, current) = (shown(db, candidate, group, now), candidate.marks())
  active = active_questions(theirs)
  codes = theirs.map(code => with_withdrawal(code, active, current))
  RecipientCodes {
    id: group.id() else panic("a listed recipient has a code"),
    name: group.heading(),
    given_away: notice.given_away(active_questions(codes), current),
    codes,
  }
}

// It's as `by_recipient` lists it, without the deductions for the recipient's other codes.
export query one(user: User, db: State, now: Now, id: Text) -> OwnCode {
  code = access.own_code(db, user, id) else fail no_such_code()
  candidate = own_record(db, user)
  theirs = shown(db, candidate, headings.under(db, user, headings.key_of(db, user, code)), now)
  wanted = theirs.first_where(it => it.id == id) else panic("a code is under its own heading")
  with_withdrawal(wanted, active_questions(theirs), candidate.marks())
}

fn shown(db: State, candidate: Candidate, group: RecipientGroup, now: Moment) -> List<OwnCode> {
  group.entries.map(entry => {
    Entry { id, code } = entry
    OwnCode {
      id,
      text: code_text.in_groups(code.text),
      status: status_of(db.withdrawals.has(id), code.terms.has_expired(office_time.today(now))),
      recipient: group.name_for(code),
      statement: statement.of(candidate, code),
    }
  })
}

table status_of(is_withdrawn: Bool, has_expired: Bool) -> Status {
  true  | _     => :withdrawn
  false | true  => :expired
  false | false => :active
}

// `active` has the questions of its recipient's active codes.
fn with_withdrawal(code: OwnCode, active: [Question], current: Marks) -> OwnCode {
  if code.status is not :active { return code }
  OwnCode {
    ..code,
    left_if_withdrawn: notice.left_if_withdrawn(code.statement.question, active, current),
  }
}

fn active_questions(codes: [OwnCode]) -> List<Question> {
  // The code and its claim both call this, so only this claim would notice a mistake in it.
  claim every asked: Question {
    (any listed in result { identical(listed, asked) }) == any code in codes {
      code.status is :active and identical(code.statement.question, asked)
    }
  }

  codes.filter(code => code.status is :active).map(code => code.statement.question)
}

spec fn is_among(listed: OwnCode, made: [Code]) -> Bool {
  any code in made {
    listed.statement.recipient == code.terms.recipient
      and listed.statement.question == code.terms.question
  }
}
