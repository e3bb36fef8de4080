// When a candidate has to be warned, in terms of the saved rows. Only claims use this. It goes over
// every code of the record, whoever made it, and calls nothing that finds codes or works out the
// warning, so that one slip can't change both. It does share `recipient_key`.
import ../share/marks { Subject }
import ../share/office_time
import ../share/question { Question }
import ../share/terms { Terms }
import ./holdings { Earlier }
import ./state { Candidate, Code, State }
import ./warning

// Whether each code that a change adds lists every mark that it gives away as accepted.
pub spec fn is_kept(before: State, after: State, now: Moment) -> Bool {
  every id: Text {
    if before.codes.row(id) is none
        and after.codes.row(id) is some(stored)
        and after.saved_code(stored.owner, id) is some(code) {
      every subject: Subject {
        if gives_away(before, stored.owner, code.terms, now, subject) { code.accepted.has(subject) }
      }
    }
  }
}

// Whether a code with these terms would let its recipient subtract their way to this mark.
pub spec fn gives_away(
  db: State,
  record_id: Str,
  new: Terms,
  now: Moment,
  subject: Subject,
) -> Bool {
  db.saved_record(record_id) is some(record)
    and (any grading in record.gradings { grading.marks.has(subject) })
    and is_left_over(db, record_id, new, subject)
    and not is_on_show(db, record_id, new, now, subject)
}

// The new code has to play a part, as the total or as one of its marks.
spec fn is_left_over(db: State, record_id: Str, new: Terms, subject: Subject) -> Bool {
  leaves_only(db, record_id, new, new.question, subject) or any id: Text {
    given(db, record_id, new, id) is some(code)
      and leaves_only(db, record_id, new, code.terms.question, subject)
      and any other in code.terms.question.subjects { shows_mark(new.question, other) }
  }
}

spec fn leaves_only(
  db: State,
  record_id: Str,
  new: Terms,
  total: Question,
  subject: Subject,
) -> Bool {
  total.extent is :total
    and total.subjects.has(subject)
    and every other in total.subjects { other == subject or is_told(db, record_id, new, other) }
}

// A code that has ended counts here.
spec fn is_told(db: State, record_id: Str, new: Terms, subject: Subject) -> Bool {
  shows_mark(new.question, subject) or any id: Text {
    given(db, record_id, new, id) is some(code) and shows_mark(code.terms.question, subject)
  }
}

// A mark needs no warning if the recipient can simply read it today.
spec fn is_on_show(db: State, record_id: Str, new: Terms, now: Moment, subject: Subject) -> Bool {
  shows_mark(new.question, subject) or any id: Text {
    db.saved_code(record_id, id) is some(code)
      and shows_mark(code.terms.question, subject)
      and answers(db, record_id, new, code, now)
  }
}

pub spec fn is_active(db: State, code: Code, now: Moment) -> Bool {
  state.code_id(code.text) returns _
    and db.withdrawals.row(state.code_id(code.text)) is none
    and not (code.terms.last_day is some(last) and last < office_time.today(now))
}

// A code that's listed under another name may be someone else's, so they may not be able to read
// it.
spec fn answers(db: State, record_id: Str, new: Terms, code: Code, now: Moment) -> Bool {
  is_active(db, code, now)
    and holdings.has_same_heading(new, code.terms, new_name(db, record_id, code))
    and db.saved_record(record_id) is some(record)
    and every chosen in code.terms.question.subjects {
      record.gradings[record.gradings.size - 1].marks.has(chosen)
    }
}

// The code with this id, if it's this record's and may have gone to the same recipient.
spec fn given(db: State, record_id: Str, new: Terms, id: Str) -> Code? {
  code = try db.saved_code(record_id, id)
  is_theirs = any link_id: Text {
    db.saved_code(record_id, link_id) is some(link)
      and holdings.may_be_for(
        new,
        link.terms,
        new_name(db, record_id, link),
        code.terms,
        new_name(db, record_id, code),
      )
  }

  if is_theirs { code } else { none }
}

pub spec fn new_name(db: State, record_id: Str, code: Code) -> Text? {
  db.saved_new_name(record_id, state.code_id(code.text))
}

spec fn shows_mark(question: Question, subject: Subject) -> Bool {
  question.extent is :marks and question.subjects.has(subject)
}

// ## The steps of the proof

// What a code could give away, whatever the earlier ones were.
pub spec fn could_give_away(record: Candidate, new: Question, subject: Subject) -> Bool {
  (any grading in record.gradings { grading.marks.has(subject) })
    and if new.subjects.has(subject) { new.extent is :total } else { new.extent is :marks }
}

pub spec fn are_all_codes(db: State, record_id: Str, made: [Code]) -> Bool {
  (every code in made {
    any id: Text { identical(db.saved_code(record_id, id), some(code)) }
  })
    and every id: Text {
      if db.saved_code(record_id, id) is some(saved) {
        any code in made { identical(code, saved) }
      }
    }
}

spec fn are_as_saved(db: State, record_id: Str, made: [Code], earlier: [Earlier]) -> Bool {
  are_all_codes(db, record_id, made) and earlier.size == made.size and every i in 0..made.size {
    identical(earlier[i].terms, made[i].terms)
      and identical(earlier[i].new_name, new_name(db, record_id, made[i]))
  }
}

pub proof fn given_are_linked(
  db: State,
  record_id: Str,
  new: Terms,
  made: [Code],
  earlier: [Earlier],
) {
  require are_as_saved(db, record_id, made, earlier)
  claim every id: Text {
    if given(db, record_id, new, id) is some(saved) {
      any code in earlier {
        identical(code.terms, saved.terms) and any link in earlier {
          holdings.may_be_for(new, link.terms, link.new_name, code.terms, code.new_name)
        }
      }
    }
  }

  prove every id: Text {
    if db.saved_code(record_id, id) is some(saved) {
      any code in earlier {
        identical(code.terms, saved.terms)
          and identical(code.new_name, new_name(db, record_id, saved))
      }
    }
  }
}

pub proof fn answering_are_saved(
  db: State,
  record_id: Str,
  new: Terms,
  now: Moment,
  made: [Code],
  earlier: [Earlier],
  record: Candidate,
  answered: [Question],
) {
  require are_as_saved(db, record_id, made, earlier)
  require identical(db.saved_record(record_id), some(record))
  require every i in 0..made.size { earlier[i].is_active == is_active(db, made[i], now) }
  require every asked in answered {
    any code in earlier {
      identical(code.terms.question, asked)
        and holdings.has_same_heading(new, code.terms, code.new_name)
        and code.is_active
        and every chosen in asked.subjects {
          record.gradings[record.gradings.size - 1].marks.has(chosen)
        }
    }
  }

  claim every question in answered {
    any id: Text {
      db.saved_code(record_id, id) is some(code)
        and identical(code.terms.question, question)
        and answers(db, record_id, new, code, now)
    }
  }
}

// It's enough to go by lists of questions, if `asked` leaves none out and `answered` adds none.
pub proof fn follows_from_lists(
  db: State,
  record_id: Str,
  new: Terms,
  now: Moment,
  subject: Subject,
  asked: [Question],
  answered: [Question],
) {
  require every id: Text {
    if given(db, record_id, new, id) is some(code) {
      any question in asked { identical(question, code.terms.question) }
    }
  }

  require every question in answered {
    any id: Text {
      db.saved_code(record_id, id) is some(code)
        and identical(code.terms.question, question)
        and answers(db, record_id, new, code, now)
    }
  }

  require gives_away(db, record_id, new, now, subject)
  claim warning.needs_warning(subject, new.question, asked, answered)

  prove not is_on_show(db, record_id, new, now, subject)
  prove not warning.is_mark_shown(subject, new.question, answered)
  prove every other: Subject {
    if is_told(db, record_id, new, other) { warning.is_mark_shown(other, new.question, asked) }
  }

  prove every total: Question {
    if leaves_only(db, record_id, new, total, subject) {
      warning.leaves_only(subject, total, new.question, asked)
    }
  }
}
