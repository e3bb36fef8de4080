// Gives the warning a record's saved codes and gradings.
part of state

// What a candidate who has made these codes has to be warned of, before one with these terms.
pub fn State.exposures(
  self,
  user_id: Str,
  candidate: Candidate,
  made: [Code],
  terms: Terms,
  now: Moment,
) -> List<Exposure> {
  claim every record_id: Text {
    every subject: Subject {
      if @record_held_by(user_id) == record_id
          and identical(@saved_record(record_id), some(candidate))
          and warning_rule.are_all_codes(self, record_id, made)
          and warning_rule.gives_away(self, record_id, terms, now, subject) {
        any exposure in result { exposure.subject == subject }
      }
    }
  }

  earlier = @as_earlier(user_id, candidate, made, now)
  history = candidate.gradings.map(grading => grading.marks)
  found = warning.exposures(terms, earlier, history)
  spec asked = holdings.questions_given(terms, earlier)
  spec answered = holdings.questions_answered(terms, earlier, history[history.size - 1])
  prove every record_id: Text {
    every subject: Subject {
      if @record_held_by(user_id) == record_id
          and identical(@saved_record(record_id), some(candidate))
          and warning_rule.are_all_codes(self, record_id, made)
          and warning_rule.gives_away(self, record_id, terms, now, subject) {
        warning.needs_warning(subject, terms.question, asked, answered)
      }
    }
  } by {
    warning_rule.given_are_linked(self, record_id, terms, made, earlier)
    warning_rule.answering_are_saved(
      self, record_id, terms, now, made, earlier, candidate, answered,
    )
    warning_rule.follows_from_lists(self, record_id, terms, now, subject, asked, answered)
  }

  found
}

fn State.as_earlier(
  self,
  user_id: Str,
  candidate: Candidate,
  made: [Code],
  now: Moment,
) -> List<Earlier> {
  claim result.size == made.size and every i in 0..made.size {
    identical(result[i].terms, made[i].terms)
      and result[i].is_active == warning_rule.is_active(self, made[i], now)
      and if @record_held_by(user_id) is some(held) {
        identical(result[i].new_name, warning_rule.new_name(self, held, made[i]))
      }
  }

  made.map(code => {
    withdrawn_at = @withdrawals.get(code_id(code.text))
    Earlier {
      terms: code.terms,
      is_active: withdrawn_at is none and not code.terms.has_expired(office_time.today(now)),
      history: candidate.marks_during(code, withdrawn_at),
      new_name: @new_name_of(user_id, code),
    }
  })
}

// The marks that these terms might give away along with codes that the user can't see. Once a
// record has changed hands, this is the same whether or not there are any, so it doesn't tell them.
pub fn State.marks_at_risk(
  self,
  user_id: Str,
  candidate: Candidate,
  terms: Terms,
) -> List<Subject> {
  claim if @record_held_by(user_id) is some(held) and any id: Text {
    @saved_code(held, id) is not none and not @is_code_of(user_id, id)
  } {
    every subject: Subject {
      if warning_rule.could_give_away(candidate, terms.question, subject) { result.has(subject) }
    }
  }

  record_id = @record_held_by(user_id) else return []
  sees_every_code = @code_ids_of(record_id).all(id => @is_code_of(user_id, id))
  if sees_every_code and not candidate.has_changed_hands { return [] }
  warning.at_risk(terms.question, candidate.gradings.map(grading => grading.marks))
}

// The marks from which this code could have been answered, oldest first.
fn Candidate.marks_during(self, code: Code, withdrawn_at: Moment?) -> List<Marks> {
  regrades = @gradings[code.first_grading + 1..].filter(regrade => {
    not (withdrawn_at is some(end) and end < regrade.at)
      and not code.terms.has_expired(office_time.today(regrade.at))
  })

  [@gradings[code.first_grading].marks] + regrades.map(regrade => regrade.marks)
}
