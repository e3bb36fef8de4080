// The rules that every change has to pass, by subject. Each is checked on every save, and one
// that's followed by `proved require` is also proved of every route.
part of state

// ## Accounts

fn account_rules(before: State, after: State, edit tx: saved_state.Tx) {
  only_own_name = after.names.all_changes(before.names, (user_id, _, _) => user_id == tx.user_id)
  tx.guard_rule("only staff can set someone else's name", only_own_name or is_by_officer(tx))

  is_confirmed = after.addresses.all_changes(before.addresses, (user_id, _, address) => {
    address == tx.members.get(user_id).map(member => member.name.lower_ascii())
  })

  tx.guard_rule("an account's address is the one that it signs in with", is_confirmed)
}

// ## Records

fn record_rules(before: State, after: State, edit tx: saved_state.Tx) {
  may_change = is_by_officer(tx) or is_unchanged(before.candidates, after.candidates)
  kept_records = tx.keeps_rule("only an officer changes a record", may_change)
  proved require kept_records

  (held, holds) = (before.record_held_by(tx.user_id), after.record_held_by(tx.user_id))
  is_anothers = all_changed_records(before, after, (id, _, _) => held != id and holds != id)
  kept_apart = tx.keeps_rule("nobody changes their own record", is_anothers)
  proved require kept_apart

  only_grows = all_changed_records(before, after, (_, old_record, new_record) => {
    earlier = old_record else return true
    later = new_record else return false
    later.gradings.size >= earlier.gradings.size
      and later.gradings[..earlier.gradings.size] == earlier.gradings
  })

  kept_history = tx.keeps_rule("earlier marks are never erased", only_grows)
  proved require kept_history

  are_signed = all_changed_records(before, after, (_, old_record, new_record) => {
    later = new_record else return true
    first_new = old_record?.gradings.size else 0
    later.gradings.size <= first_new
      or later.gradings[first_new..].all(it => it.officer_id == tx.user_id and it.at == tx.now)
  })

  kept_signatures = tx.keeps_rule("a grading says who made it and when", are_signed)
  proved require kept_signatures

  are_traced = all_changed_records(before, after, (_, old_record, new_record) => {
    later = new_record else return true
    earlier = old_record else return later.corrections.is_empty()
    (was, now) = (earlier.details, later.details)
    if was == now { return later.corrections == earlier.corrections }
    later.corrections
      == earlier.corrections + [Correction { was, now, at: tx.now, officer_id: tx.user_id }]
  })

  kept_traces = tx.keeps_rule("each change of details leaves one lasting entry", are_traced)
  proved require kept_traces

  // An earlier release took any date in the past, and a record may keep the one that it has.
  are_plausible = all_changed_records(before, after, (_, old_record, new_record) => {
    born = new_record?.details.born else return true
    born.year >= 1900 or old_record?.details.born == born
  })

  kept_births = tx.keeps_rule("no record is given a date of birth before 1900", are_plausible)
  proved require kept_births
}

// ## Codes

fn code_rules(before: State, after: State, edit tx: saved_state.Tx) {
  is_fixed = after.codes.all_old_rows(before.codes, _ => false)
  kept_codes = tx.keeps_rule("a code never changes", is_fixed)
  proved require kept_codes

  held = before.record_held_by(tx.user_id)
  is_own = all_new_codes(before, after, (_, record_id, code, _) => {
    held == record_id and code.maker_id == tx.user_id
  })

  kept_makers = tx.keeps_rule("only its candidate makes a code", is_own)
  proved require kept_makers

  starts_now = all_new_codes(before, after, (_, _, code, candidate) => {
    code.made_at == tx.now
      and code.first_grading == candidate.gradings.size - 1
      and code.first_correction == candidate.corrections.size
  })

  kept_starts = tx.keeps_rule("a new code starts from the current marks and details", starts_now)
  proved require kept_starts

  is_findable = all_new_codes(before, after, (id, _, code, _) => code_id(code.text) == id)
  kept_ids = tx.keeps_rule("a code is saved where its text leads", is_findable)
  proved require kept_ids

  was_warned = all_new_codes(before, after, (_, record_id, code, candidate) => {
    made = before.code_ids_of(record_id).filter_map(id => {
      if not before.is_code_of(tx.user_id, id) { return none }
      some(copy (try opened(before.codes.get(id), record_id)))
    })

    before.exposures(tx.user_id, candidate, made, code.terms, tx.now)
        .all(it => code.accepted.has(it.subject))
      and before.marks_at_risk(tx.user_id, candidate, code.terms).all(it => code.accepted.has(it))
  })

  tx.guard_rule("no code gives a mark away without a warning", was_warned)
}

// ## Withdrawals

fn withdrawal_rules(before: State, after: State, edit tx: saved_state.Tx) {
  is_final = after.withdrawals.all_old_rows(before.withdrawals, _ => false)
  kept_withdrawals = tx.keeps_rule("a withdrawn code never works again", is_final)
  proved require kept_withdrawals

  are_own = all_withdrawn(before, after, id => before.is_code_of(tx.user_id, id))
  kept_withdrawers =
    tx.keeps_rule("no candidate withdraws another's code", is_by_officer(tx) or are_own)
  proved require kept_withdrawers

  are_readdressed =
    all_withdrawn(before, after, id => before.address_behind(id) != after.address_behind(id))
  kept_working = tx.keeps_rule(
    "no edit of a record but a new address withdraws a code",
    is_unchanged(before.candidates, after.candidates) or are_readdressed,
  )
  proved require kept_working

  // A proof can't tell that an account is disabled, so this is only guarded.
  are_disabled = all_withdrawn(before, after, id => {
    after.address_behind(id) is some(address) and tx.members.by_name("{address}")?.disabled == true
  })

  tx.guard_rule(
    "an officer withdraws a code only by a new address or by disabling its holder",
    are_own or are_readdressed or are_disabled,
  )

  leaves_none_working = all_changed_records(before, after, (id, old_record, new_record) => {
    earlier = old_record else return true
    later = new_record else return true
    later.details.email == earlier.details.email
      or after.code_ids_of(id).all(code => after.withdrawals.has(code))
  })

  kept_handovers = tx.keeps_rule("a new address withdraws a record's codes", leaves_none_working)
  proved require kept_handovers
}

// ## Renames

fn rename_rules(before: State, after: State, edit tx: saved_state.Tx) {
  may_rename = after.new_names.all_changes(before.new_names, (id, _, new_row) => {
    before.is_code_of(tx.user_id, id) and new_row?.owner == before.record_held_by(tx.user_id)
  })

  kept_renamers = tx.keeps_rule("only a code's maker renames its recipient", may_rename)
  proved require kept_renamers

  is_harmless = is_unchanged(before.new_names, after.new_names)
    or (is_unchanged(before.candidates, after.candidates)
      and is_unchanged(before.codes, after.codes)
      and is_unchanged(before.withdrawals, after.withdrawals))

  kept_answers = tx.keeps_rule("a rename changes no record, code or withdrawal", is_harmless)
  proved require kept_answers
}

// ## How the rules look at a change

fn is_by_officer(tx: saved_state.Tx) -> Bool { tx.role >= Role.officer.rank() }

fn is_unchanged<V: store.Row + Copy + Owned + Equal, I: store.Indexes<Text, V>>(
  before: store.Table<Text, V, store.InMemory, I>,
  after: store.Table<Text, V, store.InMemory, I>,
) -> Bool {
  after.all_changes(before, (_, _, _) => false)
}

// `passes` is given each such record's id, and the record as it was and as it is. A side is none if
// the record is being added or removed. One that's saved under the wrong owner never passes.
fn all_changed_records(
  before: State,
  after: State,
  passes: fn(Str, read Candidate?, read Candidate?) -> Bool,
) -> Bool {
  after.candidates.all_changes(before.candidates, (id, old_row, new_row) => {
    later = opened(new_row, id)
    (new_row is none or later is not none) and passes(id, opened(old_row, id), later)
  })
}

// `passes` is given each new code's id, its record's id, the code and the record. A code that has
// no record never passes, and nor does removing one.
fn all_new_codes(
  before: State,
  after: State,
  passes: fn(Str, Str, Code, Candidate) -> Bool,
) -> Bool {
  after.codes.all_changes(before.codes, (id, _, new_row) => {
    record_id = new_row?.owner else return false
    record = after.candidates.get(record_id)
    code = opened(new_row, record_id) else return false
    candidate = opened(record, record_id) else return false
    passes(id, record_id, code, candidate)
  })
}

// `passes` is given the id of each code whose withdrawal is new, or has changed.
fn all_withdrawn(before: State, after: State, passes: fn(Str) -> Bool) -> Bool {
  after.withdrawals.all_changes(before.withdrawals, (id, _, _) => passes(id))
}

// What's in a private row, if there is one and it's about this record.
fn opened<T>(row: Private<T>?, record_id: Str) -> read T? {
  from row

  (try row).read(private_rows.read_as(record_id))
}

// The address on the record that this code is for.
fn State.address_behind(self, id: Str) -> Email? {
  record_id = (try @codes.get(id)).owner
  record = @candidates.get(record_id)
  opened(record, record_id)?.details.email
}
