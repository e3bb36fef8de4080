// What the server saves, and the rules that it follows. Rows are held in memory, and each change is
// synced to a log on disk before the reply is sent.
part earlier_codes

import codec
import email { Email }
import sha256
import text_search
import time
import server/members
import server/private_rows { Private }
import server/saved_state
import server/store
import ../share/code_text
import ../share/details { Details }
import ../share/marks { Marks, Subject }
import ../share/office_time
import ../share/terms { Recipient, Terms }
import ./holdings { Earlier }
import ./roles { Role }
import ./warning { Exposure }
import ./warning_rule

// A form shows the message that follows each `where`.
pub type UserName = Text
  where not it.is_blank() and it.char_count() <= 100, "Enter a name of up to 100 characters."

pub type Reason = Text
  where not it.is_blank() and it.char_count() <= 300, "Give a reason, in up to 300 characters."

// All of a candidate's marks, as an officer left them.
pub data Grading { marks: Marks, at: Moment, officer_id: Text, reason: Reason }

// One save that changed a record's details.
pub data Correction { was: Details, now: Details, at: Moment, officer_id: Text }

// The first grading is how the marks were entered, and each later one is a regrade.
pub data Candidate {
  details: Details,
  gradings: List<Grading>,
  has_changed_hands: Bool = false,     // whether a new address has ever taken it from an account
  corrections: List<Correction> = [],  // oldest first; earlier releases saved none
} where gradings.size > 0

pub fn Candidate.marks(self) -> Marks { @gradings[@gradings.size - 1].marks }

// A record's place in one of the register's orders: its given name and whole name, or blanks, and
// its number. Last is the text that a search looks in, so that it needn't read any record.
type Place = (Text, Text, Text, Text)

pub data CandidateIndexes {
  number: store.Index<Text>,
  email: store.Index<Text>,
  by_number: store.Index<Place>,
  by_name: store.Index<Place>,
}

pub CandidateIndexes is store.Indexes<Text, Private<Candidate>> {
  fn add_keys(edit self, _id: Text, stored: Private<Candidate>) {
    details = copy stored.read_for_index(@number).details
    @number.add_unique(details.number)
    @email.add_unique("{details.email}")
    searched = text_search.fold("{details.name} {details.number} {details.email}")
    (given, whole) = name_order(details.name)
    @by_number.add(("", "", details.number, searched))
    @by_name.add((given, whole, details.number, searched))
  }
}

// Vietnamese lists go by the given name, which is written last.
pub fn name_order(name: Str) -> (Text, Text) {
  plain = text_search.fold(name.trim())
  (Text(plain.cut_last(' ').1 else plain), plain)
}

pub data Code {
  text: Text,
  terms: Terms,
  accepted: List<Subject>,  // the marks that the candidate was warned of
  made_at: Moment,
  first_grading: Size,         // the position of the grading that was current then
  maker_id: Text? = none,      // the account that made it, which the first release didn't save
  first_correction: Size = 0,  // how many corrections the record had then
}

pub fn Code.made_on(self) -> time.Date { office_time.today(@made_at) }

// Ids appear in addresses and logs, so a code's id is a hash, from which it can't be worked out.
pub fn code_id(typed: Str) -> Text { codec.hex(sha256.sha256(code_text.normalize(typed))) }

pub data CodeIndexes { owner: store.Index<Text> }

pub CodeIndexes is store.Indexes<Text, Private<Code>> {
  fn add_keys(edit self, _id: Text, stored: Private<Code>) { @owner.add(stored.owner) }
}

// The owner of a private row is the id of the candidate whom it's about.
pub type State {
  pub names: store.Table<Text, UserName> = store.Table(),  // by user id
  pub addresses: store.Table<Text, Text> = store.Table(),  // confirmed email addresses, by user id
  pub candidates: store.Table<Text, Private<Candidate>, store.InMemory, CandidateIndexes> =
    store.Table(),
  pub codes: store.Table<Text, Private<Code>, store.InMemory, CodeIndexes> = store.Table(),
  pub withdrawals: store.Table<Text, Moment> = store.Table(),  // by the code's id

  // The name that each code's recipient was last given, by the code's id. It's kept apart from the
  // code, which never changes and is what a visitor is answered from.
  pub new_names: store.Table<Text, Private<Recipient>> = store.Table(),
}

pub State is store.Tables

// How a claim reads the private rows.
pub spec fn State.saved_record(self, record_id: Str) -> Candidate? {
  (try @candidates.row(record_id)).read(private_rows.read_as(record_id))
}

pub spec fn State.saved_code(self, record_id: Str, id: Str) -> Code? {
  (try @codes.row(id)).read(private_rows.read_as(record_id))
}

pub spec fn State.saved_new_name(self, record_id: Str, id: Str) -> Recipient? {
  (try @new_names.row(id)).read(private_rows.read_as(record_id))
}

pub fn State.put_account(edit self, user_id: Str, name: UserName, address: Str) {
  @names.put(user_id, name)
  @addresses.put(user_id, address.lower_ascii())
}

// Returns the id of the record that has this user's address.
pub fn State.record_held_by(self, user_id: Str) -> Text? {
  // The rules and the code both call this, so only this claim would notice a mistake in it.
  claim if result is some(held) {
    @candidates.row(held) is some(stored)
      and if stored.read(private_rows.read_as(stored.owner)) is some(candidate) {
        @addresses.row(user_id) == "{candidate.details.email}"
      }
  }

  (id, _) = try @candidates.find(it => it.email, try @addresses.get(user_id))
  id
}

// A code belongs to the account that made it, for as long as that holds its record.
pub fn State.is_code_of(self, user_id: Str, id: Str) -> Bool {
  // As above, the rules and the code both call this.
  claim result
    == (@record_held_by(user_id) is some(held)
      and @saved_code(held, id) is some(saved)
      and (saved.maker_id == user_id or (saved.maker_id is none and @withdrawals.row(id) is none)))

  stored = @codes.get(id) else return false
  if @record_held_by(user_id) != stored.owner { return false }
  code = stored.read(private_rows.read_as(stored.owner)) else return false

  // A record's codes are withdrawn when it changes hands, so one that isn't is its holder's.
  maker_id = code.maker_id else return not @withdrawals.has(id)
  maker_id == user_id
}

// For one of this user's codes. It's none unless its recipient has been renamed since it was made.
pub fn State.new_name_of(self, user_id: Str, code: Code) -> Recipient? {
  claim if @record_held_by(user_id) is some(held) {
    identical(result, @saved_new_name(held, code_id(code.text)))
  } else {
    result is none
  }

  stored = try @new_names.get(code_id(code.text))
  stored.read(private_rows.read_as(try @record_held_by(user_id)))
}

pub fn State.code_ids_of(self, record_id: Str) -> List<Text> {
  claim every id in result { @codes.row(id)?.owner == record_id }
  claim every id: Text {
    if @codes.row(id)?.owner == record_id { result.has(id) }
  }

  @codes.all_with_key(it => it.owner, record_id).keys()
}

// The address on the record that this code is for.
fn State.address_behind(self, id: Str) -> Email? {
  owner = (try @codes.get(id)).owner
  stored = try @candidates.get(owner)
  (try stored.read(private_rows.read_as(owner))).details.email
}

pub fn State.withdraw(edit self, id: Str, now: Moment) {
  if not @withdrawals.has(id) { @withdrawals.insert(id, now) }
}

// For when the person who made a record's codes can no longer withdraw them.
pub fn State.withdraw_all(edit self, record_id: Str, now: Moment) {
  claim every id: Text {
    if @codes.row(id)?.owner == record_id { @withdrawals.row(id) is not none }
  }

  claim @only_adds_withdrawals(old self, record_id)

  ids = @code_ids_of(record_id)
  for done, id in ids {
    invariant every i in 0..done { @withdrawals.row(ids[i]) is not none }
    invariant @only_adds_withdrawals(old self, record_id)

    @withdraw(id, now)
  }
}

spec fn State.only_adds_withdrawals(self, before: State, record_id: Str) -> Bool {
  every id: Text {
    identical(@withdrawals.row(id), before.withdrawals.row(id))
      or (before.withdrawals.row(id) is none and before.codes.row(id)?.owner == record_id)
  }
}

pub fn State.put_new_name(edit self, record_id: Str, ids: [Text], name: Recipient) {
  claim every id in ids {
    @new_names.row(id)?.owner == record_id and @saved_new_name(record_id, id) == name
  }

  claim every id: Text {
    ids.has(id) or identical(@new_names.row(id), (old self).new_names.row(id))
  }

  for done, id in ids {
    invariant every i in 0..done {
      @new_names.row(ids[i])?.owner == record_id and @saved_new_name(record_id, ids[i]) == name
    }

    invariant every other: Text {
      ids.has(other) or identical(@new_names.row(other), (old self).new_names.row(other))
    }

    @new_names.put(id, Private(record_id, name))
  }
}

pub const database = saved_state.Database<State>.new()

// Users sign in with an email address that they've shown is theirs. Their session is in a cookie.
pub const store_options: saved_state.Options = saved_state.Options {
  members: members.Options {
    token_transport: :cookie,
    names: :confirmed_emails,
    // So that an admin who leaves can be removed by another.
    top_role: Role.admin.rank(),
  },
}

pub State is saved_state.Stored {
  keeps_members = true
  keeps_jobs = true
  staff_role = Role.officer.rank()  // The lowest rank for an export that takes `Staff`.

  // This runs after every change, whichever mutation, job or sign-up made it. If a rule is broken,
  // nothing is saved.
  fn rules(before: State, after: State, edit tx: saved_state.Tx) {
    State { names, addresses, candidates, codes, withdrawals, new_names } = after
    is_officer = tx.role >= Role.officer.rank()

    // The guard on warnings, below, shares its code with `make`. This doesn't.
    if not tx.skips_proof {
      proved require warning_rule.is_kept(before, after, tx.now)
    }

    only_own_name = names.all_changes(before.names, (member_id, _, _) => member_id == tx.user_id)
    tx.guard_rule("only staff can set someone else's name", only_own_name or is_officer)

    is_confirmed = addresses.all_changes(before.addresses, (user_id, _, address) => {
      address == tx.members.get(user_id).map(member => member.name.lower_ascii())
    })

    tx.guard_rule("an account's address is the one that it signs in with", is_confirmed)

    is_unchanged = candidates.all_changes(before.candidates, (_, _, _) => false)
    kept_records = tx.keeps_rule("only an officer changes a record", is_officer or is_unchanged)
    proved require kept_records

    (held, holds) = (before.record_held_by(tx.user_id), after.record_held_by(tx.user_id))
    is_anothers =
      candidates.all_changes(before.candidates, (id, _, _) => held != id and holds != id)

    kept_apart = tx.keeps_rule("nobody changes their own record", is_anothers)
    proved require kept_apart

    only_grows = candidates.all_changes(before.candidates, (id, old_row, new_row) => {
      earlier = (old_row else return true).read(private_rows.read_as(id)) else return true
      later = (new_row else return false).read(private_rows.read_as(id)) else return false
      later.gradings.size >= earlier.gradings.size
        and later.gradings[..earlier.gradings.size] == earlier.gradings
    })

    kept_history = tx.keeps_rule("earlier marks are never erased", only_grows)
    proved require kept_history

    are_signed = candidates.all_changes(before.candidates, (id, old_row, new_row) => {
      later = (new_row else return true).read(private_rows.read_as(id)) else return false
      first_new = old_row?.read(private_rows.read_as(id))?.gradings.size else 0
      later.gradings.size <= first_new
        or later.gradings[first_new..].all(
          grading => grading.officer_id == tx.user_id and grading.at == tx.now
        )
    })

    kept_signatures = tx.keeps_rule("a grading says who made it and when", are_signed)
    proved require kept_signatures

    are_traced = candidates.all_changes(before.candidates, (id, old_row, new_row) => {
      later = (new_row else return true).read(private_rows.read_as(id)) else return false
      earlier = old_row?.read(private_rows.read_as(id)) else return later.corrections.is_empty()
      (was, now) = (earlier.details, later.details)
      if was == now { return later.corrections == earlier.corrections }
      later.corrections
        == earlier.corrections + [Correction { was, now, at: tx.now, officer_id: tx.user_id }]
    })

    kept_traces = tx.keeps_rule("each change of details leaves one lasting entry", are_traced)
    proved require kept_traces

    // An earlier release took any date in the past, and a record may keep the one that it has.
    are_plausible = candidates.all_changes(before.candidates, (id, old_row, new_row) => {
      born = new_row?.read(private_rows.read_as(id))?.details.born else return true
      born.year >= 1900 or old_row?.read(private_rows.read_as(id))?.details.born == born
    })

    kept_births = tx.keeps_rule("no record is given a date of birth before 1900", are_plausible)
    proved require kept_births

    is_own = codes.all_changes(before.codes, (_, _, new_row) => {
      stored = new_row else return false
      held == stored.owner
        and stored.read(private_rows.read_as(stored.owner))?.maker_id == tx.user_id
    })

    kept_makers = tx.keeps_rule("only its candidate makes a code", is_own)
    proved require kept_makers

    kept_codes = tx.keeps_rule("a code never changes", codes.all_old_rows(before.codes, _ => false))
    proved require kept_codes

    starts_now = codes.all_changes(before.codes, (_, _, new_row) => {
      stored = new_row else return true
      reader = private_rows.read_as(stored.owner)
      code = stored.read(reader) else return false
      record = candidates.get(stored.owner) else return false
      candidate = record.read(reader) else return false
      code.made_at == tx.now
        and code.first_grading == candidate.gradings.size - 1
        and code.first_correction == candidate.corrections.size
    })

    kept_starts = tx.keeps_rule("a new code starts from the current marks and details", starts_now)
    proved require kept_starts

    is_findable = codes.all_changes(before.codes, (id, _, new_row) => {
      stored = new_row else return true
      stored.read(private_rows.read_as(stored.owner)) is some(code) and code_id(code.text) == id
    })

    kept_ids = tx.keeps_rule("a code is saved where its text leads", is_findable)
    proved require kept_ids

    was_warned = codes.all_changes(before.codes, (_, _, new_row) => {
      stored = new_row else return true
      reader = private_rows.read_as(stored.owner)
      code = stored.read(reader) else return false
      record = candidates.get(stored.owner) else return false
      candidate = record.read(reader) else return false
      made = before.code_ids_of(stored.owner).filter_map(id => {
        if not before.is_code_of(tx.user_id, id) { return none }
        other = try before.codes.get(id)
        some(copy (try other.read(reader)))
      })

      before.exposures(tx.user_id, candidate, made, code.terms, tx.now)
          .all(it => code.accepted.has(it.subject))
        and before.marks_at_risk(tx.user_id, candidate, code.terms).all(it => code.accepted.has(it))
    })

    tx.guard_rule("no code gives a mark away without a warning", was_warned)

    may_withdraw =
      withdrawals.all_changes(before.withdrawals, (id, _, _) => before.is_code_of(tx.user_id, id))
    kept_withdrawers =
      tx.keeps_rule("no candidate withdraws another's code", is_officer or may_withdraw)
    proved require kept_withdrawers

    are_readdressed = withdrawals.all_changes(before.withdrawals, (id, _, _) => {
      before.address_behind(id) != after.address_behind(id)
    })

    kept_working = tx.keeps_rule(
      "no edit of a record but a new address withdraws a code",
      is_unchanged or are_readdressed,
    )
    proved require kept_working

    // A proof can't tell that an account is disabled, so this is only guarded.
    are_disabled = withdrawals.all_changes(before.withdrawals, (id, _, _) => {
      after.address_behind(id) is some(address)
        and tx.members.by_name("{address}")?.disabled == true
    })

    tx.guard_rule(
      "an officer withdraws a code only by a new address or by disabling its holder",
      may_withdraw or are_readdressed or are_disabled,
    )

    leaves_none_working = candidates.all_changes(before.candidates, (id, old_row, new_row) => {
      earlier = (old_row else return true).read(private_rows.read_as(id)) else return true
      later = (new_row else return true).read(private_rows.read_as(id)) else return true
      later.details.email == earlier.details.email
        or after.code_ids_of(id).all(code => withdrawals.has(code))
    })

    kept_handovers = tx.keeps_rule("a new address withdraws a record's codes", leaves_none_working)
    proved require kept_handovers

    is_final = withdrawals.all_old_rows(before.withdrawals, _ => false)
    kept_withdrawals = tx.keeps_rule("a withdrawn code never works again", is_final)
    proved require kept_withdrawals

    may_rename = new_names.all_changes(before.new_names, (id, _, new_row) => {
      before.is_code_of(tx.user_id, id) and new_row?.owner == held
    })

    kept_renamers = tx.keeps_rule("only a code's maker renames its recipient", may_rename)
    proved require kept_renamers

    is_harmless = new_names.all_changes(before.new_names, (_, _, _) => false)
      or (is_unchanged
        and codes.all_changes(before.codes, (_, _, _) => false)
        and withdrawals.all_changes(before.withdrawals, (_, _, _) => false))

    kept_answers = tx.keeps_rule("a rename changes no record, code or withdrawal", is_harmless)
    proved require kept_answers
  }
}
