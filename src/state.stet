// What the server saves. Rows are held in memory, and each change is synced to a log on disk before
// the reply is sent. state_rules.stet has the rules that every change has to pass.
part earlier_codes, state_rules

import codec
import email { Email }
import sha256
import text_search
import time
import server/members
import server/private_rows { Private }
import server/saved_state
import server/store
import ../share/code_text
import ../share/details { Details }
import ../share/marks { Marks, Subject }
import ../share/office_time
import ../share/terms { Recipient, Terms }
import ./holdings { Earlier }
import ./roles { Role }
import ./warning { Exposure }
import ./warning_rule

// A form shows the message that follows each `where`.
pub type UserName = Text
  where not it.is_blank() and it.char_count() <= 100, "Enter a name of up to 100 characters."

pub type Reason = Text
  where not it.is_blank() and it.char_count() <= 300, "Give a reason, in up to 300 characters."

// All of a candidate's marks, as an officer left them.
pub data Grading { marks: Marks, at: Moment, officer_id: Text, reason: Reason }

// One save that changed a record's details.
pub data Correction { was: Details, now: Details, at: Moment, officer_id: Text }

// The first grading is how the marks were entered, and each later one is a regrade.
pub data Candidate {
  details: Details,
  gradings: List<Grading>,
  has_changed_hands: Bool = false,     // whether a new address has ever taken it from an account
  corrections: List<Correction> = [],  // oldest first; earlier releases saved none
} where gradings.size > 0

pub fn Candidate.marks(self) -> Marks { @gradings[@gradings.size - 1].marks }

// A record's place in each of the register's orders, which go by these fields in turn. `searched`
// is the text that a search looks in, so that it needn't read any record.
pub data NumberPlace { number: Text, searched: Text }
pub data NamePlace { given_name: Text, whole_name: Text, number: Text, searched: Text }

pub NumberPlace is Ordered
pub NamePlace is Ordered

pub data CandidateIndexes {
  number: store.Index<Text>,
  email: store.Index<Text>,
  by_number: store.Index<NumberPlace>,
  by_name: store.Index<NamePlace>,
}

pub CandidateIndexes is store.Indexes<Text, Private<Candidate>> {
  fn add_keys(edit self, _id: Text, stored: Private<Candidate>) {
    details = copy stored.read_for_index(@number).details
    @number.add_unique(details.number)
    @email.add_unique("{details.email}")
    searched = text_search.fold("{details.name} {details.number} {details.email}")
    (given_name, whole_name) = name_order(details.name)
    @by_number.add(NumberPlace { number: details.number, searched })
    @by_name.add(NamePlace { given_name, whole_name, number: details.number, searched })
  }
}

// Vietnamese lists go by the given name, which is written last.
pub fn name_order(name: Str) -> (Text, Text) {
  plain = text_search.fold(name.trim())
  (Text(plain.cut_last(' ').1 else plain), plain)
}

pub data Code {
  text: Text,
  terms: Terms,
  accepted: List<Subject>,  // the marks that the candidate was warned of
  made_at: Moment,
  first_grading: Size,         // the position of the grading that was current then
  maker_id: Text? = none,      // the account that made it, which the first release didn't save
  first_correction: Size = 0,  // how many corrections the record had then
}

pub fn Code.made_on(self) -> time.Date { office_time.today(@made_at) }

// Ids appear in addresses and logs, so a code's id is a hash, from which it can't be worked out.
pub fn code_id(typed: Str) -> Text { codec.hex(sha256.sha256(code_text.normalize(typed))) }

pub data CodeIndexes { owner: store.Index<Text> }

pub CodeIndexes is store.Indexes<Text, Private<Code>> {
  fn add_keys(edit self, _id: Text, stored: Private<Code>) { @owner.add(stored.owner) }
}

// The owner of a private row is the id of the candidate whom it's about.
pub type State {
  pub names: store.Table<Text, UserName> = store.Table(),  // by user id
  pub addresses: store.Table<Text, Text> = store.Table(),  // confirmed email addresses, by user id
  pub candidates: store.Table<Text, Private<Candidate>, store.InMemory, CandidateIndexes> =
    store.Table(),
  pub codes: store.Table<Text, Private<Code>, store.InMemory, CodeIndexes> = store.Table(),
  pub withdrawals: store.Table<Text, Moment> = store.Table(),  // by the code's id

  // The name that each code's recipient was last given, by the code's id. It's kept apart from the
  // code, which never changes and is what a visitor is answered from.
  pub new_names: store.Table<Text, Private<Recipient>> = store.Table(),
}

pub State is store.Tables

// How a claim reads the private rows.
pub spec fn State.saved_record(self, record_id: Str) -> Candidate? {
  (try @candidates.row(record_id)).read(private_rows.read_as(record_id))
}

pub spec fn State.saved_code(self, record_id: Str, id: Str) -> Code? {
  (try @codes.row(id)).read(private_rows.read_as(record_id))
}

pub spec fn State.saved_new_name(self, record_id: Str, id: Str) -> Recipient? {
  (try @new_names.row(id)).read(private_rows.read_as(record_id))
}

pub fn State.put_account(edit self, user_id: Str, name: UserName, address: Str) {
  @names.put(user_id, name)
  @addresses.put(user_id, address.lower_ascii())
}

// Returns the id of the record that has this user's address.
pub fn State.record_held_by(self, user_id: Str) -> Text? {
  // The rules and the code both call this, so only this claim would notice a mistake in it.
  claim if result is some(held) {
    @candidates.row(held) is some(stored)
      and if stored.read(private_rows.read_as(stored.owner)) is some(candidate) {
        @addresses.row(user_id) == "{candidate.details.email}"
      }
  }

  (id, _) = try @candidates.find(it => it.email, try @addresses.get(user_id))
  id
}

// A code belongs to the account that made it, for as long as that holds its record.
pub fn State.is_code_of(self, user_id: Str, id: Str) -> Bool {
  // As above, the rules and the code both call this.
  claim result
    == (@record_held_by(user_id) is some(held)
      and @saved_code(held, id) is some(saved)
      and (saved.maker_id == user_id or (saved.maker_id is none and @withdrawals.row(id) is none)))

  stored = @codes.get(id) else return false
  if @record_held_by(user_id) != stored.owner { return false }
  code = stored.read(private_rows.read_as(stored.owner)) else return false

  // A record's codes are withdrawn when it changes hands, so one that isn't is its holder's.
  maker_id = code.maker_id else return not @withdrawals.has(id)
  maker_id == user_id
}

// For one of this user's codes. It's none unless its recipient has been renamed since it was made.
pub fn State.new_name_of(self, user_id: Str, code: Code) -> Recipient? {
  claim if @record_held_by(user_id) is some(held) {
    identical(result, @saved_new_name(held, code_id(code.text)))
  } else {
    result is none
  }

  stored = try @new_names.get(code_id(code.text))
  stored.read(private_rows.read_as(try @record_held_by(user_id)))
}

pub fn State.code_ids_of(self, record_id: Str) -> List<Text> {
  claim every id in result { @codes.row(id)?.owner == record_id }
  claim every id: Text {
    if @codes.row(id)?.owner == record_id { result.has(id) }
  }

  @codes.all_with_key(it => it.owner, record_id).keys()
}

pub fn State.withdraw(edit self, id: Str, now: Moment) {
  if not @withdrawals.has(id) { @withdrawals.insert(id, now) }
}

// For when the person who made a record's codes can no longer withdraw them.
pub fn State.withdraw_all(edit self, record_id: Str, now: Moment) {
  claim every id: Text {
    if @codes.row(id)?.owner == record_id { @withdrawals.row(id) is not none }
  }

  claim @only_adds_withdrawals(old self, record_id)

  ids = @code_ids_of(record_id)
  for done, id in ids {
    invariant every i in 0..done { @withdrawals.row(ids[i]) is not none }
    invariant @only_adds_withdrawals(old self, record_id)

    @withdraw(id, now)
  }
}

spec fn State.only_adds_withdrawals(self, before: State, record_id: Str) -> Bool {
  every id: Text {
    identical(@withdrawals.row(id), before.withdrawals.row(id))
      or (before.withdrawals.row(id) is none and before.codes.row(id)?.owner == record_id)
  }
}

pub fn State.put_new_name(edit self, record_id: Str, ids: [Text], name: Recipient) {
  claim every id in ids {
    @new_names.row(id)?.owner == record_id and @saved_new_name(record_id, id) == name
  }

  claim every id: Text {
    ids.has(id) or identical(@new_names.row(id), (old self).new_names.row(id))
  }

  for done, id in ids {
    invariant every i in 0..done {
      @new_names.row(ids[i])?.owner == record_id and @saved_new_name(record_id, ids[i]) == name
    }

    invariant every other: Text {
      ids.has(other) or identical(@new_names.row(other), (old self).new_names.row(other))
    }

    @new_names.put(id, Private(record_id, name))
  }
}

pub const database = saved_state.Database<State>.new()

// Users sign in with an email address that they've shown is theirs. Their session is in a cookie.
pub const store_options: saved_state.Options = saved_state.Options {
  members: members.Options {
    token_transport: :cookie,
    names: :confirmed_emails,
    // So that an admin who leaves can be removed by another.
    top_role: Role.admin.rank(),
  },
}

pub State is saved_state.Stored {
  keeps_members = true
  keeps_jobs = true
  staff_role = Role.officer.rank()  // The lowest rank for an export that takes `Staff`.

  // This runs after every change, whichever mutation, job or sign-up made it. If a rule is broken,
  // nothing is saved.
  fn rules(before: State, after: State, edit tx: saved_state.Tx) {
    // A new table won't compile until it's listed here, which is the time to give it its rules.
    State { names: _, addresses: _, candidates: _, codes: _, withdrawals: _, new_names: _ } = after

    // The guard on warnings, in `code_rules`, shares its code with `make`, and this doesn't. Keep
    // it here: a `proved require` in this function is what passes its helpers' on to every route.
    if not tx.skips_proof {
      proved require warning_rule.is_kept(before, after, tx.now)
    }

    account_rules(before, after, edit tx)
    record_rules(before, after, edit tx)
    code_rules(before, after, edit tx)
    withdrawal_rules(before, after, edit tx)
    rename_rules(before, after, edit tx)
  }
}
