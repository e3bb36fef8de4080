// How My codes groups a candidate's codes by recipient, and what it calls each group.
import server/backend { User }
import ../share/terms { recipient_key }
import ./access
import ./state { Code, State }

// Codes are under the same heading if they have the same key.
pub fn key_of(db: State, user: User, code: Code) -> Text {
  recipient_key(db.new_name_of(user.id, code) else code.terms.recipient)
}

pub data Entry { id: Text, code: Code }

// One recipient's codes, newest first. `new_name` is from their last rename, if they've had one.
pub data RecipientGroup { entries: List<Entry> = [], new_name: Text? = none }

// A rename gives all of a recipient's codes the same name, and later ones have none of their own.
fn RecipientGroup.add(edit self, db: State, user: User, take entry: Entry) {
  if @new_name is none { @new_name = db.new_name_of(user.id, entry.code) }
  @entries.push(entry)
}

// Whom the candidate is told that one of these codes is for.
pub fn RecipientGroup.name_for(self, code: Code) -> Text { @new_name else code.terms.recipient }

pub fn RecipientGroup.heading(self) -> Text { @name_for(@entries[0].code) }

// That's its oldest code's, so a group with no codes has none.
pub fn RecipientGroup.id(self) -> Text? { @entries.last()?.id }

// The recipient with the newest code is first.
pub fn all(db: State, user: User) -> List<RecipientGroup> {
  claim every group in result {
    every entry in group.entries {
      any own in access.own_codes(db, user) { identical(own, entry.code) }
    }
  }

  claim every id: Text {
    result.sum(group => group.entries.count(entry => entry.id == id))
      == access.own_codes(db, user).count(code => state.code_id(code.text) == id)
  }

  var groups = Map<Text, RecipientGroup>()
  made = access.own_codes(db, user)
  for done, code in made.reversed() {
    invariant every _, group in groups {
      every entry in group.entries {
        any own in made { identical(own, entry.code) }
      }
    }

    invariant every id: Text {
      groups.values().sum(group => group.entries.count(entry => entry.id == id))
        == made.reversed()[..done].count(it => state.code_id(it.text) == id)
    }

    edit group = groups.get_or_insert(key_of(db, user, code), RecipientGroup {})
    group.add(db, user, Entry { id: state.code_id(code.text), code })
  }

  groups.values()
}

// The group with this key, which may have no codes.
pub fn under(db: State, user: User, key: Str) -> RecipientGroup {
  claim every id: Text {
    (any entry in result.entries { entry.id == id })
      == (access.own_code(db, user, id) is some(code) and key_of(db, user, code) == key)
  }

  record_id = db.record_held_by(user.id) else return RecipientGroup {}
  var entries = db.code_ids_of(record_id).filter_map(id => {
    code = try access.own_code(db, user, id)
    if key_of(db, user, code) == key { some(Entry { id, code }) } else { none }
  })

  entries.sort_by(entry => entry.code.made_at)
  var group = RecipientGroup {}
  for done, entry in entries.reversed() {
    invariant identical(group.entries, entries.reversed()[..done])

    group.add(db, user, entry)
  }

  group
}
