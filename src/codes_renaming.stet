// Renaming a recipient, or joining two.
part of codes

// Renames the recipient that this code is listed under. `joining` is the id of the other recipient
// that has the new name, if there is one, and says that the candidate has agreed to join the two.
export mutation rename(
  user: User,
  edit db: State,
  edit tx: Tx,
  id: Text,
  joining: Text?,
  change: Edit<Text>,
) -> Text {
  require user.id == tx.user_id

  // It names all the codes of that recipient and of any that it joins, and no others.
  claim if succeeds {
    (old db).record_held_by(user.id) is some(record_id)
      and access.own_code(old db, user, id) is some(chosen)
      and every other_id: Text {
        if access.own_code(old db, user, other_id) is some(other)
            and (headings.key_of(old db, user, other) == headings.key_of(old db, user, chosen)
              or headings.key_of(old db, user, other) == recipient_key(result)) {
          db.saved_new_name(record_id, other_id) == result
        } else {
          identical(db.new_names.row(other_id), (old db).new_names.row(other_id))
        }
      }
  }

  // The harm is a join that the candidate didn't agree to, since it can't be undone.
  claim if succeeds and joining is none and access.own_code(old db, user, id) is some(chosen) {
    every other in access.own_codes(old db, user) {
      headings.key_of(old db, user, other) == headings.key_of(old db, user, chosen)
        or headings.key_of(old db, user, other) != recipient_key(result)
    }
  }

  code = access.own_code(db, user, id) else fail no_such_code()
  old_key = headings.key_of(db, user, code)
  theirs = headings.under(db, user, old_key)
  name = Recipient.of(change.over(theirs.heading()).trim())
    else fail calls.invalid("Say who it's for, in up to 120 characters.")

  new_key = recipient_key(name)
  namesake = if new_key == old_key { none } else { some(headings.under(db, user, new_key)) }
  if joining != namesake?.id() {
    fail calls.invalid("Your other recipients have just changed. Check the name, and try again.")
  }

  owner = db.record_held_by(user.id) else fail no_marks()
  renamed = (theirs.entries + (namesake?.entries else [])).map(entry => copy entry.id)
  db.put_new_name(owner, renamed, name)
  name
}
