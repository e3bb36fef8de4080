// The office's register of candidates. Only officers can call these.
import calls
import fields
import text_search
import extra/data_table { Query, ServerPage }
import server/backend { Staff, Tx }
import server/private_rows { Private }
import ../share/details { Details }
import ../share/office_time
import ./access
import ./state { Candidate, State }

pub data Listed { id: Text, name: Text, number: Text, email: Text }
pub Listed is fields.Fields

export query list(officer: Staff, db: State, query: Query) -> ServerPage<Listed> {
  words = query.search_words()
  var found = List<Listed>()
  for row in db.candidates.all_by(it => it.number) {
    entry = listed(row.key(), access.open_for_office(officer, row.value()))
    if words.all(word => entry.mentions(word)) { found.push(entry) }
  }

  order = query.order("number")
  if order.field == "name" { found.sort_by(entry => name_order(entry.name)) }
  if order.is_descending { found.reverse() }
  query.page_of(found)
}

fn listed(id: Str, candidate: Candidate) -> Listed {
  Details { name, number, email, .. } = candidate.details
  Listed { id, name, number, email: "{email}" }
}

fn Listed.mentions(self, word: Str) -> Bool {
  text_search.contains("{@name} {@number} {@email}", word)
}

// Vietnamese lists go by the given name, which is written last.
fn name_order(name: Str) -> (Text, Text) {
  plain = text_search.fold(name.trim())
  (Text(plain.cut_last(' ').1 else plain), plain)
}

// Returns the new record's id.
export mutation add(_officer: Staff, edit db: State, edit tx: Tx, details: Details) -> Text {
  id = tx.new_id()
  check_details(db, tx, id, details)
  db.candidates.insert(id, Private(id, Candidate { details }))
  id
}

// Fails unless the record with this id may be given these details.
fn check_details(db: State, tx: Tx, id: Str, details: Details) {
  if db.candidates.find(it => it.number, details.number) is some((other, _)) and other != id {
    fail calls.invalid("Another candidate has that number.", field: "number")
  }

  if db.candidates.find(it => it.email, "{details.email}") is some((other, _)) and other != id {
    fail calls.invalid("Another candidate has that email address.", field: "email")
  }

  if details.born >= office_time.today(tx.now) {
    fail calls.invalid("A date of birth has to be in the past.", field: "born")
  }
}
