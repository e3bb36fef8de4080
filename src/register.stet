// The office's register of candidates. Only officers can call these.
import calls { Edit }
import fields
import extra/data_table { Query, ServerPage }
import server/backend { Staff, Tx }
import server/private_rows { Private }
import server/store
import ../share/details { Details }
import ../share/marks { Marks, TypedMarks, SubjectMark }
import ../share/office_time
import ./access
import ./history { Transcript }
import ./state { Candidate, Correction, Grading, Reason, State }

// A row of the register, or of an import's preview.
pub data RecordSummary {
  id: Text,
  name: Text,
  number: Text,
  email: Text,
  marks: List<SubjectMark>,
  regrades: Int,
}

pub RecordSummary is fields.Fields

export query list(officer: Staff, db: State, query: Query) -> ServerPage<RecordSummary> {
  (ids, total) = if query.order("number").field == "name" {
    find_page(db.candidates.all_by(it => it.by_name), query, place => take place.searched)
  } else {
    find_page(db.candidates.all_by(it => it.by_number), query, place => take place.searched)
  }

  rows = ids.map(id => {
    candidate = access.record_for_office(db, officer, id)
    RecordSummary(id, candidate.details, candidate.marks(), candidate.gradings.size - 1)
  })

  ServerPage { rows, total, query }
}

type Walk<Place: store.SavedKey> =
  store.Iter<Text, Private<Candidate>, store.InMemory, store.ByIndex<Place>>

// Gives the ids on the page that's wanted, and how many records match. The whole register wouldn't
// fit in a request's memory, so this holds one page at a time. If it ends before the one that's
// wanted, that leaves the last.
fn find_page<Place: store.SavedKey>(
  take ascending: Walk<Place>,
  query: Query,
  searched_in: fn(take Place) -> Text,
) -> (List<Text>, Int) {
  walk = if query.order("number").is_descending { ascending.reversed() } else { ascending }
  (words, start, size) = (query.search_words(), query.offset(), query.limit())
  var ids = List<Text>(), total = 0
  for row in take walk {
    if not words.is_empty() {
      searched = searched_in(row.walk_key())
      if not words.all(word => searched.contains(word)) { continue }
    }

    if total < start + size {
      if ids.size == size { ids.clear() }
      ids.push(row.key())
    }

    total += 1
  }

  (ids, total)
}

pub fn RecordSummary.new(
  id: Str,
  details: Details,
  current: Marks,
  regrades: Int = 0,
) -> RecordSummary {
  Details { name, number, email, .. } = details
  RecordSummary { id, name, number, email: "{email}", marks: marks.listed(current), regrades }
}

export query count(_officer: Staff, db: State) -> Int { db.candidates.size() }

export query record(officer: Staff, db: State, id: Text) -> Transcript {
  history.transcript(db, access.record_for_office(db, officer, id))
}

// The marks are sent as `sheet`, here and in `regrade`, so that existing callers keep working.
pub data NewRecord { details: Details, sheet: TypedMarks }

// Returns the new record's id.
export mutation add(_officer: Staff, edit db: State, edit tx: Tx, new: NewRecord) -> Text {
  enter(edit db, edit tx, new.details, marks.from_typed(new.sheet))
}

pub fn enter(edit db: State, edit tx: Tx, details: Details, first_marks: Marks) -> Text {
  id = tx.new_id()
  if db.candidates.has(id) { panic("a new id has no record") }
  check_details(db, tx.now, details)
  first = new_grading(tx, first_marks, "First entry")
  save(edit db, tx, id, Candidate { details, gradings: [first] })
  id
}

// All the changed marks are one regrade, so no code sees some of them without the rest.
export mutation regrade(
  officer: Staff,
  edit db: State,
  edit tx: Tx,
  id: Text,
  sheet: Edit<TypedMarks>,
  reason: Reason,
) -> TypedMarks {
  candidate = access.record_for_office(db, officer, id)
  new_marks = marks.from_typed(sheet.over(marks.to_typed(candidate.marks())))
  if new_marks == candidate.marks() { fail calls.invalid("You haven't changed any mark.") }
  gradings = candidate.gradings + [new_grading(tx, new_marks, reason)]
  save(edit db, tx, id, Candidate { ..candidate, gradings })
  marks.to_typed(new_marks)
}

fn new_grading(tx: Tx, new_marks: Marks, reason: Reason) -> Grading {
  if new_marks.size == 0 { fail calls.invalid("Enter a mark for at least one subject.") }
  Grading { marks: new_marks, at: tx.now, officer_id: tx.user_id, reason }
}

export mutation correct(
  officer: Staff,
  edit db: State,
  edit tx: Tx,
  id: Text,
  change: Edit<Details>,
) -> Details {
  candidate = access.record_for_office(db, officer, id)
  details = change.over(candidate.details)
  check_details(db, tx.now, details, id)
  is_readdressed = details.email != candidate.details.email
  had_holder = tx.members.by_name("{candidate.details.email}") is not none
  has_changed_hands = candidate.has_changed_hands or (is_readdressed and had_holder)
  var corrections = candidate.corrections
  if details != candidate.details {
    corrections.push(Correction {
      was: candidate.details,
      now: details,
      at: tx.now,
      officer_id: tx.user_id,
    })
  }

  save(edit db, tx, id, Candidate { ..candidate, details, has_changed_hands, corrections })
  if is_readdressed { db.withdraw_all(id, tx.now) }
  details
}

// Fails unless a new record, or the one with this id, may be given these details.
pub fn check_details(db: State, now: Moment, details: Details, id: Str? = none) {
  if db.candidates.find(it => it.number, details.number) is some((other, _)) and other != id {
    fail calls.invalid("Another candidate has that number.", field: "number")
  }

  if db.candidates.find(it => it.email, "{details.email}") is some((other, _)) and other != id {
    fail calls.invalid("Another candidate has that email address.", field: "email")
  }

  if details.born.year < 1900 {
    fail calls.invalid("A date of birth can't be before 1900.", field: "born")
  }

  if details.born >= office_time.today(now) {
    fail calls.invalid("A date of birth has to be in the past.", field: "born")
  }
}

// The record mustn't be the officer's own, either as it was or as it becomes.
fn save(edit db: State, tx: Tx, id: Str, candidate: Candidate) {
  access.check_not_own_record(db, tx.user_id, id)
  db.candidates.put(id, Private(id, candidate))
  access.check_not_own_record(db, tx.user_id, id)
}
