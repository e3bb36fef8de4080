// These tests break each rule in state_rules.stet on purpose. The mutations never do, so nothing
// else would notice if a rule were weakened or removed.
import ../share/marks { marks_of }
import ../share/question { Question, marks_in, total_in }
import ./cast { details_of, terms_for }

const officer = Role.officer.rank()

fn record(name: Str, number: Str, history: [Str] = ["math 8 physics 7"]) -> Private<Candidate> {
  gradings = history.map(written => Grading {
    marks: marks_of(written),
    at: Moment.epoch(),
    officer_id: "binh",
    reason: "Appeal",
  })

  Private("{name}'s record", Candidate { details: details_of(name, number), gradings })
}

fn ans_code(
  question: Question = marks_in([:math]),
  accepted: [Subject] = [],
  maker_id: Text? = "an",
) -> Private<Code> {
  terms = terms_for(question)
  Private("an's record", Code {
    text: "NEW",
    terms,
    accepted,
    made_at: Moment.epoch(),
    first_grading: 0,
    maker_id,
  })
}

fn altered<T: Copy + Owned>(stored: Private<T>, alter: fn(edit T)) -> Private<T> {
  var row = copy (stored.read(private_rows.read_as(stored.owner)) else never)
  alter(edit row)
  Private(stored.owner, row)
}

// The record once Binh has given it these details.
fn corrected(stored: Private<Candidate>, now: Details) -> Private<Candidate> {
  altered(stored, candidate => {
    was = replace(edit candidate.details, now)
    candidate.corrections.push(Correction { was, now, at: Moment.epoch(), officer_id: "binh" })
  })
}

// Returns whether the rules let `user_id` make this edit, starting from a State in which An has
// a record, an active code and a withdrawn one. `maker_id` is who made those.
fn is_allowed(
  user_id: Str,
  role: Int = 0,
  maker_id: Text? = "an",
  ans_record: Private<Candidate> = record("an", "01000001"),
  make_edit: fn(edit State),
) -> Bool {
  var before = State {}
  before.candidates.insert("an's record", ans_record)
  before.put_account("an", "An", "an@example.com")
  for id in ["active", "withdrawn"] { before.codes.insert(id, ans_code(maker_id: maker_id)) }
  before.withdraw("withdrawn", Moment.epoch())
  var after = copy before, tx = saved_state.fake_tx(user_id, Moment.epoch(), role)
  make_edit(edit after)
  saved_state.run_rules(before, after, edit tx)
  tx.broken_rule is none
}

test "only staff can set someone else's name" {
  expect is_allowed("an", db => db.names.put("an", "Lê An"))
  expect not is_allowed("binh", db => db.names.put("an", "Lê An"))
  expect is_allowed("binh", officer, db => db.names.put("an", "Lê An"))
}

test "only an officer changes a record" {
  changed = each(
    corrected(record("an", "01000001"), details_of("an", "01000002")),
    record("chi", "01000003"),
  )

  expect is_allowed("binh", officer, db => db.candidates.put(changed.owner, changed))
  expect not is_allowed("binh", db => db.candidates.put(changed.owner, changed))
}

test "earlier marks are never erased" {
  regraded = record("an", "01000001", ["math 8 physics 7", "math 9"])
  expect is_allowed("binh", officer, db => db.candidates.put("an's record", regraded))
  rewritten =
    each(record("an", "01000001", ["math 9"]), record("an", "01000001", ["math 7", "math 9"]))
  expect not is_allowed("binh", officer, db => db.candidates.put("an's record", rewritten))
  expect not is_allowed("binh", officer, db => db.candidates.remove("an's record"))
}

test "a grading says who made it and when" {
  graded = each(record("an", "01000001", ["math 8 physics 7", "math 9"]), record("chi", "01000003"))
  backdated =
    altered(graded, candidate => { candidate.gradings[candidate.gradings.size - 1].at -= 1s })

  expect is_allowed("binh", officer, db => db.candidates.put(graded.owner, graded))
  expect not is_allowed("hoa", officer, db => db.candidates.put(graded.owner, graded))
  expect not is_allowed("binh", officer, db => db.candidates.put(graded.owner, backdated))
}

test "each change of details leaves one lasting entry" {
  first = corrected(record("an", "01000001"), details_of("Lê An", "01000001"))
  second = corrected(first, details_of("Lê An", "01000002"))
  (saved, is_honest) = each(
    (second, true),
    (altered(second, it => it.corrections.truncate(1)), false),
    (altered(second, it => { _ = it.corrections.remove(0) }), false),
    (altered(second, it => { it.corrections[1].was.number = "01000003" }), false),
    (altered(second, it => { it.corrections[1].now.number = "01000003" }), false),
    (altered(second, it => { it.corrections[1].officer_id = "hoa" }), false),
    (altered(second, it => { it.corrections[1].at -= 1s }), false),
    (altered(first, it => it.corrections.clear()), false),
    (corrected(first, details_of("Lê An", "01000001")), false),
    (corrected(record("chi", "01000003"), details_of("chi", "01000004")), false),
  )

  expect is_honest
    == is_allowed("binh", officer, ans_record: first, db => db.candidates.put(saved.owner, saved))
}

fn born_on(stored: Private<Candidate>, day: Str) -> Private<Candidate> {
  altered(stored, it => { it.details.born = time.Date.parse(day) else never })
}

test "no record is given a date of birth before 1900" {
  day = each("0008-05-04", "1899-12-31", "1900-01-01")
  details = Details { ..details_of("an", "01000001"), born: time.Date.parse(day) else never }
  saved =
    each(corrected(record("an", "01000001"), details), born_on(record("chi", "01000003"), day))
  expect is_allowed("binh", officer, db => db.candidates.put(saved.owner, saved))
    == (day == "1900-01-01")
}

test "a record that has such a date can be regraded, or given the right one" {
  ans = born_on(record("an", "01000001"), "0008-05-04")
  saved = each(
    born_on(record("an", "01000001", ["math 8 physics 7", "math 9"]), "0008-05-04"),
    corrected(ans, details_of("an", "01000001")),
  )

  expect is_allowed("binh", officer, ans_record: ans, db => db.candidates.put(saved.owner, saved))
}

test "an account's address is the one that it signs in with" {
  expect not is_allowed("binh", each(0, officer), db => db.addresses.put("binh", "an@example.com"))
}

test "nobody changes their own record" {
  regraded = altered(record("an", "01000001", ["math 8 physics 7", "math 10"]), candidate => {
    candidate.gradings[1].officer_id = "an"
  })

  expect not is_allowed("an", officer, db => db.candidates.put("an's record", regraded))
}

test "the table itself refuses a second record with the same number or address" {
  var db = State {}
  db.candidates.insert("an's record", record("an", "01000001"))
  expect db.candidates.has_conflict(
    "new",
    each(record("chi", "01000001"), record("an", "01000002")),
  )
  expect not db.candidates.has_conflict("new", record("chi", "01000002"))
}

test "only its candidate makes a code" {
  expect is_allowed("an", db => db.codes.put(code_id("NEW"), ans_code()))
  expect not is_allowed("binh", each(0, officer), db => db.codes.put(code_id("NEW"), ans_code()))
  unsigned = each(ans_code(maker_id: "binh"), ans_code(maker_id: none))
  expect not is_allowed(each("an", "binh"), db => db.codes.put(code_id("NEW"), unsigned))
}

test "a new code starts from the current marks and details" {
  (first_grading, first_correction, delay) = (each(0, 1, 2), each(0, 1, 2), each(0s, 1s))
  stored = altered(ans_code(), code => {
    code.first_grading = first_grading
    code.first_correction = first_correction
    code.made_at += delay
  })

  ans_record =
    corrected(record("an", "01000001", ["math 8", "math 9"]), details_of("an", "01000002"))
  expect is_allowed("an", ans_record: ans_record, db => db.codes.put(code_id("NEW"), stored))
    == (first_grading == 1 and first_correction == 1 and delay == 0s)
}

test "a code is saved where its text leads" {
  expect not is_allowed("an", db => db.codes.put(code_id("OTHER"), ans_code()))
}

test "a code never changes" {
  expect not is_allowed("an", db => db.codes.put("active", ans_code(marks_in([:physics]))))
  expect not is_allowed("an", db => db.codes.remove("withdrawn"))
}

test "no candidate withdraws another's code" {
  expect is_allowed("an", db => db.withdraw("active", Moment.epoch()))
  expect not is_allowed("binh", db => db.withdraw("active", Moment.epoch()))
  expect not is_allowed("an", maker_id: "chi", db => db.withdraw("active", Moment.epoch()))
}

test "an officer can't withdraw a code by itself, or with any edit but a new address" {
  (ans, details) = (record("an", "01000001"), details_of("an", "01000001"))
  saved = each(
    ans,
    record("an", "01000001", ["math 8 physics 7", "math 9"]),
    corrected(ans, Details { ..details, name: "Lê An" }),
    corrected(ans, Details { ..details, number: "01000009" }),
    corrected(ans, Details { ..details, born: details.born.plus_days(1) else never }),
    record("chi", "01000003"),
  )

  withdraws = each(true, false)
  expect withdraws != is_allowed("binh", officer, db => {
    db.candidates.put(saved.owner, saved)
    if withdraws { db.withdraw("active", Moment.epoch()) }
  })
}

test "a new address withdraws a record's codes" {
  moved = corrected(record("an", "01000001"), details_of("chi", "01000001"))
  withdraws = each(true, false)
  expect withdraws == is_allowed("binh", officer, db => {
    db.candidates.put("an's record", moved)
    if withdraws { db.withdraw("active", Moment.epoch()) }
  })
}

test "a withdrawn code never works again" {
  expect not is_allowed("an", each(0, officer), db => db.withdrawals.remove("withdrawn"))
}

test "only a code's maker renames its recipient" {
  (id, name) = (each("active", "withdrawn"), Private("an's record", Recipient("FTU")))
  expect is_allowed("an", db => db.new_names.put(id, name))
  expect not is_allowed("binh", each(0, officer), db => db.new_names.put(id, name))
  expect not is_allowed("an", maker_id: "chi", db => db.new_names.put(id, name))
  expect not is_allowed("an", db => db.new_names.put(id, Private("chi's record", "FTU")))
}

test "a rename changes no record, code or withdrawal" {
  (renames, step, chis) = (each(true, false), each(0..3), record("chi", "01000003"))
  expect renames != is_allowed("an", officer, db => {
    if renames { db.new_names.put("active", Private("an's record", "FTU")) }
    match step {
      0 => db.candidates.put(chis.owner, altered(chis, it => { it.gradings[0].officer_id = "an" }))
      1 => db.codes.put(code_id("NEW"), ans_code())
      else => db.withdraw("active", Moment.epoch())
    }
  })
}

test "no code gives a mark away without a warning" {
  total = total_in([:math, :physics])
  expect is_allowed("an", db => db.codes.put(code_id("NEW"), ans_code(total, [:physics])))
  maker_id: Text? = each("an", "chi", none)
  expect not is_allowed(
    "an",
    maker_id: maker_id,
    db => db.codes.put(code_id("NEW"), ans_code(total)),
  )
}

test "a code with no saved maker is its holder's only until it's withdrawn" {
  var db = State {}
  db.candidates.insert("an's record", record("an", "01000001"))
  db.put_account("an", "An", "an@example.com")
  db.codes.insert("old", ans_code(maker_id: none))
  expect db.is_code_of("an", "old") and not db.is_code_of("binh", "old")
  db.withdraw("old", Moment.epoch())
  expect not db.is_code_of("an", "old")
}
