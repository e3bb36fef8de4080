import time
import ../../share/marks { Subject, marks_of }
import ../../share/question { Question, at_least, sciences, total_in }
import ../../share/samples { Sample, usual_marks }
import ./cut_off { criteria_at }

pub fn statement_of(asked: Question, written: Str = usual_marks) -> Statement {
  Statement {
    recipient: "Đại học Huế",
    name: "Lê Văn An",
    born: none,
    number: none,
    question: asked,
    answer: question.answer(asked, marks_of(written)),
    is_changed: false,
    corrected: [],
    made_on: time.Date.of(2027, 3, 1) else never,
    last_day: none,
  }
}

// Stands in for the server. In these sheets, a Sample's name is its code, and any other is dead.
fn look_up(code: Str) -> Statement? {
  sample = try Sample.all.first_where(it => code_text.normalize(it.name) == code)
  Statement {
    ..statement_of(sample.question),
    number: if sample.shows_number { "01000001" } else { none },
  }
}

pub fn results_of(sheet: Str, cut_off: Str = "24", doubled: [Subject] = []) -> Results {
  listed = applicants.read(sheet)
  statements = listed.rows.map(row => look_up(row.code))
  at = time.parse("2027-03-01T17:30:00Z") else never
  judge_all(criteria_at(cut_off, doubled), listed, Answers { at, statements })
}

fn in_words(judgment: Judgment) -> Text {
  "{judgment.verdict.title}{judgment.score.map(score => " {score}") else ""}"
}

fn verdicts(sheet: Str, cut_off: Str = "24", doubled: [Subject] = []) -> List<Text> {
  results_of(sheet, cut_off, doubled).outcomes.map(outcome => in_words(outcome.judgment))
}

test "each kind of code settles a cut-off exactly as far as it can" {
  (code, cut_off, expected) = each(
    ("marks", "24.00", "Meets 24.00"),
    ("marks", "24.01", "Below 24.00"),
    ("total", "24.00", "Meets 24.00"),
    ("total", "24.01", "Below 24.00"),
    ("reaches_23_50", "23.50", "Meets"),
    ("reaches_23_50", "23.51", "Can't tell"),
    ("under_25", "24.99", "Can't tell"),
    ("under_25", "25.00", "Below"),
    ("no_chemistry", "10.00", "Can't tell"),
    ("total_of_four", "20.75", "Meets"),
    ("total_of_four", "20.76", "Can't tell"),
    ("total_of_four", "30.00", "Can't tell"),
  )
  expect verdicts("Code\n{code}", cut_off) == [expected]
}

test "a subject that counts twice leaves a total's score open" {
  (code, cut_off, expected) = each(
    ("marks", "32.40", "Meets 32.40"),
    ("marks", "32.41", "Below 32.40"),
    ("total", "28.00", "Meets"),
    ("total", "28.01", "Can't tell"),
    ("total", "34.00", "Can't tell"),
    ("total", "34.01", "Below"),
  )
  expect verdicts("Code\n{code}", cut_off, [:math]) == [expected]
  expect verdicts("Code\ntotal", "48", sciences) == ["Meets 48.00"]
}

test "a bonus is added once, and doesn't settle a code that leaves out a subject" {
  expect verdicts(
    "Code;Bonus\nmarks;0,25\ntotal;0.24\nreaches_23_50;0.75\nunder_25;0.255\nreaches_24;",
    "24.25",
  ) == ["Meets 24.25", "Below 24.24", "Meets", "Unreadable", "Can't tell"]
  expect verdicts("Code,Bonus\nmarks,1\nno_chemistry,10", "10", [:math])
    == ["Meets 33.40", "Can't tell"]
}

test "a threshold at an end of the scale leaves one score" {
  [applicant] = applicants.read("Code\nabc").rows else never
  (asked, written, expected) = each(
    (at_least(30, sciences), "math 10 physics 10 chemistry 10", "Meets 30.00"),
    (at_least(0.01, sciences), "math 0 physics 0 chemistry 0", "Below 0.00"),
  )
  expect in_words(judge(criteria_at("24"), applicant, statement_of(asked, written))) == expected
}

test "a row gets the first verdict that applies" {
  sheet = """
    Code,Number,Bonus
    abc,1,
    numbered_total,01000002,x
    abc,01000002,
    ,,0
    numbered_total,01000002,
    numbered_total,,
    """
  expect verdicts(sheet)
    == ["Unreadable", "Unreadable", "Shows nothing", "Shows nothing", "Wrong person", "Meets 24.00"]

  [applicant] = applicants.read("Code,Number\nabc,01000002").rows else never
  no_answer = statement_of(total_in(sciences), "math 9")
  expect judge(criteria_at("24"), applicant, no_answer).verdict is :cant_tell
  expect judge(criteria_at("24"), applicant, Statement { ..no_answer, number: "01000001" }).verdict
    is :wrong_person
}

test "a Number is confirmed, or not, only by a working code" {
  sheet = """
    Code,Number
    numbered_total,1000001
    numbered_total,01000002
    numbered_total,
    total,01000001
    total,
    abc,01000001
    """
  expect results_of(sheet).outcomes.map(it => it.confirmation)
    == [:confirmed, none, none, :not_confirmed, none, none]
}

test "rows with the same code are all repeated, whether or not it works, unless it's blank" {
  sheet = "Code,Bonus\nmarks,0\ntotal,0\nMARKS,x\nabc,0\na-b-c,0\nabd,0\n,0\n,0"
  expect results_of(sheet).outcomes.map(it => it.is_repeated)
    == [true, false, true, true, true, false, false, false]
}

test "only what may be a code is sent to the server" {
  expect codes_to_send(applicants.read("Code,Name\n7kq2-m9xd-4htb-c8wn,An\nAsked on 1 May,Chi"))
    == ["7KQ2M9XD4HTBC8WN", ""]
}
