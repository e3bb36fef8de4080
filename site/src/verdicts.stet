// Judges each applicant by what their code says. This sees only what Check a code would show.
import unicode
import ../../share/code_list { Answers, Codes }
import ../../share/code_text
import ../../share/marks { Points }
import ../../share/terms { Statement }
import ./applicants { Applicant, Applicants }
import ./cut_off { Criteria }

pub table Verdict | title: Str {
  meets           | "Meets"
  below           | "Below"
  cant_tell       | "Can't tell"
  wrong_person    | "Wrong person"
  shows_nothing   | "Shows nothing"
  unreadable      | "Unreadable"
}

pub fn Verdict.read(cell: Str) -> Verdict? {
  Verdict.all.first_where(verdict => verdict.title == unicode.trim(cell))
}

pub data Judgment { verdict: Verdict, score: Points? = none }

// verdict_rule.stet proves when it's Meets, Below or Can't tell.
pub fn judge(criteria: Criteria, applicant: Applicant, statement: Statement?) -> Judgment {
  spec is_readable = applicant.reading is :readable(_)
  claim (result.verdict is :unreadable) == not is_readable
  claim (result.verdict is :shows_nothing) == (is_readable and statement is none)
  claim (result.verdict is :wrong_person)
    == (is_readable
      and applicant.number is some(own)
      and statement?.number is some(other)
      and own != other)
  claim if result.verdict is :meets | :below {
    statement is some(it)
      and it.answer is not :incomplete
      and every subject in criteria.subjects { it.question.subjects.has(subject) }
  } else {
    result.score is none
  }

  :readable(bonus) = applicant.reading else return Judgment { verdict: :unreadable }
  shown = statement else return Judgment { verdict: :shows_nothing }
  if applicant.number is some(given) and shown.number is some(actual) and given != actual {
    return Judgment { verdict: :wrong_person }
  }

  scores = criteria.scores(shown.question, shown.answer)
    else return Judgment { verdict: :cant_tell }
  (lowest, highest) = (scores.lowest + bonus, scores.highest + bonus)
  score = if lowest == highest { some(lowest) } else { none }
  if lowest >= criteria.cut_off { return Judgment { verdict: :meets, score } }
  if highest < criteria.cut_off { return Judgment { verdict: :below, score } }
  Judgment { verdict: :cant_tell }
}

pub table Confirmation | title: Str {
  confirmed            | "confirmed"
  not_confirmed        | "not confirmed"
}

fn confirmation_of(applicant: Applicant, statement: Statement?) -> Confirmation? {
  given = try applicant.number
  actual = (try statement).number else return :not_confirmed
  if actual == given { :confirmed } else { none }
}

pub data Outcome {
  applicant: Applicant,
  statement: Statement?,
  judgment: Judgment,
  confirmation: Confirmation?,
  is_repeated: Bool,
}

// The verdict that the row came with, if it now has another.
pub fn Outcome.was(self) -> Verdict? {
  if @applicant.earlier == @judgment.verdict { none } else { @applicant.earlier }
}

pub data Results { at: Moment, criteria: Criteria, headings: List<Text>, outcomes: List<Outcome> }

// One for each row. A cell that can't be a code may be anything of the college's, so it isn't sent.
pub fn codes_to_send(applicants: Applicants) -> Codes {
  claim result.size == applicants.rows.size
  claim every i, row in applicants.rows {
    if row.code.size == 16 { result[i] == row.code } else { result[i] == "" }
  }

  applicants.rows.map(row => if row.code.size == code_text.length { copy row.code } else { "" })
}

pub fn judge_all(criteria: Criteria, applicants: Applicants, answers: Answers) -> Results {
  require answers.statements.size == applicants.rows.size
  claim result.at == answers.at and result.outcomes.size == applicants.rows.size
  claim every i in 0..applicants.rows.size {
    (outcome, row) = (result.outcomes[i], applicants.rows[i])
    outcome.applicant == row
      and outcome.statement == answers.statements[i]
      and outcome.judgment == judge(criteria, row, answers.statements[i])
  }

  var uses = Map<Text, Int>()
  for row in applicants.rows { uses.get_or_insert(row.code, 0) += 1 }
  outcomes = List.filled_by(applicants.rows.size, i => {
    (applicant, statement) = (applicants.rows[i], answers.statements[i])
    Outcome {
      applicant,
      statement,
      judgment: judge(criteria, applicant, statement),
      confirmation: confirmation_of(applicant, statement),
      is_repeated: not applicant.code.is_empty() and uses[applicant.code] > 1,
    }
  })

  Results { at: answers.at, criteria, headings: applicants.headings, outcomes }
}
