// What a verdict promises about the marks behind a code, and the proofs of that. Nothing calls
// these.
import ../../share/marks { Mark, Marks, Points, Subject }
import ../../share/question { Question }
import ../../share/terms { Statement }
import ./applicants { Applicant }
import ./cut_off { Criteria }
import ./verdicts

// In hundredths, before the bonus.
spec fn score(criteria: Criteria, marks: Marks) -> Int {
  criteria.subjects.sum(subject => {
    if criteria.doubled.has(subject) {
      2 * mark_in(marks, subject)
    } else {
      mark_in(marks, subject)
    }
  })
}

spec fn mark_in(marks: Marks, subject: Subject) -> Int { (marks.get(subject) else 0).units }

spec fn would_give(marks: Marks, statement: Statement) -> Bool {
  question.answer(statement.question, marks) == statement.answer
}

// Meets, Below and a score are true of any marks that would give the code's answer, and so of the
// real ones. A score that equals the cut-off meets it.
pub proof fn verdict_is_never_wrong(
  criteria: Criteria,
  applicant: Applicant,
  bonus: Mark,
  statement: Statement,
  marks: Marks,
) {
  require applicant.reading == :readable(bonus) and would_give(marks, statement)

  spec judgment = verdicts.judge(criteria, applicant, statement)
  spec actual = score(criteria, marks) + bonus.units
  claim if judgment.verdict is :meets { actual >= criteria.cut_off.units }
  claim if judgment.verdict is :below { actual < criteria.cut_off.units }
  claim if judgment.score is some(shown) { shown.units == actual }
  claim if judgment.verdict is :meets | :below {
    every subject in criteria.subjects { marks.has(subject) }
  }

  scores_hold(criteria, statement, marks)
}

// If a code covers the subjects and has an answer, Can't tell means that marks on both sides of the
// cut-off would give it. A row that meets or is below only has no score if two are possible.
pub proof fn verdict_says_all_it_can(
  criteria: Criteria,
  applicant: Applicant,
  bonus: Mark,
  statement: Statement,
  marks: Marks,
) {
  require applicant.reading == :readable(bonus) and would_give(marks, statement)
  require statement.answer is not :incomplete
  require every subject in criteria.subjects { statement.question.subjects.has(subject) }

  spec judgment = verdicts.judge(criteria, applicant, statement)
  spec needed = criteria.cut_off.units - bonus.units
  claim if judgment.verdict is :cant_tell {
    (any low: Marks { would_give(low, statement) and score(criteria, low) < needed })
      and any high: Marks {
        would_give(high, statement) and score(criteria, high) >= needed
      }
  }

  claim if judgment.verdict is :meets | :below and judgment.score is none {
    any other: Marks {
      would_give(other, statement) and score(criteria, other) != score(criteria, marks)
    }
  }

  scores_hold(criteria, statement, marks)
  scores_are_reached(criteria, statement, marks)
}

// ## The steps of the proof

proof fn scores_hold(criteria: Criteria, statement: Statement, marks: Marks) {
  require would_give(marks, statement)
  claim criteria.scores(statement.question, statement.answer) returns _
  claim if criteria.scores(statement.question, statement.answer) is some(scores) {
    0 <= scores.lowest.units <= score(criteria, marks) <= scores.highest.units <= 22_000
      and (statement.answer is not :marks(_) or scores.lowest == scores.highest)
  }

  covered = statement.question.subjects
  weighted_is_within(criteria, covered, marks)
  if every subject in criteria.subjects { covered.has(subject) } {
    score_is_weighted(criteria, covered, marks)
  }
}

pub spec fn is_score_of(
  found: Points,
  criteria: Criteria,
  covered: [Subject],
  shown: [Points],
  marks: Marks,
) -> Bool {
  if shown.size >= covered.size
      and every i in 0..covered.size { shown[i].units == mark_in(marks, covered[i]) } {
    found.units == weighted(criteria, covered, marks)
  } else {
    true
  }
}

proof fn scores_are_reached(criteria: Criteria, statement: Statement, marks: Marks) {
  require would_give(marks, statement) and statement.answer is not :incomplete
  require every subject in criteria.subjects { statement.question.subjects.has(subject) }
  claim criteria.scores(statement.question, statement.answer) is some(scores)
    and (any low: Marks {
      would_give(low, statement) and score(criteria, low) == scores.lowest.units
    })
    and any high: Marks {
      would_give(high, statement) and score(criteria, high) == scores.highest.units
    }

  covered = statement.question.subjects
  scores_hold(criteria, statement, marks)
  weighted_is_within(criteria, covered, marks)
  if statement.answer is not :marks(_) {
    (least_total, most_total) = match (statement.answer, statement.question.extent) {
      (:reaches(true), :threshold(least)) => (max(0, least.units), 1000 * covered.size)
      (:reaches(false), :threshold(least)) => (0, min(least.units - 1, 1000 * covered.size))
      else => (total(covered, marks), total(covered, marks))
    }

    (low, high) =
      (spread(criteria, covered, least_total, false), spread(criteria, covered, most_total, true))
    spread_is_extreme(criteria, covered, least_total, false)
    spread_is_extreme(criteria, covered, most_total, true)
    score_is_weighted(criteria, covered, low)
    score_is_weighted(criteria, covered, high)
    prove would_give(low, statement)
    prove would_give(high, statement)
    prove criteria.scores(statement.question, statement.answer) is some(scores)
      and score(criteria, low) == scores.lowest.units
      and score(criteria, high) == scores.highest.units
  }
}

spec fn total(subjects: [Subject], marks: Marks) -> Int { subjects.sum(it => mark_in(marks, it)) }

spec fn weighted(criteria: Criteria, subjects: [Subject], marks: Marks) -> Int {
  subjects.sum(it => weighted_mark(criteria, marks, it))
}

spec fn weighted_mark(criteria: Criteria, marks: Marks, subject: Subject) -> Int {
  match criteria.weight(subject) {
    0 => 0
    1 => mark_in(marks, subject)
    else => 2 * mark_in(marks, subject)
  }
}

spec fn are_distinct(subjects: [Subject]) -> Bool {
  every i in 0..subjects.size {
    every j in 0..i { subjects[i] != subjects[j] }
  }
}

proof fn score_is_weighted(criteria: Criteria, covered: question.Subjects, marks: Marks) {
  require every subject in criteria.subjects { covered.has(subject) }
  claim score(criteria, marks) == weighted(criteria, covered, marks)

  sum_of_part(criteria.subjects, covered, it => weighted_mark(criteria, marks, it))
}

proof fn sum_of_part(part: [Subject], whole: [Subject], f: fn(Subject) -> Int) {
  require are_distinct(part) and are_distinct(whole)
  require every subject in part { whole.has(subject) }
  require every subject in whole { part.has(subject) or f(subject) == 0 }
  claim whole.sum(f) == part.sum(f)

  if part.last() is some(last) and whole.find(last) is some(at) {
    sum_without(whole, at, f)
    sum_of_part(part[..part.size - 1], whole.without(at), f)
  }
}

// The most that these subjects can hold of a total, and the least.
spec fn extreme(criteria: Criteria, subjects: [Subject], sum: Int, is_highest: Bool) -> Int {
  counted = subjects.count(it => criteria.weight(it) >= 1)
  doubled = subjects.count(it => criteria.weight(it) == 2)
  if is_highest {
    min(sum, 1000 * counted) + min(sum, 1000 * doubled)
  } else {
    max(0, sum - 1000 * (subjects.size - counted)) + max(0, sum - 1000 * (subjects.size - doubled))
  }
}

proof fn weighted_is_within(criteria: Criteria, subjects: [Subject], marks: Marks) {
  spec sum = total(subjects, marks)
  claim 0 <= sum <= 1000 * subjects.size
  claim extreme(criteria, subjects, sum, false)
    <= weighted(criteria, subjects, marks)
    <= extreme(criteria, subjects, sum, true)

  if subjects.size > 0 {
    weighted_is_within(criteria, subjects[..subjects.size - 1], marks)
  }
}

// Marks that add up to `sum`, with all that they can in the subjects that count most, or least.
spec fn spread(criteria: Criteria, subjects: [Subject], sum: Int, is_highest: Bool) -> Marks {
  require subjects.size <= 11
  claim result.size <= subjects.size

  last = subjects.last() else return Map()
  rest = subjects[..subjects.size - 1]
  mark = share_of_last(criteria, rest, last, sum, is_highest)
  with_mark(spread(criteria, rest, sum - mark, is_highest), last, Points.units(mark))
}

fn with_mark(take marks: Marks, subject: Subject, mark: Mark) -> Marks {
  claim result.size <= (old marks).size + 1 and result.get(subject) == mark
  claim every other: Subject {
    other == subject or result.get(other) == (old marks).get(other)
  }

  marks[subject] = mark
  marks
}

spec fn share_of_last(
  criteria: Criteria,
  rest: [Subject],
  last: Subject,
  sum: Int,
  is_highest: Bool,
) -> Int {
  counted = rest.count(it => criteria.weight(it) >= 1)
  doubled = rest.count(it => criteria.weight(it) == 2)
  filled_first = match criteria.weight(last) {
    0 => if is_highest { counted } else { 0 }
    1 => if is_highest { doubled } else { rest.size - counted }
    else => if is_highest { 0 } else { rest.size - doubled }
  }

  min(max(0, sum - 1000 * filled_first), 1000)
}

proof fn spread_is_extreme(criteria: Criteria, subjects: [Subject], sum: Int, is_highest: Bool) {
  require are_distinct(subjects) and subjects.size <= 11 and 0 <= sum <= 1000 * subjects.size

  spec marks = spread(criteria, subjects, sum, is_highest)
  claim every subject in subjects { marks.has(subject) }
  claim total(subjects, marks) == sum
  claim weighted(criteria, subjects, marks) == extreme(criteria, subjects, sum, is_highest)

  if subjects.last() is some(last) {
    rest = subjects[..subjects.size - 1]
    left = sum - share_of_last(criteria, rest, last, sum, is_highest)
    spread_is_extreme(criteria, rest, left, is_highest)
    others = spread(criteria, rest, left, is_highest)
    prove every subject in rest { marks.get(subject) == others.get(subject) }
    prove total(rest, marks) == total(rest, others)
    prove weighted(criteria, rest, marks) == weighted(criteria, rest, others)
  }
}
