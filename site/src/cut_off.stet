// What a college asks of its applicants, and which scores a code's answer leaves possible.
import ../../share/marks { Marks, Points, Subject, top_mark }
import ../../share/question { Answer, Question, Subjects }
import ./verdict_rule

// A subject counts twice if it's also in `doubled`.
pub data Criteria { subjects: Subjects, doubled: Set<Subject>, cut_off: Points }

// Why a whole list can't be checked.
pub data Refusal { message: Text }

pub fn Criteria.read(chosen: Set<Subject>, doubled: Set<Subject>, typed: Str) -> Criteria {
  subjects = Subjects.of(Subject.all.filter(subject => chosen.has(subject)))
    else fail Refusal { message: "Choose at least one subject." }
  most = top_mark * (subjects.size + subjects.count(subject => doubled.has(subject)))
  if marks.read_points(typed) is some(cut_off) and 0 < cut_off <= most {
    return Criteria { subjects, doubled, cut_off }
  }

  fail Refusal { message: "Enter a cut-off from 0.01 to {most}, with at most two decimals." }
}

pub fn Criteria.weight(self, subject: Subject) -> Int {
  if not @subjects.has(subject) { 0 } else if @doubled.has(subject) { 2 } else { 1 }
}

pub data Scores { lowest: Points, highest: Points }

// The scores, before any bonus, of all the marks that would give this answer. It's none if the
// question leaves out one of the college's subjects, or has no answer.
pub fn Criteria.scores(self, question: Question, answer: Answer) -> Scores? {
  covered = question.subjects
  if not @subjects.all(subject => covered.has(subject)) { return none }
  match (answer, question.extent) {
    (:marks(shown), _) => {
      score = @score_of(covered, shown)
      Scores { lowest: score, highest: score }
    }
    (:total(total), _) => @between(covered, total, total)
    (:reaches(true), :threshold(least)) => @between(covered, least, top_mark * covered.size)
    (:reaches(false), :threshold(least)) => @between(covered, 0, least - 0.01)
    else => none
  }
}

fn Criteria.score_of(self, covered: Subjects, shown: [Points]) -> Points {
  require shown.size == covered.size and shown.all(mark => 0 <= mark <= top_mark)
  claim never panics
  claim every marks: Marks {
    verdict_rule.is_score_of(result, self, covered, shown, marks)
  }

  var score: Points = 0
  for i, subject in covered {
    invariant 0 <= score <= 2 * top_mark * i
    invariant every marks: Marks {
      verdict_rule.is_score_of(score, self, covered[..i], shown, marks)
    }

    score += shown[i] * @weight(subject)
  }

  score
}

// The score is the sum of the marks that count, plus the sum of those that count again. Each sum is
// lowest when the other subjects hold all that they can of the total, and highest when its own do.
fn Criteria.between(self, covered: [Subject], least_total: Points, most_total: Points) -> Scores {
  counted = covered.count(subject => @weight(subject) >= 1)
  doubled = covered.count(subject => @weight(subject) == 2)
  Scores {
    lowest: left_over(least_total, covered.size - counted)
      + left_over(least_total, covered.size - doubled),
    highest: min(most_total, top_mark * counted) + min(most_total, top_mark * doubled),
  }
}

fn left_over(total: Points, full_marks: Int) -> Points {
  max(total, top_mark * full_marks) - top_mark * full_marks
}
