// A slow model of what a recipient can work out, which nudges the marks and sees whether any answer
// changes. It shares nothing with the deductions that it checks.
import ../share/marks { Mark, Marks, Points, Subject }
import ../share/question { Question, answer }

pub const four: List<Subject> = [:math, :literature, :physics, :chemistry]

// Each bit of `choice` picks a subject.
pub fn picked(choice: Int, among: [Subject]) -> List<Subject> {
  among.filter(subject => (choice >> (among.find(subject) else never)) & 1 == 1)
}

// The marks that can't be moved without changing an answer. Among four subjects, marks that sums
// leave free can always be moved by two hundredths or less.
pub fn fixed_marks(questions: [Question], marks: Marks) -> List<Subject> {
  answers = questions.map(asked => answer(asked, marks))
  var fixed = copy four
  for attempt in 0..625 {
    var other = copy marks
    for i, subject in four {
      moved = marks[subject] + Points.units(attempt / [1, 5, 25, 125][i] % 5 - 2)
      if Mark.of(moved) is some(mark) { other[subject] = mark }
    }

    if questions.map(asked => answer(asked, other)) == answers {
      fixed.retain(subject => other[subject] == marks[subject])
    }
  }

  fixed
}
