// What a code tells its recipient about the marks. Each code stands for one question, which is
// answered afresh whenever the code is entered.
import ./marks { Marks, Points, Subject, top_mark }

pub type Extent = marks | total | threshold(Points)

pub type Subjects = List<Subject>
  where 1 <= it.size <= Subject.all.size
      and it.all(subject => it.count(other => other == subject) == 1),
    "Choose one or more subjects, each once."

pub data Question { subjects: Subjects, extent: Extent }

pub type Answer =
  | marks(List<Points>)  // in the order of the question's subjects
  | total(Points)
  | reaches(Bool)
  | incomplete  // One of the subjects has no mark.

// Returns why no code should be made for this question, or none if one may be.
pub fn Question.problem(self) -> Text? {
  highest = top_mark * @subjects.size
  match @extent {
    :total if @subjects.size == 1 => "Choose at least two subjects. The total of one is its mark."
    :threshold(least) if not (0 < least <= highest) => "Enter a threshold from 0.01 to {highest}."
    else => none
  }
}

pub fn answer(question: Question, marks: Marks) -> Answer {
  spec subjects = question.subjects
  spec is_complete = every subject in subjects { marks.has(subject) }
  spec hundredths = subjects.sum(subject => (marks.get(subject) else 0).units)
  claim (result is :incomplete) == not is_complete
  claim if is_complete {
    match question.extent {
      :marks => result is :marks(shown)
        and shown.size == subjects.size
        and every i in 0..shown.size { marks.get(subjects[i]) is some(mark) and shown[i] == mark }
      :total => result is :total(total) and total.units == hundredths
      :threshold(least) => result == :reaches(hundredths >= least.units)
    }
  }

  // The harm to avoid is turning away someone who isn't a single hundredth short.
  claim if result is :reaches(false) and question.extent is :threshold(least) {
    least.units - hundredths >= 1
  }

  if not question.subjects.all(subject => marks.has(subject)) { return :incomplete }
  match question.extent {
    :marks => :marks(question.subjects.map(subject => mark_in(marks, subject)))
    :total => :total(total_of(question.subjects, marks))
    :threshold(least) => :reaches(total_of(question.subjects, marks) >= least)
  }
}

fn total_of(subjects: [Subject], marks: Marks) -> Points {
  Points.units(subjects.sum(subject => mark_in(marks, subject).units))
}

fn mark_in(marks: Marks, subject: Subject) -> Points { marks.get(subject) else 0 }

// Whether regrading has changed the answer. `history` has the marks as they've stood since the code
// was made. An answer that was changed and put back counts, since it may have been seen in between.
pub fn has_changed(question: Question, history: [Marks]) -> Bool {
  claim result
    == any i in 0..history.size { answer(question, history[i]) != answer(question, history[0]) }

  history.any(marks => answer(question, marks) != answer(question, history[0]))
}

// A mark that wasn't chosen makes no difference to the answer.
pub proof fn other_marks_stay_hidden(question: Question, one: Marks, other: Marks) {
  require every subject in question.subjects { one.get(subject) == other.get(subject) }
  claim answer(question, one) == answer(question, other)
}
