// Details, questions and answers, put into words.
import locale
import ../../share/marks { Subject }
import ../../share/question { Answer, Question }
import ../../share/terms { Detail }
import ./cut_off { Criteria }

pub table detail_title(detail: Detail) -> Str {
  :name   => "Name"
  :born   => "Date of birth"
  :number => "Candidate number"
}

// As in "name and date of birth".
pub fn detail_list(details: [Detail]) -> Text {
  locale.list(details.map(detail => detail_title(detail).lower_ascii()))
}

pub fn subject_list(subjects: [Subject]) -> Text {
  locale.list(subjects.map(subject => Text(subject.title)))
}

// As in "your marks in Mathematics and Physics".
pub fn your_marks(subjects: [Subject]) -> Text {
  "your {if subjects.size == 1 { "mark" } else { "marks" }} in {subject_list(subjects)}"
}

// As in "Mathematics + Physics".
pub fn sum_of(subjects: [Subject]) -> Text {
  subjects.map(subject => Text(subject.title)).join(" + ")
}

pub fn summary(question: Question, answer: Answer) -> Text {
  (subjects, sum) = (question.subjects, sum_of(question.subjects))
  match (answer, question.extent) {
    (:marks(shown), _) =>
      List.filled_by(shown.size, i => "{subjects[i].title} {shown[i]}").join(", ")
    (:total(total), _) => "{sum} = {total}"
    (:reaches(true), :threshold(least)) => "{sum} reaches {least}"
    (:reaches(false), :threshold(least)) => "{sum} doesn't reach {least}"
    else => "No answer for {subject_list(subjects)}, since a mark was removed"
  }
}

pub fn topic(question: Question) -> Text {
  match question.extent {
    :marks => "Marks in {subject_list(question.subjects)}"
    :total => "Total of {sum_of(question.subjects)}"
    :threshold(least) => "Whether {sum_of(question.subjects)} reaches {least}"
  }
}

// As in "2 × Mathematics + Physics, with a cut-off of 24.00".
pub fn criteria(asked: Criteria) -> Text {
  parts = asked.subjects.map(it => "{if asked.weight(it) == 2 { "2 × " } else { "" }}{it.title}")
  "{parts.join(" + ")}, with a cut-off of {asked.cut_off}"
}
