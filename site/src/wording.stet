// Questions and answers, put into words.
import locale
import ../../share/marks { Subject }

pub fn subject_list(subjects: [Subject]) -> Text {
  locale.list(subjects.map(subject => Text(subject.title)))
}

// As in "Mathematics + Physics".
pub fn sum_of(subjects: [Subject]) -> Text {
  subjects.map(subject => Text(subject.title)).join(" + ")
}
