// Reads a test's marks, as in "math 8.25 physics 7".
pub fn marks_of(written: Str) -> Marks {
  words = written.words().list()
  var marks: Marks = Map()
  for at in 0..words.size by 2 {
    marks[Subject.from_name(words[at]) else never] = read_mark(words[at + 1]) else never
  }

  marks
}

pub fn typed_marks_of(written: Str) -> TypedMarks { to_typed(marks_of(written)) }

test "a mark is read with a point or a comma" {
  expect read_mark(each("8.25", "8,25", " 8,250 ")) == 8.25
  expect read_mark("0") == 0 and read_mark("10") == 10
}

test "what isn't a mark is refused, and never rounded" {
  expect read_mark(each("10.01", "-1", "8.255", "1e1", "8,2,5", "eight", ".", "")) is none
}

test "a blank line is no mark, and a zero is one" {
  typed: TypedMarks = [
    TypedLine { subject: :math, typed: "0" },
    TypedLine { subject: :physics, typed: " " },
  ]
  expect listed(from_typed(typed)) == [SubjectMark { subject: :math, mark: 0 }]
}

test "marks come back from their typed form as they were" (marks: Marks) {
  expect from_typed(to_typed(marks)) == marks
}
