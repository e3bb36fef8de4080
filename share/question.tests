import ./marks { marks_of }

pub fn marks_in(subjects: Subjects) -> Question { Question { subjects, extent: :marks } }
pub fn total_in(subjects: Subjects) -> Question { Question { subjects, extent: :total } }

pub fn at_least(least: Points, subjects: Subjects) -> Question {
  Question { subjects, extent: :threshold(least) }
}

// The group of subjects that colleges call A00.
pub const sciences: List<Subject> = [:math, :physics, :chemistry]

test "a total is exact, and reaches a threshold that it equals" {
  // In floating point these add up to 24.299999999999997.
  marks = marks_of("math 8.1 physics 8.1 chemistry 8.1 literature 5")
  expect answer(total_in(sciences), marks) == :total(24.30)
  expect answer(at_least(each(24.29, 24.30), sciences), marks) == :reaches(true)
  expect answer(at_least(24.31, sciences), marks) == :reaches(false)
}

test "a missing mark isn't counted as 0" {
  question = each(marks_in(sciences), total_in(sciences), at_least(1, sciences))
  expect answer(question, marks_of("math 8 physics 7")) is :incomplete
  expect answer(question, marks_of("math 8 physics 7 chemistry 0")) is not :incomplete
}

test "only a regrade that changes the answer counts" {
  first = marks_of("math 8 physics 7 chemistry 6 literature 5")
  elsewhere = marks_of("math 8 physics 7 chemistry 6 literature 9")
  evened_out = marks_of("math 7 physics 8 chemistry 6 literature 5")
  raised = marks_of("math 9 physics 7 chemistry 6 literature 5")

  expect not has_changed(marks_in(sciences), [first, elsewhere])
  expect has_changed(marks_in(sciences), [first, evened_out])
  expect not has_changed(total_in(sciences), [first, evened_out])
  expect has_changed(total_in(sciences), [first, raised, first])
  expect not has_changed(at_least(each(21, 22.01), sciences), [first, raised])
  expect has_changed(at_least(22, sciences), [first, raised])
}

test "a total needs two subjects, and a threshold has to be one that could go either way" {
  expect each(total_in([:math]), at_least(0, sciences), at_least(30.01, sciences)).problem()
    is not none
  expect each(marks_in([:math]), at_least(0.01, [:math]), at_least(30, sciences)).problem() is none
}
