// The codes that the tests of a list are made from, on the server and in the page.
import ./question { Question, at_least, marks_in, sciences, total_in }

// An's marks. Her three sciences add up to 24.00, and all four to 30.75.
pub const usual_marks = "math 8.4 literature 6.75 physics 7.85 chemistry 7.75"

// Each is named for what it tells a college, and is about the sciences unless it says otherwise.
pub table Sample | question: Question                                   | shows_number: Bool {
  marks          | marks_in(sciences)                                   | false
  total          | total_in(sciences)                                   | false
  numbered_total | total_in(sciences)                                   | true
  reaches_23_50  | at_least(23.5, sciences)                             | false
  reaches_24     | at_least(24, sciences)                               | false
  under_25       | at_least(25, sciences)                               | false
  no_chemistry   | marks_in([:math, :physics])                          | false
  total_of_four  | total_in([:math, :literature, :physics, :chemistry]) | false
}
