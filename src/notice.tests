import random
import ../share/marks { Mark, Points, marks_of }
import ../share/question { at_least, marks_in, sciences, total_in }
import ./nudging { fixed_marks, four, picked }

test "a code that gives no answer neither shows a mark nor helps to give one away" {
  (current, unanswered) = (marks_of("math 8 chemistry 6"), marks_in([:math, :physics]))
  (pair, chemistry) = (total_in([:math, :chemistry]), marks_in([:chemistry]))
  expect given_away([unanswered, pair], current) == []
  expect given_away([unanswered, pair, chemistry], current) == [:math]
  expect left_if_withdrawn(unanswered, [unanswered, pair, chemistry], current) == []
}

test "withdrawing a code adds no mark that another still shows" {
  (current, chemistry) = (marks_of("math 8 physics 7 chemistry 6"), marks_in([:chemistry]))
  active: List<Question> = [marks_in([:math, :physics]), chemistry, total_in(sciences)]
  expect left_if_withdrawn(chemistry, active, current) == [:chemistry]
  expect left_if_withdrawn(chemistry, active + [chemistry], current) == []
}

fn fixed_and_not_shown(active: [Question], current: Marks) -> List<Subject> {
  shown = active.filter(asked => asked.extent is :marks).flat_map(asked => copy asked.subjects)
  fixed_marks(active, current).filter(subject => not shown.has(subject))
}

// The marks are often at an end of the scale, and each threshold is just reached or just missed.
test "from any mix of answers, it names just the marks that are fixed and not shown" (seed: u16) {
  var draw = random.new(seed), current: Marks = Map(), active = List<Question>()
  for subject in four {
    current[subject] = Mark.of(Points.units(500 * draw.below(3))) else never
  }

  for _ in 0..4 {
    subjects = picked(draw.below(15) + 1, four)
    least = Points.units(subjects.sum(subject => current[subject].units) + draw.below(2))
    active.push([marks_in(subjects), total_in(subjects), at_least(least, subjects)][draw.below(3)])
  }

  notice = fixed_and_not_shown(active, current)
  expect given_away(active, current) == notice
  for i, asked in active {
    later = fixed_and_not_shown(active[..i] + active[i + 1..], current)
    expect left_if_withdrawn(asked, active, current) == later.filter(it => not notice.has(it))
  }
}
