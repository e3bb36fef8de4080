import ../../share/marks { Mark, Marks }
import ../../share/question { at_least, marks_in, sciences, total_in }

pub fn criteria_at(cut_off: Str, doubled: [Subject] = []) -> Criteria {
  Criteria.read(Set.of(sciences), Set.of(doubled), cut_off)
}

test "a cut-off is in hundredths, from 0.01 to the most that the subjects add up to" {
  expect ["0.01", " 24,25 ", "40.00"].map(it => criteria_at(it, [:math]).cut_off)
    == [0.01, 24.25, 40]
  expect criteria_at(each("40.01", "0", "24.005", "", "-1", "9".repeat(30)), [:math]) fails e
    and e.message == "Enter a cut-off from 0.01 to 40.00, with at most two decimals."

  // History isn't chosen, so doubling it adds nothing.
  expect criteria_at("30.01", [:history]) fails e and e.message.contains("to 30.00")
}

test "a list needs a subject" {
  expect Criteria.read(Set(), Set(), "1") fails e and e.message == "Choose at least one subject."
}

test "a total that's missed is missed by at least a hundredth" {
  expect criteria_at("1").scores(at_least(25, sciences), :reaches(false))
    == Scores { lowest: 0, highest: 24.99 }
}

test "there are no scores if a subject is left out, or there's no answer" {
  expect criteria_at("1").scores(marks_in([:math, :physics]), :marks([10, 10])) is none
  expect criteria_at("1").scores(total_in(sciences), :incomplete) is none
}

fn all_whole_marks(subjects: [Subject]) -> List<Marks> {
  first = subjects.first() else return [Map()]
  all_whole_marks(subjects[1..]).flat_map(rest => List.filled_by(11, points => {
    var marks = copy rest
    marks[first] = Mark.of(Points.units(points * 100)) else never
    marks
  }))
}

test "the scores agree with trying every mark" {
  weights = [each(1, 2), each(0, 1, 2), each(0, 1, 2)]
  var chosen = Set<Subject>(), doubled = Set<Subject>()
  for i, subject in sciences {
    if weights[i] >= 1 { chosen.add(subject) }
    if weights[i] == 2 { doubled.add(subject) }
  }

  // The model tries whole points, so a threshold is only compared on the side whose limit is whole.
  (asked, side) = each<(Question, Bool?)>(
    (marks_in(sciences), none),
    (total_in(sciences), none),
    (at_least(each(4, 17, 30), sciences), some(true)),
    (at_least(each(0.01, 4.01, 17.01, 26.01), sciences), some(false)),
  )
  var seen = Map<Answer, List<Points>>()
  for marks in all_whole_marks(sciences) {
    score = List.filled_by(3, i => marks[sciences[i]] * weights[i]).sum()
    seen.get_or_insert(question.answer(asked, marks), []).push(score)
  }

  for answer, scores in seen {
    if answer is :reaches(is_reached) and is_reached != side { continue }
    expect Criteria.read(chosen, doubled, "1").scores(asked, answer)
      == Scores { lowest: scores.min() else never, highest: scores.max() else never }
  }
}
