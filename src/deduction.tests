import random
import ../share/marks { Mark, Points, Subject, listed, marks_of }
import ../share/question { at_least, marks_in, sciences, total_in }
import ./nudging { fixed_marks, four, picked }

fn middling() -> Marks { marks_of("math 8 literature 5 physics 7 chemistry 6") }

// The subjects that these questions give away, if nothing has been regraded.
fn known_marks(questions: [Question], marks: Marks) -> List<Subject> {
  found = marks_given_away(questions.map(question => Sighting { question, marks }))
  Subject.all.filter(subject => found.any(it => it.subject == subject))
}

test "a total tells nothing by itself, and one mark once the others are known" {
  expect known_marks([total_in(sciences)], middling()) == []
  expect known_marks([total_in(sciences), marks_in([:math])], middling()) == [:math]
  expect known_marks([total_in(sciences), marks_in([:math, :physics])], middling()) == sciences
}

test "totals that overlap give marks away" {
  expect known_marks([total_in(sciences), total_in([:physics, :math])], middling()) == [:chemistry]
  pairs = [
    total_in([:math, :physics]),
    total_in([:physics, :chemistry]),
    total_in([:math, :chemistry]),
  ]
  expect known_marks(pairs[..2], middling()) == []
  expect known_marks(pairs, middling()) == sciences
}

test "a total at either end of the scale gives every mark away" {
  perfect = marks_of("math 10 physics 10 chemistry 10")
  expect known_marks([each(total_in(sciences), at_least(30, sciences))], perfect) == sciences
  expect known_marks([at_least(29.99, sciences)], perfect) == []
  two_zeros = marks_of("math 4 physics 0 chemistry 0")
  expect known_marks([total_in(sciences), marks_in([:math])], two_zeros) == sciences
}

test "two thresholds a hundredth apart are as good as a total" {
  given = [total_in([:math, :physics]), at_least(21, sciences)]
  expect known_marks(given + [at_least(21.01, [:chemistry, :math, :physics])], middling())
    == [:chemistry]
  expect known_marks(given + [at_least(21.02, sciences)], middling()) == []
}

test "a regraded mark is a new unknown, and the others carry over" {
  regraded = marks_of("math 8 physics 9 chemistry 6")
  old_physics = Sighting { question: marks_in([:physics]), marks: middling() }
  old_total = Sighting { question: total_in(sciences), marks: middling() }
  new_total = Sighting { question: total_in(sciences), marks: regraded }
  new_pair = Sighting { question: total_in([:math, :physics]), marks: regraded }
  expect marks_given_away([old_physics, new_pair]) == listed(marks_of("physics 7"))
  expect marks_given_away([old_total, new_total]) == []
  expect marks_given_away([old_physics, old_total, new_total])
    == listed(marks_of("physics 7")) + listed(marks_of("physics 9"))
}

test "totals over dozens of regraded marks don't overflow" {
  var draw = random.new(1), sightings = List<Sighting>()
  for _ in 0..200 {
    var marks: Marks = Map()
    for subject in Subject.all {
      marks[subject] = Mark.of(Points.units(500 + draw.below(8))) else never
    }

    sightings.push(Sighting {
      question: total_in(picked(draw.below(2047) + 1, Subject.all)),
      marks,
    })
  }

  expect marks_given_away(sightings).size == 8 * Subject.all.size
}

test "where the numbers would overflow, a total at the top of the scale still counts" {
  var draw = random.new(1), sightings = List<Sighting>()
  for _ in 0..150 {
    var marks: Marks = Map()
    for subject in Subject.all {
      marks[subject] = Mark.of(Points.units(500 + draw.below(12))) else never
    }

    total = Points.units(Subject.all.sum(subject => marks[subject].units))
    sightings.push(Sighting { question: at_least(total, Subject.all), marks })
  }

  perfect = marks_of("math 10 physics 10 chemistry 10")
  sightings.push(Sighting { question: total_in(sciences), marks: perfect })
  found = marks_given_away(sightings)
  expect listed(perfect).all(mark => found.has(mark))
}

// ## Against a model that tries other marks

type Choice = Int where 1 <= it <= 15
type Nudge = Int where -2 <= it <= 2

test "from sums, it finds just the marks that are fixed" (
  a: Choice,
  b: Choice,
  c: Choice,
  d: Choice?,
) {
  questions = [a, b, c, d else a].map(choice => total_in(picked(choice, four)))
  expect known_marks(questions, middling()) == fixed_marks(questions, middling())
}

// Each threshold is just reached, just missed or far off. The next test has those that are near.
test "from any mix of answers, it finds just the marks that are fixed" (seed: u16) {
  var draw = random.new(seed), marks: Marks = Map(), questions = List<Question>()
  for subject in four {
    marks[subject] = Mark.of(Points.units(500 * draw.below(3))) else never
  }

  for _ in 0..6 {
    subjects = picked(draw.below(15) + 1, four)
    least = subjects.sum(subject => marks[subject].units) + [0, 0, 1, 1, -50, 50][draw.below(6)]
    questions.push(
      if draw.below(4) == 0 { total_in(subjects) } else { at_least(Points.units(least), subjects) }
    )

    expect known_marks(questions, marks) == fixed_marks(questions, marks)
  }
}

test "from sums that they may or may not hold, it finds just the marks that could be news" (
  seed: u16,
) {
  var draw = random.new(seed)
  sums = List.filled_by(7, _ => total_in(picked(draw.below(15) + 1, four)))
  (new, certain, doubtful) = (sums[0], sums[1..1 + draw.below(3)], sums[3..3 + draw.below(5)])
  var expected = Set<Subject>()
  for choice in 0..1 << doubtful.size {
    var chosen = List<Question>()
    for i, asked in doubtful {
      if (choice >> i) & 1 == 1 { chosen.push(asked) }
    }

    known = known_marks(certain + chosen, middling())
    for subject in known_marks(certain + chosen + [copy new], middling()) {
      if not known.has(subject) { expected.add(subject) }
    }
  }

  notes = Notes { certain: sighted(certain), doubtful: sighted(doubtful) }
  found = newly_given_away(sighted([new])[0], notes)
  expect Set.of(found.map(it => it.subject)) == expected
}

test "a mark that doubtful notes give away is owed only to a code that could help" {
  notes = Notes { certain: [], doubtful: sighted([marks_in([:chemistry]), total_in(sciences)]) }
  [pair, literature] = sighted([total_in([:math, :physics]), marks_in([:literature])]) else never
  expect marks_owed_to(pair, notes) == listed(marks_of("chemistry 6"))
  expect marks_owed_to(literature, notes) == listed(marks_of("literature 5"))
}

fn sighted(questions: [Question]) -> List<Sighting> {
  questions.map(question => Sighting { question, marks: middling() })
}

test "with thresholds and extreme marks, each mark that it finds is fixed" (
  drawn: List<(Choice, Nudge?)>,
) {
  marks = marks_of("math 10 literature 0 physics 9.99 chemistry 6")
  questions = drawn[..min(drawn.size, 5)].map(((choice, nudge)) => {
    subjects = picked(choice, four)
    total = subjects.sum(subject => marks[subject].units)
    if nudge is some(step) {
      at_least(Points.units(total + step), subjects)
    } else {
      total_in(subjects)
    }
  })

  fixed = fixed_marks(questions, marks)
  expect known_marks(questions, marks).all(subject => fixed.has(subject))
}

test "many totals over all the subjects don't overflow, and their order doesn't matter" (
  drawn: List<u16>,
) {
  marks: Marks = Map.of(Subject.all, subject => (subject, Mark.of(5) else never))
  questions = drawn.map(choice => total_in(picked(Int(choice) % 2047 + 1, Subject.all)))
  expect known_marks(questions, marks) == known_marks(questions.reversed(), marks)
}
