// Plays a clever recipient, who works out what marks they can from the answers that they hold.
// All the numbers here are in hundredths.
import ../share/marks { Marks, SubjectMark, top_mark }
import ../share/question { Question }
import ./bounds { Bound }
import ./equations

data Range { low: Int, high: Int }

fn Range.exactly(value: Int) -> Range { Range { low: value, high: value } }
fn Range.is_exact(self) -> Bool { @low == @high }

fn Range.within(self, other: Range) -> Range {
  Range { low: max(@low, other.low), high: min(@high, other.high) }
}

// An answer that the recipient holds: the one that this question gave from these marks.
pub data Sighting { question: Question, marks: Marks }

// The range that each sum is known to be in. A sum is the positions of its unknowns, in order.
type Facts = Map<List<Int>, Range>

// Returns the marks that follow exactly from these answers. A subject has an unknown for each mark
// that it has had, so this allows for a recipient who knows which subjects were regraded.
pub fn marks_given_away(sightings: [Sighting]) -> List<SubjectMark> {
  var unknowns = List<SubjectMark>(), facts: Facts = Map()
  for sighting in sightings { learn(edit facts, edit unknowns, sighting) }
  for at in 0..unknowns.size {
    add_fact(edit facts, [at], Range { low: 0, high: top_mark.units })
  }

  // A sum that's inside its range could be a little more or less, so it pins nothing down.
  var exact_sums = List<List<Int>>(), touched = List<Bound>()
  for sum, range in facts {
    value = sum.sum(at => unknowns[at].mark.units)
    if range.is_exact() {
      exact_sums.push(sum)
    } else if value == range.low or value == range.high {
      touched.push(Bound { sum, is_lowest: value == range.low })
    }
  }

  exact_sums.append(bounds.pinned(touched, exact_sums, unknowns.size))
  equations.solvable(exact_sums, unknowns.size).map(at => unknowns[at])
}

fn learn(edit facts: Facts, edit unknowns: List<SubjectMark>, sighting: Sighting) {
  asked = sighting.question
  answer = question.answer(asked, sighting.marks)
  if answer is :incomplete { return }
  var sum = List<Int>()
  for subject in asked.subjects {
    sum.push(position_of(edit unknowns, SubjectMark { subject, mark: sighting.marks[subject] }))
  }

  match (answer, asked.extent) {
    (:marks(shown), _) => {
      for i, mark in shown { add_fact(edit facts, [sum[i]], Range.exactly(mark.units)) }
    }
    (:total(total), _) => add_fact(edit facts, sum, Range.exactly(total.units))
    (:reaches(true), :threshold(least)) =>
      add_fact(edit facts, sum, Range { low: least.units, high: top_mark.units * sum.size })
    (:reaches(false), :threshold(least)) =>
      add_fact(edit facts, sum, Range { low: 0, high: least.units - 1 })
    else => {}
  }
}

// Adds the unknown if it's new.
fn position_of(edit unknowns: List<SubjectMark>, unknown: SubjectMark) -> Int {
  if unknowns.find(unknown) is some(at) { return at }
  unknowns.push(unknown)
  unknowns.size - 1
}

// Facts about the same sum become one, since two thresholds can pin a total down.
fn add_fact(edit facts: Facts, sum: [Int], range: Range) {
  edit known = facts.get_or_insert(sum.sorted(), range)
  known = known.within(range)
}
