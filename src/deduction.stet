// Plays a clever recipient, who works out what marks they can from the answers that they hold.
// All the numbers here are in hundredths.
import ../share/marks { Marks, SubjectMark, top_mark }
import ../share/question { Question }
import ./bounds { Bound }
import ./equations

data Range { low: Int, high: Int }

fn Range.exactly(value: Int) -> Range { Range { low: value, high: value } }
fn Range.is_exact(self) -> Bool { @low == @high }

fn Range.within(self, other: Range) -> Range {
  Range { low: max(@low, other.low), high: min(@high, other.high) }
}

// An answer that the recipient holds: the one that this question gave from these marks.
pub data Sighting { question: Question, marks: Marks }

// The range that each sum is known to be in. A sum is the positions of its unknowns, in order.
type Facts = Map<List<Int>, Range>

// Returns the marks that follow exactly from these answers. A subject has an unknown for each mark
// that it has had, so this allows for a recipient who knows which subjects were regraded.
pub fn marks_given_away(sightings: [Sighting]) -> List<SubjectMark> {
  var unknowns = List<SubjectMark>()
  facts = facts_from(edit unknowns, sightings)
  Clues { exact_sums, touched } = clues_in(on_the_scale(facts, unknowns.size), unknowns)
  pinned = bounds.pinned(touched, exact_sums, unknowns.size)
  equations.solvable(exact_sums + pinned, unknowns.size).map(at => unknowns[at])
}

// Answers that a recipient may have written down. They hold all the `certain` ones, and any choice
// of the `doubtful`.
pub data Notes { certain: List<Sighting>, doubtful: List<Sighting> }

// The marks that `new` would be news of. What the doubtful notes give away doesn't count as known.
pub fn newly_given_away(new: Sighting, notes: Notes) -> List<SubjectMark> {
  Notes { certain, doubtful } = notes
  known = marks_given_away(certain)
  found = marks_given_away(certain + doubtful + [copy new]).filter(it => not known.has(it))
  if doubtful.is_empty() or found.is_empty() { return found }
  owed = marks_owed_to(new, notes)
  found.filter(it => owed.has(it))
}

// The marks in which `new` may play a part. Say that one doubtful note shows Chemistry, and another
// has the total of Mathematics, Physics and Chemistry. Chemistry follows from those whatever `new`
// is. It's owed to a new total of Mathematics and Physics, since they may hold only the second
// note, but not to a new Literature mark.
fn marks_owed_to(new: Sighting, notes: Notes) -> List<SubjectMark> {
  // Two doubtful notes about the same sum aren't made one fact, since they may hold only one.
  var unknowns = List<SubjectMark>(), doubtful = Clues {}
  for sighting in notes.doubtful {
    Clues { exact_sums, touched } = clues_in(facts_from(edit unknowns, [sighting]), unknowns)
    doubtful.exact_sums.append(exact_sums)
    doubtful.touched.append(touched)
  }

  added = clues_in(facts_from(edit unknowns, [new]), unknowns)
  certain =
    clues_in(on_the_scale(facts_from(edit unknowns, notes.certain), unknowns.size), unknowns)

  // A bound can't pin anything by itself. If there are more, this errs toward warning, and takes
  // each to be as good as an exact sum.
  touched = certain.touched + doubtful.touched
  var new_sums = added.exact_sums, doubtful_sums = doubtful.exact_sums
  if Set.of(touched + added.touched).size > 1 {
    new_sums.append(added.touched.map(bound => copy bound.sum))
    doubtful_sums.append(touched.map(bound => copy bound.sum))
  }

  equations.newly_solvable(new_sums, certain.exact_sums, doubtful_sums, unknowns.size)
    .map(at => unknowns[at])
}

fn facts_from(edit unknowns: List<SubjectMark>, sightings: [Sighting]) -> Facts {
  var facts: Facts = Map()
  for sighting in sightings { learn(edit facts, edit unknowns, sighting) }
  facts
}

fn on_the_scale(take facts: Facts, unknown_count: Size) -> Facts {
  var all = facts
  for at in 0..unknown_count {
    add_fact(edit all, [at], Range { low: 0, high: top_mark.units })
  }

  all
}

data Clues { exact_sums: List<List<Int>> = [], touched: List<Bound> = [] }

// A sum that's inside its range could be a little more or less, so it pins nothing down.
fn clues_in(facts: Facts, unknowns: [SubjectMark]) -> Clues {
  var clues = Clues {}
  for sum, range in facts {
    value = sum.sum(at => unknowns[at].mark.units)
    if range.is_exact() {
      clues.exact_sums.push(sum)
    } else if value == range.low or value == range.high {
      clues.touched.push(Bound { sum, is_lowest: value == range.low })
    }
  }

  clues
}

fn learn(edit facts: Facts, edit unknowns: List<SubjectMark>, sighting: Sighting) {
  asked = sighting.question
  answer = question.answer(asked, sighting.marks)
  if answer is :incomplete { return }
  var sum = List<Int>()
  for subject in asked.subjects {
    sum.push(position_of(edit unknowns, SubjectMark { subject, mark: sighting.marks[subject] }))
  }

  match (answer, asked.extent) {
    (:marks(shown), _) => {
      for i, mark in shown { add_fact(edit facts, [sum[i]], Range.exactly(mark.units)) }
    }
    (:total(total), _) => add_fact(edit facts, sum, Range.exactly(total.units))
    (:reaches(true), :threshold(least)) =>
      add_fact(edit facts, sum, Range { low: least.units, high: top_mark.units * sum.size })
    (:reaches(false), :threshold(least)) =>
      add_fact(edit facts, sum, Range { low: 0, high: least.units - 1 })
    else => {}
  }
}

// Adds the unknown if it's new.
fn position_of(edit unknowns: List<SubjectMark>, unknown: SubjectMark) -> Int {
  if unknowns.find(unknown) is some(at) { return at }
  unknowns.push(unknown)
  unknowns.size - 1
}

// Facts about the same sum become one, since two thresholds can pin a total down.
fn add_fact(edit facts: Facts, sum: [Int], range: Range) {
  edit known = facts.get_or_insert(sum.sorted(), range)
  known = known.within(range)
}
