// Plays a clever recipient, who works out what marks they can from the answers that they hold.
// All the numbers here are in hundredths.
import ../share/marks { Marks, Subject, top_mark }
import ../share/question { Question }
import ./equations

data Range { low: Int, high: Int }

fn Range.exactly(value: Int) -> Range { Range { low: value, high: value } }
fn Range.is_exact(self) -> Bool { @low == @high }

fn Range.within(self, other: Range) -> Range {
  Range { low: max(@low, other.low), high: min(@high, other.high) }
}

// The marks in these subjects add up to something in this range.
data Fact { subjects: Set<Subject>, sum: Range }

// Returns the subjects whose exact mark follows from the answers to these questions.
pub fn known_marks(questions: [Question], marks: Marks) -> List<Subject> {
  facts = merged(questions.flat_map(asked => facts_from(asked, marks)))
  exact_sums = facts.filter(fact => fact.sum.is_exact()).map(fact => fact.subjects)
  var ranges = Map.of(Subject.all, subject => (subject, Range { low: 0, high: top_mark.units }))

  // Each way of reasoning can feed the other. Ranges only shrink, so this ends.
  loop {
    before = copy ranges
    for fact in facts { narrow(edit ranges, fact) }
    known = Subject.all.filter(subject => ranges[subject].is_exact())
    for subject in equations.solvable(known.map(it => Set.of([it])) + copy exact_sums) {
      ranges[subject] = Range.exactly(marks[subject].units)
    }

    if ranges == before { return known }
  }
}

fn facts_from(asked: Question, marks: Marks) -> List<Fact> {
  subjects = Set.of(asked.subjects)
  highest = top_mark.units * subjects.size
  match (question.answer(asked, marks), asked.extent) {
    (:marks(_), _) =>
      asked.subjects.map(it => Fact { subjects: Set.of([it]), sum: Range.exactly(marks[it].units) })
    (:total(total), _) => [Fact { subjects, sum: Range.exactly(total.units) }]
    (:reaches(true), :threshold(least)) => [
      Fact { subjects, sum: Range { low: least.units, high: highest } },
    ]
    (:reaches(false), :threshold(least)) => [
      Fact { subjects, sum: Range { low: 0, high: least.units - 1 } },
    ]
    else => []
  }
}

// Makes one fact of those about the same subjects, since two thresholds can pin a total down.
fn merged(facts: [Fact]) -> List<Fact> {
  var kept = List<Fact>()
  for fact in facts {
    if kept.find_where(other => other.subjects == fact.subjects) is some(at) {
      kept[at].sum = kept[at].sum.within(fact.sum)
    } else {
      kept.push(fact)
    }
  }

  kept
}

// Each mark in a sum has to make up what the others can't, and leave room for what they must.
fn narrow(edit ranges: Map<Subject, Range>, fact: Fact) {
  for subject in fact.subjects {
    var allowed = fact.sum
    for other in fact.subjects {
      if other == subject { continue }
      allowed.low -= ranges[other].high
      allowed.high -= ranges[other].low
    }

    ranges[subject] = ranges[subject].within(allowed)
  }
}
