// Which marks follow from knowing some sums of them, by Gaussian elimination in whole numbers.
import ../share/marks { Subject }

// How many times a known sum counts each subject, in the order of `Subject.all`.
type Row = List<Int>

pub fn solvable(known_sums: [Set<Subject>]) -> List<Subject> {
  var basis = List<Row>()
  for subjects in known_sums {
    rest = reduced(row_for(subjects), basis)
    if not is_zero(rest) { basis.push(rest) }
  }

  Subject.all.filter(subject => is_zero(reduced(row_for(Set.of([subject])), basis)))
}

fn row_for(subjects: Set<Subject>) -> Row {
  Subject.all.map(subject => if subjects.has(subject) { 1 } else { 0 })
}

fn is_zero(row: Row) -> Bool { row.all(count => count == 0) }

// What's left of a row once the basis is taken out of it. That's zero if it follows from the basis.
fn reduced(take row: Row, basis: [Row]) -> Row {
  var rest = row
  for known in basis {
    pivot = known.find_where(count => count != 0) else panic("a basis has no row of zeros")
    rest = in_lowest_terms(
      List.filled_by(rest.size, i => rest[i] * known[pivot] - known[i] * rest[pivot])
    )
  }

  rest
}

// Without this the numbers would double in length at each step, and overflow.
fn in_lowest_terms(row: Row) -> Row {
  var divisor = 0
  for count in row { divisor = gcd(divisor, count.abs()) }
  row.map(count => count / max(divisor, 1))
}

fn gcd(first: Int, second: Int) -> Int {
  var a = first, b = second
  while b != 0 { (a, b) = (b, a % b) }
  a
}
