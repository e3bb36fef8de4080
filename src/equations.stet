// Which unknowns follow from knowing some sums of them, by Gaussian elimination.

// Each regrade adds unknowns, so whole numbers could overflow, and this works modulo a prime.
// That's exact for up to 22 unknowns, whose determinants are all smaller. With more, it could only
// be wrong about a determinant that's a multiple of the prime.
const prime = 2_147_483_647

// How many times a known sum counts each unknown.
type Row = List<Int>

// `pivot` is the position of the row's first count that isn't zero.
data BasisRow { counts: Row, pivot: Int }

// The unknowns are numbered from 0, and each sum lists the ones that it adds up.
pub fn solvable(known_sums: [List<Int>], unknown_count: Size) -> List<Int> {
  var basis = List<BasisRow>()
  for sum in known_sums {
    counts = reduced(row_for(sum, unknown_count), basis)
    if counts.find_where(count => count != 0) is some(pivot) {
      basis.push(BasisRow { counts, pivot })
    }
  }

  List.filled_by(unknown_count, unknown => unknown).filter(unknown => {
    reduced(row_for([unknown], unknown_count), basis).all(count => count == 0)
  })
}

// The unknowns that can be solved with the `new` sums and not without, by someone who knows the
// `certain` ones and some choice of the `doubtful`. If a + b is new, and a + b + c and c are both
// doubtful, that's c, since they may know only a + b + c. If c is certain, there are none.
//
// There are too many choices to try. But each sum that follows from a basis could stand in for any
// of the rows that it takes. So there's such a choice just if a chain of those swaps leads from a
// new sum to a row that the unknown takes.
pub fn newly_solvable(
  new: [List<Int>],
  certain: [List<Int>],
  doubtful: [List<Int>],
  unknown_count: Size,
) -> List<Int> {
  var basis = TracedBasis { unknown_count }
  for sum in certain { _ = basis.add(sum) }
  first_new = basis.rows.size
  for sum in new { _ = basis.add(sum) }
  var reached = Set.of(List.filled_by(basis.rows.size - first_new, i => first_new + i))

  var swaps = List<List<Int>>()
  for sum in doubtful {
    if basis.add(sum) is some(taken) { swaps.push(taken.filter(at => at >= first_new)) }
  }

  while swaps.find_where(taken => taken.any(at => reached.has(at))) is some(next) {
    for at in swaps.swap_remove(next) { reached.add(at) }
  }

  List.filled_by(unknown_count, unknown => unknown).filter(unknown => {
    basis.rows_taken(basis.rest_of([unknown])) is some(taken) and taken.any(at => reached.has(at))
  })
}

test "a doubtful sum doesn't make an unknown old news, and a certain one does" {
  (a, b, c) = (0, 1, 2)
  expect newly_solvable([[a, b]], [], [[a, b, c], [c]], 3) == [c]
  expect newly_solvable([[a, b]], [[c]], [[a, b, c]], 3) == []
}

// After its counts, each row has a place for each sum of the basis, with how many times it was made
// from that.
data TracedBasis { unknown_count: Size, rows: List<BasisRow> = [] }

// If the sum follows from the basis, this gives the positions of the sums that it takes.
fn TracedBasis.add(edit self, sum: [Int]) -> List<Int>? {
  counts = @rest_of(sum)
  pivot = counts[..@unknown_count].find_where(count => count != 0) else return @rows_taken(counts)
  @rows.push(BasisRow { counts, pivot })
  none
}

fn TracedBasis.rest_of(self, sum: [Int]) -> Row {
  own_place = row_for([@rows.size], @unknown_count)
  reduced(row_for(sum, @unknown_count) + own_place, @rows)
}

fn TracedBasis.rows_taken(self, rest: Row) -> List<Int>? {
  if rest[..@unknown_count].any(count => count != 0) { return none }
  List.filled_by(@rows.size, at => at).filter(at => rest[@unknown_count + at] != 0)
}

fn row_for(sum: [Int], unknown_count: Size) -> Row {
  List.filled_by(unknown_count, unknown => if sum.has(unknown) { 1 } else { 0 })
}

// What's left of a row once the basis is taken out of it. That's zero if it follows from the basis.
fn reduced(take row: Row, basis: [BasisRow]) -> Row {
  var rest = row
  for known in basis {
    (scale, times) = (known.counts[known.pivot], rest[known.pivot])
    if times == 0 { continue }
    for i in 0..rest.size {
      rest[i] = (rest[i] * scale - known.counts[i] * times).floor_mod(prime)
    }
  }

  rest
}
