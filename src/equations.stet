// Which unknowns follow from knowing some sums of them, by Gaussian elimination.

// Each regrade adds unknowns, so whole numbers could overflow, and this works modulo a prime.
// That's exact for up to 22 unknowns, whose determinants are all smaller. With more, it could only
// be wrong about a determinant that's a multiple of the prime.
const prime = 2_147_483_647

// How many times a known sum counts each unknown.
type Row = List<Int>

// `pivot` is the position of the row's first count that isn't zero.
data BasisRow { counts: Row, pivot: Int }

// The unknowns are numbered from 0, and each sum lists the ones that it adds up.
pub fn solvable(known_sums: [List<Int>], unknown_count: Size) -> List<Int> {
  var basis = List<BasisRow>()
  for sum in known_sums {
    counts = reduced(row_for(sum, unknown_count), basis)
    if counts.find_where(count => count != 0) is some(pivot) {
      basis.push(BasisRow { counts, pivot })
    }
  }

  List.filled_by(unknown_count, unknown => unknown).filter(unknown => {
    reduced(row_for([unknown], unknown_count), basis).all(count => count == 0)
  })
}

fn row_for(sum: [Int], unknown_count: Size) -> Row {
  List.filled_by(unknown_count, unknown => if sum.has(unknown) { 1 } else { 0 })
}

// What's left of a row once the basis is taken out of it. That's zero if it follows from the basis.
fn reduced(take row: Row, basis: [BasisRow]) -> Row {
  var rest = row
  for known in basis {
    (scale, times) = (known.counts[known.pivot], rest[known.pivot])
    if times == 0 { continue }
    for i in 0..rest.size {
      rest[i] = (rest[i] * scale - known.counts[i] * times).floor_mod(prime)
    }
  }

  rest
}
