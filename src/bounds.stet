// Which bounds are as good as equations. If a + b is 15, and a is at least 8 and b at least 7, then
// neither can leave its bound. This finds those by the simplex method, in whole numbers.

// A sum that's at an end of the range that it's known to be in.
pub data Bound { sum: List<Int>, is_lowest: Bool }

// Returns the sums that can't leave their bounds without breaking another, or changing an exact
// sum. The unknowns are numbered from 0, and each sum lists the ones that it adds up.
pub fn pinned(bounds: [Bound], exact_sums: [List<Int>], unknown_count: Size) -> List<List<Int>> {
  if bounds.is_empty() { return [] }

  // The numbers can only grow too large with over 22 unknowns. This then errs toward warning.
  search(bounds, exact_sums, unknown_count) catch TooLarge(_) { bounds.map(it => copy it.sum) }
}

fn search(bounds: [Bound], exact_sums: [List<Int>], unknown_count: Size) -> List<List<Int>> {
  var edges = first_edges(bounds, exact_sums, unknown_count), found = List<List<Int>>()
  var escapes = List<Move>()
  for at, bound in bounds {
    if escapes.any(escape => escape[at] > 0) { continue }
    if escape_from(at, edit edges) is some(escape) {
      escapes.push(escape)
    } else {
      found.push(bound.sum)
      edges.retain(edge => edge.move[at] == 0)  // The others would break it.
    }
  }

  found
}

// A way to change the unknowns, as what it does to each bound and then to each exact sum. A
// positive number leaves a bound, and a negative one breaks it.
type Move = List<Int>

// A move that leaves the bound at `leaves`, which no other edge affects. Any move that keeps the
// exact sums and breaks no bound is a mix of the edges.
data Edge { move: Move, leaves: Int }

fn first_edges(bounds: [Bound], exact_sums: [List<Int>], unknown_count: Size) -> List<Edge> {
  var free = List.filled_by(unknown_count, unknown => raising(unknown, bounds, exact_sums))
  for at in bounds.size..bounds.size + exact_sums.size { _ = take_move(edit free, at) }
  var edges = List<Edge>()
  for at in 0..bounds.size {
    if take_move(edit free, at) is some(move) { add_edge(edit edges, move[..bounds.size], at) }
  }

  edges
}

fn raising(unknown: Int, bounds: [Bound], exact_sums: [List<Int>]) -> Move {
  bounds.map(bound => if not bound.sum.has(unknown) { 0 } else if bound.is_lowest { 1 } else { -1 })
    + exact_sums.map(sum => if sum.has(unknown) { 1 } else { 0 })
}

// Finds a move that leaves this bound and breaks none. Both choices take the earliest bound, which
// is Bland's rule, so the loop ends.
fn escape_from(at: Int, edit edges: List<Edge>) -> Move? {
  loop {
    edge = copy (try edges.filter(it => it.move[at] > 0).min_by(it => it.leaves))
    broken = edge.move.find_where(change => change < 0) else return edge.move
    edges.retain(it => it.leaves != edge.leaves)
    add_edge(edit edges, edge.move, broken)
  }
}

fn add_edge(edit edges: List<Edge>, move: [Int], leaves: Int) {
  for edit edge in edges { cancel(edit edge.move, move, leaves) }
  edges.push(Edge { move: move.map(change => change * move[leaves].sign()), leaves })
}

// Takes out a move that affects this sum, and leaves none that does.
fn take_move(edit moves: List<Move>, at: Int) -> Move? {
  taken = moves.remove(try moves.find_where(move => move[at] != 0))
  for edit move in moves { cancel(edit move, taken, at) }
  taken
}

// Mixes in just enough of `other` that the move no longer affects this sum.
fn cancel(edit move: Move, other: [Int], at: Int) {
  (scale, times) = (other[at].abs(), move[at] * other[at].sign())
  if times == 0 { return }
  var divisor = 0
  for i in 0..move.size {
    move[i] = move[i] * scale - other[i] * times
    if divisor != 1 { divisor = divisor.gcd(move[i]) }
  }

  for edit change in move {
    if divisor > 1 { change /= divisor }
    if change.abs() > max_change { fail TooLarge {} }
  }
}

// Two products of such numbers add up to an Int.
const max_change = 2_147_483_647

type TooLarge {}
