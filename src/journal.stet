// The statements that a builder keeps, as they were given and in the order that they came.
//
// The forest can find those that linked two items or brought a second code. The rest are repeats,
// which say only what's implied, and are found from here.

import ./code_id { CodeId }
import ./collections { position_or_add }
import ./fraction { Fraction }

// A statement's position, counted from 1, so a later one has a higher number.
pub type EdgeId = u32

pub const no_edge: EdgeId = 0

type Edge { left: CodeId, right: CodeId, quantities: u32 }

// Two codes, whichever way round they were given.
type Pair { low: CodeId, high: CodeId }

inline fn Pair.of(a: CodeId, b: CodeId) -> Pair { Pair { low: min(a, b), high: max(a, b) } }

// Quantities below this are kept in the edge. Others are in `quantities`, and have the top bit set.
const small_quantity = 1 << 15
const listed: u32 = 1 << 31
const erased: u32 = 0  // No statement has a quantity of zero.

// A statement as it was given.
pub data Quote { left: CodeId, right: CodeId, left_quantity: Fraction, right_quantity: Fraction }

pub type Journal {
  edges: List<Edge> = [],
  quantities: Set<(Fraction, Fraction)> = Set(),
  held: List<EdgeId> = [],  // The places of statements that are to be added again, oldest last.

  // A repeat is in a list that belongs to the lower of its two codes. These have the last in each
  // code's list, and the one before each repeat.
  last_repeats: Map<CodeId, EdgeId> = Map(),
  earlier_repeats: Map<Pair, EdgeId> = Map(),
}

pub fn Journal.new() -> Journal { Journal {} }

pub inline fn Journal.next_edge(self) -> EdgeId { @held.last() else u32(@edges.size + 1) }

pub inline fn Journal.add(
  edit self,
  left: CodeId,
  left_quantity: Fraction,
  right: CodeId,
  right_quantity: Fraction,
) {
  var quantities: u32 = 0
  if left_quantity.small_terms() is some((a, 1))
      and right_quantity.small_terms() is some((b, 1))
      and a < small_quantity
      and b < small_quantity {
    quantities = u32(a * small_quantity + b)
  } else {
    quantities = listed | u32(position_or_add(edit @quantities, (left_quantity, right_quantity)))
  }

  edge = Edge { left, right, quantities }
  if @held.pop() is some(id) { @edges[id - 1] = edge } else { @edges.push(edge) }
}

// Adds a statement that's already implied, unless there's one between its codes. `connection` is
// the one that first connected them, so no other that the forest has can be between them.
// A statement that's left out gives up any place that was held for it.
pub fn Journal.add_repeat(
  edit self,
  left: CodeId,
  left_quantity: Fraction,
  right: CodeId,
  right_quantity: Fraction,
  connection: EdgeId,
) {
  pair = Pair.of(left, right)
  if @earlier_repeats.has(pair) or (connection != no_edge and @pair(connection) == pair) {
    _ = @held.pop()
    return
  }

  @earlier_repeats[pair] = @last_repeats.put(pair.low, @next_edge()) else no_edge
  @add(left, left_quantity, right, right_quantity)
}

// Erases some of the statements among these codes.
pub fn Journal.erase(edit self, edges: [EdgeId], members: [CodeId]) {
  for id in edges { @edges[id - 1].quantities = erased }
  for code in members { @drop_erased_repeats(code) }
}

// This reverses what's left of a code's list, whose order doesn't matter.
fn Journal.drop_erased_repeats(edit self, code: CodeId) {
  var id = @last_repeats.swap_remove(code) else return
  var last = no_edge
  while id != no_edge {
    pair = @pair(id)
    if @edges[id - 1].quantities == erased {
      id = @earlier_repeats.swap_remove(pair) else panic("each repeat is in a list")
    } else {
      (id, last) = (replace(edit @earlier_repeats[pair], last), id)
    }
  }

  if last != no_edge { @last_repeats[code] = last }
}

// Holds the places of erased statements, which are given oldest first, for the next ones added.
pub fn Journal.hold(edit self, edges: [EdgeId]) {
  for id in reverse edges { @held.push(id) }
}

// Returns the repeats among the codes of an item.
pub fn Journal.repeats(self, members: [CodeId]) -> List<EdgeId> {
  // The lists are followed side by side, so that their waits for memory overlap.
  var repeats = members.filter_map(code => @last_repeats.get(code)), done = 0
  while done < repeats.size {
    earlier = @earlier_repeats[@pair(repeats[done])]
    if earlier != no_edge { repeats.push(earlier) }
    done += 1
  }

  repeats
}

inline fn Journal.pair(self, id: EdgeId) -> Pair {
  Pair.of(@edges[id - 1].left, @edges[id - 1].right)
}

pub inline fn Journal.ends(self, id: EdgeId) -> (CodeId, CodeId) {
  (@edges[id - 1].left, @edges[id - 1].right)
}

pub fn Journal.quote(self, id: EdgeId) -> Quote {
  Edge { left, right, quantities } = @edges[id - 1]
  (left_quantity, right_quantity) = if quantities < listed {
    (Fraction(quantities / small_quantity), Fraction(quantities % small_quantity))
  } else {
    copy @quantities.key_at(quantities - listed)
  }

  Quote { left, right, left_quantity, right_quantity }
}

pub fn Journal.count(self) -> Size { @edges.count(edge => edge.quantities != erased) }

// Visits the standing statements, oldest first.
pub inline fn Journal.each_quote(self, f: fn(Quote)) {
  for at, edge in @edges {
    if edge.quantities != erased { f(@quote(u32(at + 1))) }
  }
}
