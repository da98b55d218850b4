// The statements that a builder keeps, as they were given and in the order that they came.

import ./forest { CodeId }
import ./fraction { Fraction }

// A statement's position, counted from 1, so a later one has a higher number.
pub type EdgeId = u32

type Edge { left: CodeId, right: CodeId, quantities: u32 }

// Quantities below this are kept in the edge. Others are in `quantities`, and have the top bit set.
const small_quantity = 1 << 15
const listed: u32 = 1 << 31

// A statement as it was given.
pub data Quote { left: CodeId, right: CodeId, left_quantity: Fraction, right_quantity: Fraction }

pub type Journal { edges: List<Edge> = [], quantities: Set<(Fraction, Fraction)> = Set() }

pub fn Journal.new() -> Journal { Journal {} }

pub inline fn Journal.next_edge(self) -> EdgeId { u32(@edges.size + 1) }

pub inline fn Journal.add(
  edit self,
  left: CodeId,
  left_quantity: Fraction,
  right: CodeId,
  right_quantity: Fraction,
) {
  var quantities: u32 = 0
  if left_quantity.small_terms() is some((a, 1))
      and right_quantity.small_terms() is some((b, 1))
      and a < small_quantity
      and b < small_quantity {
    quantities = u32(a * small_quantity + b)
  } else {
    quantities = listed | @list_quantities((left_quantity, right_quantity))
  }

  @edges.push(Edge { left, right, quantities })
}

fn Journal.list_quantities(edit self, pair: (Fraction, Fraction)) -> u32 {
  position = @quantities.position(pair) else @quantities.size
  if position == @quantities.size { @quantities.add(pair) }
  u32(position)
}

pub inline fn Journal.ends(self, id: EdgeId) -> (CodeId, CodeId) {
  (@edges[id - 1].left, @edges[id - 1].right)
}

pub fn Journal.quote(self, id: EdgeId) -> Quote {
  Edge { left, right, quantities } = @edges[id - 1]
  (left_quantity, right_quantity) = if quantities < listed {
    (Fraction(quantities / small_quantity), Fraction(quantities % small_quantity))
  } else {
    copy @quantities.key_at(quantities - listed)
  }

  Quote { left, right, left_quantity, right_quantity }
}
