// Which codes are the same item, in what ratio, and which statements said so.
//
// This is a union-find forest whose leaves are codes. A new code goes under its item's root group,
// and when two items join, the smaller's root goes under the larger's. Nothing is ever moved again,
// so a join rewrites no code, and each link still stands for the statement that made it.

import parallel
import ./fraction { Fraction }
import ./ratio { Ratio, Store, Stored }

// Short and long codes are kept on separate shelves, so that a short one takes less room. A code's
// id is twice its position on its shelf, plus the shelf.
pub type CodeId = u32

pub inline fn shelf_of(code: CodeId) -> Int { code & 1 }
pub inline fn position_of(code: CodeId) -> Int { code >> 1 }

pub type GroupId = u32

// A statement's position among those that were kept, so a later one has a higher number.
type EdgeId = u32

type Link { parent: GroupId, edge: EdgeId }

// `earlier` is the next in its item's list of members.
type Leaf { link: Link, earlier: CodeId }

// Its members are a list from `last` to `first`. Their companies' bits are in halves, since a u64's
// alignment would make each group a third larger.
pub type Item { company_bits: [u32; 2], pub readonly code_count: u32, first: CodeId, last: CodeId }

inline fn halves(bits: u64) -> [u32; 2] { [u32.wrap(bits), u32(bits >> 32)] }

inline fn Item.of(code: CodeId, company: u32) -> Item {
  Item { company_bits: halves(company_bit(company)), code_count: 1, first: code, last: code }
}

// Returns each member's `company_bit`.
pub inline fn Item.companies(self) -> u64 { (u64(@company_bits[1]) << 32) | @company_bits[0] }

// A group that has joined another has the size of its unit, in its parent's.
type Group = root(Item) | joined(Link, Stored)

// A statement that joined two items, or brought a new code.
type Edge { left: CodeId, right: CodeId, quantities: u32 }

// Quantities below this are kept in the edge. Others are in `quantities`, and have the top bit set.
const small_quantity = 1 << 15
const listed: u32 = 1 << 31

// The first companies have a bit each, and all the rest share the last.
pub const shared_bit: u64 = 1 << 63

pub inline fn company_bit(company: u32) -> u64 { u64(1) << min(company, 63) }

// A statement as it was given.
pub data Quote { left: CodeId, right: CodeId, left_quantity: Fraction, right_quantity: Fraction }

pub type Forest {
  leaves: [List<Leaf>; 2] = [[], []],
  groups: List<Group> = [],
  edges: List<Edge> = [],
  quantities: Set<(Fraction, Fraction)> = Set(),
  ratios: Store = Store(),
}

pub fn Forest.new() -> Forest { Forest {} }

pub fn Forest.group_count(self) -> Size { @groups.size }

inline fn Forest.leaf(self, code: CodeId) -> edit Leaf {
  @leaves[shelf_of(code)][position_of(code)]
}

// Returns the group that a code was first put in, which never changes.
pub inline fn Forest.group_of(self, code: CodeId) -> GroupId { @leaf(code).link.parent }

pub inline fn Forest.prefetch(self, group: GroupId) { @groups.prefetch(group) }

// Returns a group's parent, or the group itself if it's a root.
pub inline fn Forest.parent_of(self, group: GroupId) -> GroupId {
  if @groups[group] is :joined(link, _) { link.parent } else { group }
}

// Where a code is in the forest. `size` is its pack size in the root's unit.
pub data Place { code: CodeId, root: GroupId, size: Ratio }

// Climbs from a code's group, given its pack size there.
pub inline fn Forest.place_of(self, code: CodeId, group: GroupId, pack_size: Stored) -> Place {
  var root = group, size = @ratios.get(pack_size)
  while @groups[root] is :joined(link, unit) {
    size = size.times(@ratios.get(unit))
    root = link.parent
  }

  Place { code, root, size }
}

pub inline fn Forest.store(edit self, size: Ratio) -> Stored { @ratios.put(size) }

pub inline fn Forest.item(self, root: GroupId) -> read Item {
  :root(item) = @groups[root] else panic("only a root has an item")
  item
}

pub fn Forest.members(self, root: GroupId) -> List<CodeId> {
  var code = @item(root).last
  List.filled_by(@item(root).code_count, _ => replace(edit code, @leaf(code).earlier))
}

// Returns the first member that passes a test, without reading the rest.
pub fn Forest.find_member(self, root: GroupId, is_wanted: fn(CodeId) -> Bool) -> CodeId? {
  var code = @item(root).last
  for _ in 0..@item(root).code_count {
    if is_wanted(code) { return code }
    code = @leaf(code).earlier
  }

  none
}

// Numbers the items from 0. Returns each group's item, and how many there are.
pub fn Forest.number_items(self) -> (List<u32>, Size) {
  var count = u32(0)
  items = @groups.map(group => if group is :root(_) { replace(edit count, count + 1) } else { 0 })
  roots = parallel.filled_by(@groups.size, group => {
    var root = u32(group)
    while @parent_of(root) != root { root = @parent_of(root) }
    root
  })

  (roots.map(root => items[root]), count)
}

// Adds a code as an item of its own. Each shelf's codes have to be added in order.
pub inline fn Forest.plant(edit self, code: CodeId, company: u32) -> GroupId {
  root = u32(@groups.size)
  @groups.push(:root(Item.of(code, company)))

  // This link stands for no statement, so it counts as older than any other in its group.
  @leaves[shelf_of(code)].push(Leaf { link: Link { parent: root, edge: 0 }, earlier: code })
  root
}

// Adds a code to an item. The next edge has to be the statement that says so.
pub inline fn Forest.attach(edit self, code: CodeId, company: u32, root: GroupId) {
  link = Link { parent: root, edge: @next_edge() }
  @leaves[shelf_of(code)].push(Leaf { link, earlier: code })
  @absorb(root, Item.of(code, company))
}

// Puts one root, whose unit is `size`, under another. The next edge has to be the statement that
// says so.
pub inline fn Forest.join(edit self, child: GroupId, root: GroupId, size: Ratio) {
  @absorb(root, copy @item(child))
  @groups[child] = :joined(Link { parent: root, edge: @next_edge() }, @ratios.put(size))
}

inline fn Forest.absorb(edit self, root: GroupId, other: Item) {
  :root(item) = edit @groups[root] else panic("only a root has an item")
  item.company_bits = halves(item.companies() | other.companies())
  item.code_count += other.code_count
  @leaf(other.first).earlier = replace(edit item.last, other.last)
}

// Edges are numbered from 1.
inline fn Forest.next_edge(self) -> EdgeId { u32(@edges.size + 1) }

pub inline fn Forest.add_edge(
  edit self,
  left: CodeId,
  left_quantity: Fraction,
  right: CodeId,
  right_quantity: Fraction,
) {
  var quantities: u32 = 0
  if left_quantity.small_terms() is some((a, 1))
      and right_quantity.small_terms() is some((b, 1))
      and a < small_quantity
      and b < small_quantity {
    quantities = u32(a * small_quantity + b)
  } else {
    quantities = listed | @list_quantities((left_quantity, right_quantity))
  }

  @edges.push(Edge { left, right, quantities })
}

fn Forest.list_quantities(edit self, pair: (Fraction, Fraction)) -> u32 {
  position = @quantities.position(pair) else @quantities.size
  if position == @quantities.size { @quantities.add(pair) }
  u32(position)
}

fn Forest.quote(self, id: EdgeId) -> Quote {
  Edge { left, right, quantities } = @edges[id - 1]
  (left_quantity, right_quantity) = if quantities < listed {
    (Fraction(quantities / small_quantity), Fraction(quantities % small_quantity))
  } else {
    copy @quantities.key_at(quantities - listed)
  }

  Quote { left, right, left_quantity, right_quantity }
}

// Returns the statements that lead from one code to another of the same item.
//
// The statement that first connected two codes is on the chain between them, and splits it into two
// shorter ones. `pending` has the parts that lie ahead, each with the statement that leads to it.
pub fn Forest.chain(self, start: CodeId, end: CodeId) -> List<Quote> {
  var quotes = List<Quote>(), pending = List<(EdgeId, CodeId, CodeId)>(), from = start, to = end
  loop {
    while from != to {
      id = @connection(from, to)
      Edge { left, right, .. } = @edges[id - 1]
      (near, far) = if @connection(from, left) < id { (left, right) } else { (right, left) }
      pending.push((id, far, to))
      to = near
    }

    (id, far, goal) = pending.pop() else return quotes
    quotes.push(@quote(id))
    (from, to) = (far, goal)
  }
}

// Returns the statement that first connected two codes of one item, or 0 for a code and itself.
// Links get newer toward the root, so it's the last one passed on the way to where the codes meet.
fn Forest.connection(self, a: CodeId, b: CodeId) -> EdgeId {
  if a == b { return 0 }
  var left = @leaf(a).link, right = @leaf(b).link
  while left.parent != right.parent {
    if @joining_edge(left.parent) > @joining_edge(right.parent) { swap(edit left, edit right) }
    :joined(link, _) = @groups[left.parent] else panic("codes of one item have one root")
    left = link
  }

  max(left.edge, right.edge)
}

// A root has yet to be joined, so it counts as the newest of all.
fn Forest.joining_edge(self, group: GroupId) -> EdgeId {
  if @groups[group] is :joined(link, _) { link.edge } else { u32.max_value() }
}
