// The package's first builder, kept as the plain version that tests compare the fast one with. It
// writes images of format 1.
//
// Each code knows its group and its pack size, so a statement is judged without following a chain.
// When two groups are linked, only the smaller is rewritten, so a code is rewritten at most log2(n)
// times. The statements that linked a group form a tree, which is only read to explain a rejection.

import ../src/fraction { Fraction }
import ../src/format1/writer { Catalog, Labeled }
import ../src/statement { Amount, Rejection, Statement, TwoCodes, WrongRatio }

// With no more codes than this, a code's link and pack size fit in one packed number.
const max_codes = 1 << 31

type NodeId = u32

// One code of one company.
type Node {
  company: u32,   // Its company's position in `companies`.
  position: u32,  // Its own position among that company's codes.
  group: u32,
  edge_to_root: u32? = none,
  pack_size: Fraction,  // This only has a meaning beside the others in its group.
}

// A statement that linked two groups.
type Edge { left: NodeId, right: NodeId, left_quantity: Fraction, right_quantity: Fraction }

fn Edge.other_end(self, end: NodeId) -> NodeId {
  if end == @left { @right } else { @left }
}

type Member { company: u32, node: NodeId }

// The codes for one item, in order of company. A group that was linked to another is left empty.
type Group { members: List<Member> }

fn Group.place_for(self, company: u32) -> Int {
  @members.partition_point(member => member.company < company)
}

fn Group.node_of(self, company: u32) -> NodeId? {
  member = try @members.get(@place_for(company))
  if member.company == company { member.node } else { none }
}

// What's already known of one side of a statement.
type Side { company: u32?, node: NodeId? }

pub type Builder {
  companies: Map<Text, Map<Text, NodeId>> = Map(),
  nodes: List<Node> = [],
  edges: List<Edge> = [],
  groups: List<Group> = [],
  capacity: Size = max_codes,
}

pub fn Builder.new() -> Builder { Builder {} }

pub fn Builder.code_count(self) -> Size { @nodes.size }

// States that two amounts are the same goods. Companies and codes that are new are added.
pub fn Builder.add(edit self, left: Amount, right: Amount) fails Rejection {
  check_alone(left, right)
  left_side = @look_up(left)
  right_side = @look_up(right)
  if left_side.node is some(a)
      and right_side.node is some(b)
      and @nodes[a].group == @nodes[b].group {
    @check_ratio(left, a, right, b)
    return
  }

  // This is a new code that's stated equal to itself, so it's an item with no other codes yet.
  if left.company == right.company {
    @check_room(1)
    _ = @insert(left)
    return
  }

  @check_companies(left, left_side, right, right_side)
  @check_room(Int(left_side.node is none) + Int(right_side.node is none))
  @link(Edge {
    left: left_side.node else @insert(left),
    right: right_side.node else @insert(right),
    left_quantity: left.quantity,
    right_quantity: right.quantity,
  })
}

fn Builder.look_up(self, amount: Amount) -> Side {
  company = @companies.position(amount.company) else return Side { company: none, node: none }
  Side { company: u32(company), node: @companies.value_at(company).get(amount.code) }
}

fn Builder.group_of(self, node: NodeId) -> read Group { @groups[@nodes[node].group] }

fn Builder.code_of(self, node: NodeId) -> Str {
  @companies.value_at(@nodes[node].company).key_at(@nodes[node].position)
}

// Rejects a statement that's wrong whatever came before it.
fn check_alone(left: Amount, right: Amount) fails Rejection {
  if not left.quantity.is_positive() or not right.quantity.is_positive() { fail :not_positive }
  if left.company != right.company { return }
  if left.code != right.code { fail two_codes(left.company, left.code, right.code) }
  if left.quantity != right.quantity {
    fail :wrong_ratio(WrongRatio { implied: Statement { left, right: left }, chain: [] })
  }
}

// Rejects a statement within one group, unless it has the ratio that's already known.
fn Builder.check_ratio(self, left: Amount, a: NodeId, right: Amount, b: NodeId) fails Rejection {
  quantity = left.quantity.scaled(@nodes[a].pack_size, @nodes[b].pack_size)
  if quantity != right.quantity {
    implied = Statement { left, right: Amount { ..right, quantity } }
    fail :wrong_ratio(WrongRatio { implied, chain: @chain(a, b) })
  }
}

// Rejects a statement between two groups if one company has a code in both. A new code counts as a
// group of its own.
fn Builder.check_companies(self, left: Amount, left_side: Side, right: Amount, right_side: Side)
    fails Rejection {
  match (left_side.node, right_side.node) {
    (none, none) => {}
    (some(a), none) => if @rival(right_side, a) is some(first) {
      fail two_codes(right.company, @code_of(first), right.code, before: @chain(first, a))
    }
    (none, some(b)) => if @rival(left_side, b) is some(second) {
      fail two_codes(left.company, left.code, @code_of(second), after: @chain(b, second))
    }
    (some(a), some(b)) => if rivals(@group_of(a), @group_of(b)) is some((first, second)) {
      company = @companies.key_at(@nodes[first].company)
      fail two_codes(
        company,
        @code_of(first),
        @code_of(second),
        @chain(first, a),
        @chain(b, second),
      )
    }
  }
}

// Returns the code that a side's company already has for a node's item.
fn Builder.rival(self, side: Side, node: NodeId) -> NodeId? {
  @group_of(node).node_of(try side.company)
}

// Returns a code from each group, if it can find two that belong to one company.
fn rivals(left: Group, right: Group) -> (NodeId, NodeId)? {
  smaller = if left.members.size <= right.members.size {
    left.members[..]
  } else {
    right.members[..]
  }

  for member in smaller {
    if left.node_of(member.company) is some(first)
        and right.node_of(member.company) is some(second) {
      return (first, second)
    }
  }

  none
}

fn two_codes(
  company: Str,
  first_code: Str,
  second_code: Str,
  take before: List<Statement> = [],
  take after: List<Statement> = [],
) -> Rejection {
  :two_codes(TwoCodes { company, first_code, second_code, before, after })
}

fn Builder.check_room(self, new_codes: Int) fails Rejection {
  if new_codes > @capacity - @nodes.size { fail :full }
}

// Adds a new code, in a group of its own.
fn Builder.insert(edit self, amount: Amount) -> NodeId {
  node = u32(@nodes.size)
  company = u32(@companies.position_or_insert(amount.company, Map()))
  position = u32(@companies.value_at(company).position_or_insert(amount.code, node))
  @nodes.push(Node { company, position, group: u32(@groups.size), pack_size: Fraction(1) })
  @groups.push(Group { members: [Member { company, node }] })
  node
}

// Links the groups at an edge's two ends, which have no company in common.
fn Builder.link(edit self, take edge: Edge) {
  left = (edge.left, edge.left_quantity)
  right = (edge.right, edge.right_quantity)
  is_left_smaller = @group_of(edge.left).members.size < @group_of(edge.right).members.size
  ((moving, moving_quantity), (staying, staying_quantity)) = if is_left_smaller {
    (left, right)
  } else {
    (right, left)
  }

  old_size = @nodes[moving].pack_size
  new_size = @nodes[staying].pack_size.scaled(staying_quantity, moving_quantity)
  old_group = @nodes[moving].group
  new_group = @nodes[staying].group
  for member in replace(edit @groups[old_group].members, []) {
    edit node = @nodes[member.node]
    node.group = new_group
    node.pack_size = node.pack_size.scaled(new_size, old_size)
    edit group = @groups[new_group]
    group.members.insert(group.place_for(member.company), member)
  }

  // Most often the emptied group was made just now, for a new code.
  if old_group == @groups.size - 1 { _ = @groups.pop() }

  @hang_tree(moving, u32(@edges.size))
  @edges.push(edge)
}

// Hangs a node's tree from a new edge, by turning round the path from the node to its old root.
fn Builder.hang_tree(edit self, start: NodeId, new_edge: u32) {
  var node = start, edge = new_edge
  while replace(edit @nodes[node].edge_to_root, edge) is some(old_edge) {
    node = @edges[old_edge].other_end(node)
    edge = old_edge
  }
}

// Returns the statements that lead from one code to another in the same group.
fn Builder.chain(self, start: NodeId, end: NodeId) -> List<Statement> {
  up = @edges_to_root(start)
  down = @edges_to_root(end)
  common = up.common_suffix(down).size
  path = up[..up.size - common] + down[..down.size - common].reversed()
  path.map(edge => @quote(@edges[edge]))
}

fn Builder.edges_to_root(self, start: NodeId) -> List<u32> {
  var path = List<u32>(), node = start
  while @nodes[node].edge_to_root is some(edge) {
    path.push(edge)
    node = @edges[edge].other_end(node)
  }

  path
}

fn Builder.quote(self, edge: Edge) -> Statement {
  Statement {
    left: @amount_of(edge.left, edge.left_quantity),
    right: @amount_of(edge.right, edge.right_quantity),
  }
}

fn Builder.amount_of(self, node: NodeId, quantity: Fraction) -> Amount {
  Amount { company: @companies.key_at(@nodes[node].company), code: @code_of(node), quantity }
}

// Returns the bytes of an image. They depend on what the statements imply, and not on their order.
pub fn Builder.build(self) -> List<u8> {
  (catalogs, numbers) = @number_codes()
  var groups = @groups.map(group => group.members)
  groups.retain(members => not members.is_empty())
  for edit members in groups { members.sort_by(member => numbers[member.node]) }
  groups.sort_by_int(members => numbers[members[0].node])

  var pack_sizes = Set<Fraction>(), items = List<List<Labeled>>()
  for members in groups { items.push(@ring_of(members, numbers, edit pack_sizes)) }
  writer.encode(catalogs, pack_sizes.keys(), items)
}

// Sorts the codes by company and then by code. Returns them, and each node's place in that order.
fn Builder.number_codes(self) -> (List<Catalog>, List<u32>) {
  var catalogs = List<Catalog>(), numbers = List.filled(@nodes.size, u32(0)), next = u32(0)
  for company in sorted_positions(@companies) {
    codes = @companies.value_at(company)
    var catalog = Catalog { company: @companies.key_at(company), codes: [] }
    for position in sorted_positions(codes) {
      catalog.codes.push(codes.key_at(position))
      numbers[codes.value_at(position)] = next
      next += 1
    }

    catalogs.push(catalog)
  }

  (catalogs, numbers)
}

fn sorted_positions<V>(map: Map<Text, V>) -> List<Int> {
  List.filled_by(map.size, position => position).sorted_by(position => map.key_at(position)[..])
}

// Pack sizes are measured by the ring's first code, so that most items share the same few.
fn Builder.ring_of(
  self,
  members: [Member],
  numbers: [u32],
  edit pack_sizes: Set<Fraction>,
) -> List<Labeled> {
  unit = @nodes[members[0].node].pack_size
  members.map(member => {
    pack_size = @nodes[member.node].pack_size.scaled(Fraction(1), unit)
    label = pack_sizes.position(pack_size) else pack_sizes.size
    if label == pack_sizes.size { pack_sizes.add(pack_size) }
    Labeled { number: numbers[member.node], label: u32(label) }
  })
}
