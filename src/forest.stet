// Which codes are the same item, in what ratio, and which statements said so.
//
// This is a union-find forest whose leaves are codes. A new code goes under its item's root group,
// and when a statement links two items, the smaller's root goes under the larger's. Nothing is ever
// moved again, so linking rewrites no code, and each link still stands for the statement that made
// it. An item can't be split, but only erased as a whole.

import parallel
import ./code_id { CodeId, position_of, shelf_of }
import ./collections { are_distinct }
import ./journal { EdgeId, Journal, no_edge }
import ./ratio { Ratio, Store, Stored }
import ./scale { Scale }

pub type GroupId = u32

type Link { parent: GroupId, edge: EdgeId }

// `earlier` is the next in its item's list of members. `rank` is how many were there when it came.
type Leaf { link: Link, earlier: CodeId, company: ProofOnly<u32>, rank: ProofOnly<u32> }

// Its members are a list from `last` to `first`. Their companies' bits are in halves, since a u64's
// alignment would make each group a third larger.
pub type Item { company_bits: [u32; 2], pub readonly code_count: u32, first: CodeId, last: CodeId }

inline fn halves(bits: u64) -> [u32; 2] { [u32.wrap(bits), u32(bits >> 32)] }

inline fn Item.of(code: CodeId, company: u32) -> Item {
  claim result.companies() == company_bit(company)

  Item { company_bits: halves(company_bit(company)), code_count: 1, first: code, last: code }
}

// Returns each member's `company_bit`.
inline fn Item.companies(self) -> u64 { (u64(@company_bits[1]) << 32) | @company_bits[0] }

// A group that's linked under another has the size of its unit, in its parent's. A spare one's item
// was erased.
type Group = root(Item) | linked(Link, Stored) | spare

// The first companies have a bit each, and all the rest share the last.
pub const own_bits = 63
pub const shared_bit: u64 = 1 << own_bits

pub inline fn company_bit(company: u32) -> u64 { u64(1) << min(company, own_bits) }

pub type Forest {
  leaves: [List<Leaf>; 2] = [[], []],
  groups: List<Group> = [],
  spares: List<GroupId> = [],
  pub readonly ratios: Store = Store(),
  standings: ProofOnly<List<Standing>> = proof_only([]),
  present: ProofOnly<SpecSet<CodeId>> = proof_only(SpecSet()),  // An erased code keeps its leaf.
}
  claim @standings.size == @groups.size
  claim every group in 0..@groups.size { @stands_right(group) }
  claim every root in 0..@groups.size { @has_right_ends(root) }
  claim every group in 0..@groups.size { @is_spare(group) or @has_founder(group) }
  claim every group in @spares { @is_spare(group) }
  claim are_distinct(@spares)
  claim every code: CodeId {
    if @has(code) { @is_listed(code) and @is_marked(code) }
  }
  claim every a: CodeId {
    every b: CodeId {
      if @has(a) and @has(b) and @root_of(a) == @root_of(b) and @rank(a) == @rank(b) { a == b }
    }
  }

pub fn Forest.new() -> Forest {
  claim every code: CodeId { not result.has(code) }

  Forest {}
}

// Returns the group that `plant` will use.
pub inline fn Forest.next_group(self) -> GroupId { @spares.last() else u32(@groups.size) }

inline fn Forest.leaf(self, code: CodeId) -> read Leaf {
  @leaves[shelf_of(code)][position_of(code)]
}

// Returns the group that a code was first put in, which never changes.
pub inline fn Forest.group_of(self, code: CodeId) -> GroupId { @leaf(code).link.parent }

pub inline fn Forest.prefetch(self, group: GroupId) { @groups.prefetch(group) }

// Returns a group's parent, or the group itself if it's a root.
pub inline fn Forest.parent_of(self, group: GroupId) -> GroupId {
  if @groups[group] is :linked(link, _) { link.parent } else { group }
}

// Where a code is in the forest. `size` is its pack size in the root's unit.
pub data Place { code: CodeId, root: GroupId, size: Ratio }

// Climbs from a code's group, given its pack size there.
pub inline fn Forest.place_of(self, code: CodeId, group: GroupId, pack_size: Stored) -> Place {
  claim result.code == code
  claim if @has(code) and group == @first_group(code) {
    result.root == @root_of(code)
      and result.size.value() == @ratios.value_of(pack_size).times(@unit_of(code))
  }

  var root = group, size = @ratios.get(pack_size)
  while @groups[root] is :linked(link, unit) {
    invariant @standing(root).root == @standing(group).root
    invariant @is_spare(group) or not @is_spare(root)
    invariant size.value().times(@standing(root).unit)
      == @ratios.value_of(pack_size).times(@standing(group).unit)

    proof scale.regroup(size.value(), @ratios.value_of(unit), @standing(link.parent).unit)
    size = size.times(@ratios.get(unit))
    root = link.parent
  }

  proof scale.times_one(size.value())
  Place { code, root, size }
}

pub inline fn Forest.store(edit self, size: Ratio) -> Stored {
  claim @ratios.has(result), @ratios.value_of(result) == size.value()
  claim @ratios.keeps_all_of(old @ratios)
  claim every code: CodeId { @member(code) == (old self).member(code) }
  claim identical(@groups, old @groups)

  @ratios.put(size)
}

pub inline fn Forest.item(self, root: GroupId) -> read Item {
  :root(item) = @groups[root] else panic("only a root has an item")
  item
}

// Returns the `company_bit` of each of an item's members.
pub inline fn Forest.companies(self, root: GroupId) -> u64 {
  claim every code: CodeId {
    if @member(code) is some(member) and member.root == root {
      has_bit(result, min(member.company, own_bits))
    }
  }

  @item(root).companies()
}

pub fn Forest.members(self, root: GroupId) -> List<CodeId> {
  claim every code: CodeId { result.has(code) == (@member(code)?.root == root) }
  claim are_distinct(result)

  var code = @item(root).last, members = List<CodeId>()
  members.reserve(@item(root).code_count)
  for passed in 0..@item(root).code_count {
    invariant passed == @count_of(root) or @is_at(code, root, @count_of(root) - 1 - passed)
    invariant every other: CodeId {
      members.has(other) == (@is_in(other, root) and @rank(other) >= @count_of(root) - passed)
    }

    members.push(code)
    code = @leaf(code).earlier
  }

  members
}

// Returns the first member that passes a test, without reading the rest.
pub fn Forest.find_member(self, root: GroupId, is_wanted: pure fn(CodeId) -> Bool) -> CodeId? {
  // A rejection can come again and again, so no caller may search a large item for it.
  proved require @count_of(root) <= 1000

  claim if result is some(found) { @is_in(found, root) and is_wanted(found) }
  claim if result is none {
    every code: CodeId { not @is_in(code, root) or not is_wanted(code) }
  }

  var code = @item(root).last
  for passed in 0..@item(root).code_count {
    invariant passed == @count_of(root) or @is_at(code, root, @count_of(root) - 1 - passed)
    invariant every other: CodeId {
      if @is_in(other, root) and @rank(other) >= @count_of(root) - passed { not is_wanted(other) }
    }

    if is_wanted(code) { return code }
    code = @leaf(code).earlier
  }

  none
}

// Numbers the items from 0. Returns each group's item, and how many there are.
pub fn Forest.number_items(self) -> (List<u32>, Size) {
  var count = u32(0)
  items = @groups.map(group => if group is :root(_) { replace(edit count, count + 1) } else { 0 })
  roots = parallel.filled_by(@groups.size, group => {
    var root = u32(group)
    while @parent_of(root) != root { root = @parent_of(root) }
    root
  })

  (roots.map(root => items[root]), count)
}

// Adds a code as an item of its own. A code whose id has never been used has to be the next on its
// shelf.
pub inline fn Forest.plant(edit self, code: CodeId, company: u32) -> GroupId {
  proved require @member(code) is none
  claim result == (old self).next_group(), identical(@ratios, old @ratios)
  claim every other: CodeId { (old self).member(other)?.root != result }
  claim @has_gained(old self, code, company, result)

  root = @next_group()
  _ = @spares.pop()
  put(edit @groups, root, :root(Item.of(code, company)))
  spec standing = Standing { root, unit: Scale.one(), earlier_codes: 0, founder: code }
  @standings = proof_only(
    range_list(0, @groups.size)
      .map(group => if group == root { standing } else { @standings[group] })
  )
  @present = proof_only(@present.with_key(code))

  // This link stands for no statement, so it counts as older than any other in its group.
  link = Link { parent: root, edge: no_edge }
  put(edit @leaves[shelf_of(code)], position_of(code), Leaf {
    link,
    earlier: code,
    company: proof_only(company),
    rank: proof_only(0),
  })

  root
}

// Adds a code to an item, as the statement `edge` says to.
pub inline fn Forest.attach(edit self, code: CodeId, company: u32, root: GroupId, edge: EdgeId) {
  proved require @member(code) is none
  claim @has_gained(old self, code, company, root), identical(@ratios, old @ratios)

  link = Link { parent: root, edge }
  rank: ProofOnly<u32> = proof_only(@count_of(root))
  earlier = @groups[root].absorb(Item.of(code, company))
  prove (old self).stands_right(root)  // So the new code is measured in the root's own unit.
  @present = proof_only(@present.with_key(code))
  put(edit @leaves[shelf_of(code)], position_of(code), Leaf {
    link,
    earlier,
    company: proof_only(company),
    rank,
  })
}

// Replaces an entry, or adds the next one.
inline fn put<T>(edit entries: List<T>, at: Int, take entry: T) {
  if at == entries.size { entries.push(entry) } else { entries[at] = entry }
}

// Removes all of an item's codes, and makes its groups spare.
pub fn Forest.erase(edit self, root: GroupId) {
  claim identical(@ratios, old @ratios)
  claim every code: CodeId {
    @member(code)
      == if (old self).member(code)?.root == root { none } else { (old self).member(code) }
  }

  claim every other: GroupId {
    other == root or @count_of(other) == (old self).count_of(other)
  }

  spec was = self
  members = @members(root)
  for done, code in members {
    invariant every group in 0..@groups.size {
      @groups[group] == was.groups[group]
        or (@groups[group] is :spare
          and not was.is_spare(group)
          and was.standing(group).root == root)
    }

    invariant every member in members[..done] {
      @groups.get(was.first_group(member)) is some(:spare)
    }

    invariant every group in @spares { @groups.get(group) is some(:spare) }

    prove was.member(code)?.root == root
    prove was.is_listed(code)
    group = @leaves[shelf_of(code)][position_of(code)].link.parent
    if replace(edit @groups[group], :spare) is not :spare { @spares.push(group) }
  }

  @present = proof_only(@present.filter(code => not was.is_in(code, root)))
  prove every group in 0..@groups.size {
    @is_spare(group) == (was.is_spare(group) or was.standing(group).root == root)
  } by {
    prove was.is_spare(group)
      or was.member(was.standing(group).founder)?.root == was.standing(group).root
  }

  prove every code: CodeId { @has(code) == (was.has(code) and was.root_of(code) != root) }
  prove every group in 0..@groups.size { @stands_right(group) } by { prove was.stands_right(group) }
  prove every code: CodeId {
    if @has(code) { @is_listed(code) }
  } by {
    prove was.is_listed(code)
  }
}

// Puts one root, whose unit is `size`, under another, as the statement `edge` says to.
pub inline fn Forest.link_items(
  edit self,
  child: GroupId,
  root: GroupId,
  size: Ratio,
  edge: EdgeId,
) {
  require child != root

  claim @ratios.keeps_all_of(old @ratios)
  claim every code: CodeId {
    if (old self).member(code) is some(was) and was.root == child {
      @member(code) == Member { ..was, root, unit: was.unit.times(size.value()) }
    } else {
      @member(code) == (old self).member(code)
    }
  }

  claim @count_of(root) == (old self).count_of(root) + (old self).count_of(child)
  claim every other: GroupId {
    other == root or other == child or @count_of(other) == (old self).count_of(other)
  }

  spec under = Standing { root, unit: size.value(), earlier_codes: @count_of(root), founder: 0 }
  link = Link { parent: root, edge }
  item = copy @item(child)
  @leaves[shelf_of(item.first)][position_of(item.first)].earlier = @groups[root].absorb(item)
  @groups[child] = :linked(link, @ratios.put(size))
  @standings = proof_only(@standings.map(standing => standing.after_linking(child, under)))
  prove every group in 0..@groups.size {
    @standing(group) == (old self).standing(group).after_linking(child, under)
  }

  prove (old self).stands_right(child), (old self).stands_right(root)
  prove @stands_right(child)
  prove every group in 0..@groups.size { @stands_right(group) } by {
    if (old @groups)[group] is :linked(up, unit) {
      scale.regroup(@ratios.value_of(unit), (old self).standing(up.parent).unit, size.value())
    }
  }

  prove (old self).has_right_ends(child), (old self).has_right_ends(root)
  prove every code: CodeId {
    @has(code) == (old self).has(code)
      and if @has(code) {
        @first_group(code) == (old self).first_group(code)
          and @leaf_of(code).company == (old self).leaf_of(code).company
          and (code == item.first or @leaf_of(code).earlier == (old self).leaf_of(code).earlier)
          and if (old self).root_of(code) == child {
            @is_at(code, root, (old self).rank(code) + under.earlier_codes)
          } else {
            @is_at(code, (old self).root_of(code), (old self).rank(code))
          }
      }
  }

  prove every code: CodeId {
    if @has(code) { @is_listed(code) }
  } by {
    prove (old self).is_listed(code)
  }

  prove every code: CodeId {
    if @has(code) { @is_marked(code) }
  }
}

// Returns the code that was last in the root's list, which the other's first has to link to.
inline fn Group.absorb(edit self, other: Item) -> CodeId {
  claim old self is :root(was)
    and self is :root(now)
    and result == was.last
    and now.first == was.first
    and now.last == other.last
    and now.code_count == was.code_count + other.code_count
    and every bit in 0..64 {
      has_bit(now.companies(), bit)
        == (has_bit(was.companies(), bit) or has_bit(other.companies(), bit))
    }

  :root(item) = edit self else panic("only a root has an item")
  item.company_bits = halves(item.companies() | other.companies())
  item.code_count += other.code_count
  replace(edit item.last, other.last)
}

// Returns the statements that linked the codes of an item. Each group has one code that no
// statement put there, which stands for the group's own link.
pub fn Forest.edges(self, members: [CodeId]) -> List<EdgeId> {
  members.filter_map(code => {
    link = @leaf(code).link
    if link.edge != no_edge { return link.edge }
    if @groups[link.parent] is :linked(up, _) { up.edge } else { none }
  })
}

// Returns the statements that lead from one code to another of the same item.
//
// The statement that first connected two codes is on the chain between them, and splits it into two
// shorter ones. `pending` has the parts that lie ahead, each with the statement that leads to it.
pub fn Forest.chain(self, start: CodeId, end: CodeId, journal: Journal) -> List<EdgeId> {
  claim result.is_empty() == (start == end)

  var edges = List<EdgeId>(), pending = List<(EdgeId, CodeId, CodeId)>(), from = start, to = end
  loop {
    invariant (start == end) == (from == to and edges.is_empty() and pending.is_empty())

    while from != to {
      id = @connection(from, to)
      (left, right) = journal.ends(id)
      (near, far) = if @connection(from, left) < id { (left, right) } else { (right, left) }
      pending.push((id, far, to))
      to = near
    }

    (id, far, goal) = pending.pop() else return edges
    edges.push(id)
    (from, to) = (far, goal)
  }
}

// Returns the statement that first connected two codes of one item, or `no_edge` for a code and
// itself. Links get newer toward the root, so it's the last one passed on the way to where the
// codes meet.
pub fn Forest.connection(self, a: CodeId, b: CodeId) -> EdgeId {
  if a == b { return no_edge }
  var left = copy @leaf(a).link, right = copy @leaf(b).link
  while left.parent != right.parent {
    if @linking_edge(left.parent) > @linking_edge(right.parent) { swap(edit left, edit right) }
    :linked(link, _) = @groups[left.parent] else panic("codes of one item have one root")
    left = link
  }

  max(left.edge, right.edge)
}

// A root has yet to be linked, so it counts as the newest of all.
fn Forest.linking_edge(self, group: GroupId) -> EdgeId {
  if @groups[group] is :linked(link, _) { link.edge } else { u32.max_value() }
}

// The claims are written in terms of these definitions, which are never compiled.

// What a climb from a group would find: its root, the size of its unit in the root's, and how many
// codes its links have put before its own in the root's list. `founder` is its first code.
spec data Standing { root: GroupId, unit: Scale, earlier_codes: Int, founder: CodeId }

spec fn Standing.after_linking(self, child: Int, under: Standing) -> Standing {
  if @root != child { return self }
  Standing {
    root: under.root,
    unit: @unit.times(under.unit),
    earlier_codes: @earlier_codes + under.earlier_codes,
    founder: @founder,
  }
}

spec fn Forest.standing(self, group: Int) -> Standing {
  if 0 <= group < @standings.size {
    @standings[group]
  } else {
    Standing { root: 0, unit: Scale.one(), earlier_codes: 0, founder: 0 }
  }
}

spec fn Forest.stands_right(self, group: Int) -> Bool {
  require 0 <= group < @groups.size

  if @is_spare(group) { return true }
  here = @standing(group)
  0 <= here.root < @groups.size and @groups[here.root] is :root(_) and match @groups[group] {
    :root(_) => here.root == group and here.unit == Scale.one() and here.earlier_codes == 0
    :linked(link, unit) => link.parent < @groups.size
      and not @is_spare(link.parent)
      and @ratios.has(unit)
      and here.root == @standing(link.parent).root
      and here.unit == @ratios.value_of(unit).times(@standing(link.parent).unit)
    :spare => true
  }
}

spec fn Forest.is_spare(self, group: Int) -> Bool { @groups.get(group) is some(:spare) }

// So the groups of an item's codes are all of its groups.
spec fn Forest.has_founder(self, group: Int) -> Bool {
  @first_group(@standing(group).founder) == group
}

spec fn Forest.has_right_ends(self, root: Int) -> Bool {
  require 0 <= root < @groups.size

  :root(item) = @groups[root] else return true
  @is_at(item.first, root, 0) and @is_at(item.last, root, item.code_count - 1)
}

spec fn Forest.is_listed(self, code: CodeId) -> Bool {
  require @has(code)

  @first_group(code) < @groups.size
    and not @is_spare(@first_group(code))
    and 0 <= @rank(code) < @count_of(@root_of(code))
    and (@rank(code) == 0 or @is_at(@leaf_of(code).earlier, @root_of(code), @rank(code) - 1))
}

spec fn Forest.is_marked(self, code: CodeId) -> Bool {
  require @has(code)

  @groups.get(@root_of(code)) is some(:root(item))
    and has_bit(item.companies(), min(@leaf_of(code).company, own_bits))
}

pub spec fn Forest.has(self, code: CodeId) -> Bool {
  code / 2 < @leaves[code % 2].size and @present.has(code)
}

spec fn Forest.leaf_of(self, code: CodeId) -> Leaf {
  require @has(code)

  @leaves[code % 2][code / 2]
}

pub spec fn Forest.first_group(self, code: CodeId) -> Int {
  if @has(code) { @leaf_of(code).link.parent } else { -1 }
}

pub spec fn Forest.root_of(self, code: CodeId) -> GroupId { @standing(@first_group(code)).root }
pub spec fn Forest.unit_of(self, code: CodeId) -> Scale { @standing(@first_group(code)).unit }

pub spec fn Forest.is_in(self, code: CodeId, root: Int) -> Bool {
  @has(code) and @root_of(code) == root
}

// How many codes come after this one in its item's list.
spec fn Forest.rank(self, code: CodeId) -> Int {
  require @has(code)

  @leaf_of(code).rank + @standing(@first_group(code)).earlier_codes
}

spec fn Forest.is_at(self, code: CodeId, root: Int, rank: Int) -> Bool {
  @is_in(code, root) and @rank(code) == rank
}

pub spec fn Forest.count_of(self, root: Int) -> u32 {
  if @groups.get(root) is some(:root(item)) { item.code_count } else { 0 }
}

// All that the forest knows of a code. `unit` is the size of its first group's, in its root's.
pub spec data Member { company: u32, group: Int, root: GroupId, unit: Scale }

pub spec fn Forest.member(self, code: CodeId) -> Member? {
  opaque

  if not @has(code) { return none }
  Member {
    company: @leaf_of(code).company,
    group: @first_group(code),
    root: @root_of(code),
    unit: @unit_of(code),
  }
}

pub spec fn Forest.has_gained(
  self,
  earlier: Forest,
  code: CodeId,
  company: u32,
  root: GroupId,
) -> Bool {
  @member(code) == Member { company, group: root, root, unit: Scale.one() }
    and every other: CodeId { other == code or @member(other) == earlier.member(other) }
    and every group: GroupId {
      @count_of(group) == earlier.count_of(group) + Int(group == root)
    }
}

pub spec fn Forest.is_code_for(self, code: CodeId, root: GroupId, company: u32) -> Bool {
  @member(code) is some(member) and member.root == root and member.company == company
}

// Whether no company, from the `first` on, has a code in both of two items.
pub spec fn Forest.share_no_company_from(self, first: Int, left: GroupId, right: GroupId) -> Bool {
  every a: CodeId {
    every b: CodeId {
      if @member(a) is some(x) and @member(b) is some(y) and x.root == left and y.root == right {
        x.company != y.company or x.company < first
      }
    }
  }
}
