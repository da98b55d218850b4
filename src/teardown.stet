// How every correction takes its items apart, for the builder to put them together again.
//
// The forest can't split an item or change a code. So a correction plans a Teardown, which gives
// each of its items' statements one of three fates:
//
//   withdrawn  It's erased for good.
//   returning  It's erased, and then added again.
//   staying    It's a repeat that's left in the journal, which saves the time to add it again.
//
// `Builder.rebuild` then has `take_apart` erase all of the items' codes, and adds the returning
// statements. That leaves the builder as if it had never been given the withdrawn ones, so long as
// these three things hold. They're only tested.
//
// 1. Each returning statement keeps its age. The journal holds their places for the next statements
//    that it's given, so they have to be added oldest first, with no others in between.
// 2. Each staying statement is implied by older returning ones, so the forest has no need of it.
//    Those that return are then the item's Outline.
// 3. Each code that a staying statement names gets its old id back, since the journal names codes
//    by id. `CodeTable.add` takes the id that was last freed on the code's shelf, and `Builder.add`
//    adds a left code before a right one. So the ids are freed in the reverse of the order in which
//    the returning statements first name them, and none of those codes may change.

part of ledger

pub type Teardown {
  pub readonly roots: List<GroupId>,
  pub readonly withdrawn: List<Statement> = [],
  pub readonly returning: List<Statement>,
  withdrawn_edges: List<EdgeId> = [],
  returning_edges: List<EdgeId>,
  reserved_ids: Set<CodeId> = Set(),  // For the staying statements, in the order that they return.
}

// Plans for all of some items' statements to return.
pub fn Ledger.plan_teardown(self, take roots: List<GroupId>) -> Teardown {
  claim result.roots == roots, result.withdrawn.is_empty()
  claim every given: Statement {
    result.returning.has(given) == any root in roots { @is_about(given, root) }
  }

  edges = @edges_of(roots)
  Teardown { roots, returning: @statements_at(edges), returning_edges: edges }
}

// Plans to withdraw the statements that name a code. An item can have far more repeats than codes,
// so only the outline of the rest returns, and the others stay.
pub fn Ledger.plan_teardown_without(self, root: GroupId, company: Str, code: Str) -> Teardown {
  spec key = Code { company, text: code }
  claim result.roots == [root]
  claim if @statements([root]) returns stood {
    every given: Statement {
      result.withdrawn.has(given) == (stood.has(given) and given.names_code(key))
    }
  }

  claim every given in result.returning { not given.names_code(key) }

  edges = @edges_of([root])
  var naming = List<EdgeId>(), outline = Outline()
  for done, edge in edges {
    invariant every other: EdgeId {
      naming.has(other) == (edges[..done].has(other) and @names_code(other, company, code))
    }

    invariant every other in outline.edges { not @names_code(other, company, code) }

    if @names_code(edge, company, code) {
      naming.push(edge)
    } else {
      outline.offer(edge, @journal.ends(edge))
    }
  }

  prove every edge in edges {
    if @statement(edge) returns given { naming.has(edge) == given.names_code(key) }
  }

  Teardown {
    roots: [root],
    withdrawn: @statements_at(naming),
    returning: @statements_at(outline.edges),
    withdrawn_edges: naming,
    returning_edges: outline.edges,
    reserved_ids: outline.codes,
  }
}

fn Ledger.names_code(self, edge: EdgeId, company: Str, code: Str) -> Bool {
  (left, right) = @journal.ends(edge)
  @is_code(left, company, code) or @is_code(right, company, code)
}

fn Ledger.is_code(self, id: CodeId, company: Str, code: Str) -> Bool {
  @company_name(id) == company and @codes.code_of(id) == code
}

// Withdraws the returning statement at a position.
pub fn Teardown.withdraw(edit self, at: Int) {
  require @reserved_ids.is_empty()  // A staying statement might need it.

  claim @roots == old @roots
  claim @withdrawn == old @withdrawn + [(old @returning)[at]]
  claim every given in old @returning { given == (old @returning)[at] or @returning.has(given) }

  @withdrawn.push(@returning.remove(at))
  @withdrawn_edges.push(@returning_edges.remove(at))
}

// Has the statements return with a company's new code in place of its old one.
pub fn Teardown.recode(edit self, company: Str, old_code: Str, new_code: Str) {
  require @reserved_ids.is_empty()  // A staying statement might name it.

  spec from = Code { company, text: old_code }
  claim @roots == old @roots
  claim @returning == (old @returning).map(given => given.with_code(from, new_code))

  for edit given in @returning {
    rename(edit given.left, company, old_code, new_code)
    rename(edit given.right, company, old_code, new_code)
  }
}

fn rename(edit amount: Amount, company: Str, old_code: Str, new_code: Str) {
  if amount.company == company and amount.code == old_code { amount.code = new_code }
}

// Forgets the items' codes, and all of their statements but the staying ones.
pub fn Ledger.take_apart(edit self, teardown: Teardown) {
  proved require @is_valid()
  claim @is_valid(), @code_count() <= (old self).code_count()
  claim @has_lost(old self, teardown.roots)

  members = teardown.roots.flat_map(root => @forest.members(root))
  @journal.erase(teardown.withdrawn_edges + teardown.returning_edges, members)
  @journal.hold(teardown.returning_edges)
  for root in teardown.roots { @erase_codes(root, teardown.reserved_ids) }
}

fn Ledger.erase_codes(edit self, root: GroupId, reserved_ids: Set<CodeId>) {
  proved require @is_valid()
  claim @is_valid(), @code_count() <= (old self).code_count()
  claim every code: Code {
    @get(code) == if (old self).is_in(code, root) { none } else { (old self).get(code) }
  }

  // New codes will take the ids in this order, with the reserved ones first.
  ids = @forest.members(root).sorted_by(id => reserved_ids.position(id) else reserved_ids.size)
  for at, code in reverse ids {
    invariant @has_right_ids(), @codes.finds_all(), @code_count() <= (old self).code_count()
    invariant @has_dropped(old self, root, id => ids[at..].has(id))

    prove not ids[at + 1..].has(code), @codes.get(code) is not none
    company = @codes.company_of(code)
    _ = @filed.swap_remove((root, company))
    @codes.remove(hash_of(names.hash_of(@companies.at(company)), @codes.code_of(code)), code)
    @ids = proof_only(if @keys.get(code) is some(key) { @ids.without(key) } else { @ids })
  }

  @forest.erase(root)
  prove @has_right_ids()
  prove @has_right_members()
  prove @has_right_files()
}
