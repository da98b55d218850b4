// Picks out the statements that give an item its shape: those that first name a code or first link
// two. The rest only repeat what's implied, and adding them does nothing to the forest.

import graph { UnionFind }
import ./code_id { CodeId }
import ./collections { position_or_add }
import ./journal { EdgeId }

pub type Outline {
  pub readonly edges: List<EdgeId> = [],
  pub readonly codes: Set<CodeId> = Set(),  // In the order that they were first named.
  parts: UnionFind = UnionFind(),           // Of positions in `codes`.
}

pub fn Outline.new() -> Outline { Outline {} }

// Takes the next statement, with its left and right codes, and keeps it if it's one of those.
pub fn Outline.offer(edit self, edge: EdgeId, ends: (CodeId, CodeId)) {
  claim @edges == old @edges or @edges == old @edges + [edge]

  known = @codes.size
  (left, right) = (position_or_add(edit @codes, ends.0), position_or_add(edit @codes, ends.1))
  if @parts.union(left, right) or @codes.size > known { @edges.push(edge) }
}
