// Picks out the statements that give an item its shape: those that first name a code or first link
// two. The rest only repeat what's implied, and adding them does nothing to the forest.

import graph { UnionFind }
import ./forest { CodeId }

// The codes are in the order that they were first named, and `parts` has their positions.
pub type Outline { pub readonly codes: Set<CodeId> = Set(), parts: UnionFind = UnionFind() }

pub fn Outline.new() -> Outline { Outline {} }

// Takes the codes of the next statement, and returns whether it's one of those.
pub fn Outline.add(edit self, left: CodeId, right: CodeId) -> Bool {
  known = @codes.size
  (a, b) = (@position_of(left), @position_of(right))
  @parts.union(a, b) or @codes.size > known
}

fn Outline.position_of(edit self, code: CodeId) -> Int {
  position = @codes.position(code) else @codes.size
  if position == @codes.size { @codes.add(code) }
  position
}
