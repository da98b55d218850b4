// How the builder numbers its codes, for the code table and for the tables that are kept beside it.

// Short and long codes are kept on separate shelves, so that a short one takes less room. A code's
// id is twice its position on its shelf, plus the shelf.
pub type CodeId = u32

pub inline fn shelf_of(code: CodeId) -> Int { code & 1 }
pub inline fn position_of(code: CodeId) -> Int { code >> 1 }
