// How a ledger's parts agree, and why they go on agreeing.

part of ledger

spec fn hash_for(code: Code) -> u32 {
  opaque

  hash_of(names.hash_of(code.company), code.text)
}

// Whether the ledger's parts agree with each other.
pub spec fn Ledger.is_valid(self) -> Bool {
  opaque

  @has_right_codes() and @has_right_files()
}

spec fn Ledger.has_right_codes(self) -> Bool {
  @codes.finds_all() and @has_right_ids() and @has_right_members()
}

spec fn Ledger.has_right_ids(self) -> Bool {
  (every code: Code {
    if @ids.get(code) is some(id) { @keys.get(id) == code and @codes.get(id) is not none }
  })
    and every id: CodeId {
      if @codes.get(id) is some(added) {
        @keys.get(id) is some(code)
          and @ids.get(code) == id
          and added.hash == hash_for(code)
          and @companies.position_of(code.company) == added.company
          and added.text == code.text.bytes
      }
    }
}

spec fn Ledger.has_right_members(self) -> Bool {
  every id: CodeId {
    if @codes.get(id) is some(added) {
      @forest.member(id) is some(member)
        and member.company == added.company
        and member.group == added.group
        and @forest.ratios.has(added.pack_size)
    } else {
      @forest.member(id) is none
    }
  }
}

spec fn Ledger.has_right_files(self) -> Bool {
  @files_only_members()
    and (every key, _ in @filed { is_filed(key.1, @forest.count_of(key.0)) })
    and every id: CodeId {
      if @forest.member(id) is some(member)
          and is_filed(member.company, @forest.count_of(member.root)) {
        @filed.has((member.root, member.company))
      }
    }
}

spec fn Ledger.files_only_members(self) -> Bool {
  every key, id in @filed { @forest.is_code_for(id, key.0, key.1) }
}

// Whether `filed` will be right once a root has so many codes, which include any child's.
spec fn Ledger.is_filed_for(self, child: GroupId, root: GroupId, count: Size) -> Bool {
  (every key, id in @filed { @next_key(id, child, root, count) == key }) and every id: CodeId {
    if @next_key(id, child, root, count) is some(key) { @filed.has(key) }
  }
}

// Where a code will then be filed, if it is.
spec fn Ledger.next_key(
  self,
  id: CodeId,
  child: GroupId,
  root: GroupId,
  count: Size,
) -> (GroupId, u32)? {
  member = try @forest.member(id)
  group = if member.root == child { root } else { member.root }
  size: Size = if group == root { count } else { @forest.count_of(group) }
  if is_filed(member.company, size) { (group, member.company) } else { none }
}

// Whether some of an item's codes have been filed again, and all other codes left where they were.
spec fn Ledger.has_refiled(
  self,
  was: Ledger,
  item: GroupId,
  root: GroupId,
  count: Size,
  is_done: fn(CodeId) -> Bool,
) -> Bool {
  (every key, id in @filed {
    if is_done(id) {
      key.0 == root and @forest.is_code_for(id, item, key.1) and is_filed(key.1, count)
    } else {
      was.filed.get(key) == id
    }
  })
    and (every key, _ in was.filed { key.0 == item or @filed.has(key) })
    and every id: CodeId {
      if is_done(id) and @forest.member(id) is some(member) and is_filed(member.company, count) {
        @filed.has((root, member.company))
      }
    }
}

// Whether all but the forest have lost some of an item's codes, and kept the rest.
spec fn Ledger.has_dropped(self, was: Ledger, root: GroupId, is_done: fn(CodeId) -> Bool) -> Bool {
  (every id: CodeId {
    @codes.get(id) == if is_done(id) { none } else { was.codes.get(id) }
  })
    and (every code: Code {
      @ids.get(code)
        == if was.ids.get(code) is some(id) and is_done(id) { none } else { was.ids.get(code) }
    })
    and (every key, id in @filed { was.filed.get(key) == id and not is_done(id) })
    and every key, _ in was.filed { key.0 == root or @filed.has(key) }
}

// Whether all but the forest have gained a code.
spec fn Ledger.has_entered(
  self,
  was: Ledger,
  code: Code,
  id: CodeId,
  company: u32,
  group: GroupId,
  pack_size: Stored,
  count: Size,
) -> Bool {
  @companies.position_of(code.company) == company
    and (was.companies.position_of(code.company) else was.companies.size()) == company
    and (every name: Text {
      name == code.company or @companies.position_of(name) == was.companies.position_of(name)
    })
    and (@codes.finds_all() or not was.codes.finds_all())
    and was.codes.get(id) is none
    and @codes.get(id)
      == Added { hash: hash_for(code), company, text: code.text.bytes, group, pack_size }
    and (every other: CodeId { other == id or @codes.get(other) == was.codes.get(other) })
    and identical(@ids, was.ids.with_entry(code, id))
    and identical(@keys, was.keys.with_entry(id, code))
    and every key: (GroupId, u32) {
      @filed.get(key)
        == if key == (group, company) and is_filed(company, count) {
          some(id)
        } else {
          was.filed.get(key)
        }
    }
}

proof fn members_are_listed(ledger: Ledger) {
  require ledger.has_right_codes()
  claim every id: CodeId {
    if ledger.forest.member(id) is some(member) {
      ledger.keys.get(id) is some(code)
        and ledger.is_in(code, member.root)
        and ledger.companies.position_of(code.company) == member.company
    }
  }
}

proof fn gains_code(
  was: Ledger,
  now: Ledger,
  code: Code,
  id: CodeId,
  company: u32,
  root: GroupId,
  size: Stored,
) {
  require was.is_filed_for(root, root, now.forest.count_of(root))
  require was.has_right_codes(), was.get(code) is none, was.lacks(root, code.company)
  require now.has_entered(was, code, id, company, root, size, now.forest.count_of(root))
  require now.forest.has_gained(was.forest, id, company, root)
  require now.forest.ratios.has(size), now.forest.ratios.keeps_all_of(was.forest.ratios)
  claim now.is_valid(), now.has_gained(was, code, root, now.forest.ratios.value_of(size))

  members_are_listed(was)
  scale.times_one(now.forest.ratios.value_of(size))
  prove was.has_right_ids(), was.has_right_members()
  prove was.ids.get(code) is none
  prove now.has_right_ids()
  prove now.has_right_members()
  prove was.forest.member(id) is none
  prove every key, other in now.filed {
    other == id or was.next_key(other, root, root, now.forest.count_of(root)) == key
  }

  prove now.has_right_files()
}
