// How a ledger's parts agree, and why they go on agreeing.

part of ledger

spec fn hash_for(code: Code) -> u32 {
  opaque

  hash_of(names.hash_of(code.company), code.text)
}

// Whether the ledger's parts agree with each other.
pub spec fn Ledger.is_valid(self) -> Bool {
  opaque

  @codes.finds_all() and @has_right_ids() and @has_right_members() and @has_right_later_codes()
}

spec fn Ledger.has_right_ids(self) -> Bool {
  (every code: Code {
    if @ids.get(code) is some(id) { @keys.get(id) == code and @codes.get(id) is not none }
  })
    and every id: CodeId {
      if @codes.get(id) is some(added) {
        @keys.get(id) is some(code)
          and @ids.get(code) == id
          and added.hash == hash_for(code)
          and @companies.position_of(code.company) == added.company
          and added.text == code.text.bytes
      }
    }
}

spec fn Ledger.has_right_members(self) -> Bool {
  every id: CodeId {
    if @codes.get(id) is some(added) {
      @forest.member(id) is some(member)
        and member.company == added.company
        and member.group == added.group
        and @forest.ratios.has(added.pack_size)
    } else {
      @forest.member(id) is none
    }
  }
}

spec fn Ledger.has_right_later_codes(self) -> Bool {
  (every key, id in @later_codes { key.1 >= own_bits and @forest.is_code_for(id, key.0, key.1) })
    and every id: CodeId {
      if @forest.member(id) is some(member) and member.company >= own_bits {
        @later_codes.get((member.root, member.company)) == id
      }
    }
}

// Whether `later_codes` will be right once one root has gone under another.
spec fn Ledger.has_later_codes_for(self, child: GroupId, root: GroupId) -> Bool {
  (every key, id in @later_codes {
    @forest.member(id) is some(member)
      and key.1 == member.company
      and key.1 >= own_bits
      and key.0 == if member.root == child { root } else { member.root }
  })
    and every id: CodeId {
      if @forest.member(id) is some(member) and member.company >= own_bits {
        @later_codes.get((if member.root == child { root } else { member.root }, member.company))
          == id
      }
    }
}

// Whether all but the forest have gained a code.
spec fn Ledger.has_entered(
  self,
  was: Ledger,
  code: Code,
  id: CodeId,
  company: u32,
  group: GroupId,
  pack_size: Stored,
) -> Bool {
  @companies.position_of(code.company) == company
    and (was.companies.position_of(code.company) else was.companies.size()) == company
    and (every name: Text {
      name == code.company or @companies.position_of(name) == was.companies.position_of(name)
    })
    and (@codes.finds_all() or not was.codes.finds_all())
    and was.codes.get(id) is none
    and @codes.get(id)
      == Added { hash: hash_for(code), company, text: code.text.bytes, group, pack_size }
    and (every other: CodeId { other == id or @codes.get(other) == was.codes.get(other) })
    and identical(@ids, was.ids.with_entry(code, id))
    and identical(@keys, was.keys.with_entry(id, code))
    and every key: (GroupId, u32) {
      @later_codes.get(key)
        == if key == (group, company) and company >= own_bits {
          some(id)
        } else {
          was.later_codes.get(key)
        }
    }
}

proof fn members_are_listed(ledger: Ledger) {
  require ledger.is_valid()
  claim every id: CodeId {
    if ledger.forest.member(id) is some(member) {
      ledger.keys.get(id) is some(code)
        and ledger.is_in(code, member.root)
        and ledger.companies.position_of(code.company) == member.company
    }
  }
}

proof fn gains_code(
  was: Ledger,
  now: Ledger,
  code: Code,
  id: CodeId,
  company: u32,
  root: GroupId,
  size: Stored,
) {
  require was.is_valid(), was.get(code) is none, was.lacks(root, code.company)
  require now.has_entered(was, code, id, company, root, size)
  require now.forest.has_gained(was.forest, id, company, root)
  require now.forest.ratios.has(size), now.forest.ratios.keeps_all_of(was.forest.ratios)
  claim now.is_valid(), now.has_gained(was, code, root, now.forest.ratios.value_of(size))

  members_are_listed(was)
  scale.times_one(now.forest.ratios.value_of(size))
  prove was.has_right_ids(), was.has_right_members(), was.has_right_later_codes()
  prove was.ids.get(code) is none
  prove now.has_right_ids()
  prove now.has_right_members()
  prove now.has_right_later_codes()
}
