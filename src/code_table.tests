import random

// Three companies share each code, and some codes are too long for a record.
fn code_for(n: Int) -> Text { "{n / 3}".pad_end(n / 3 % 40, '.') }

test "each code is found for its own company, however many collide" {
  hash_count = each(1, 7, 1000)
  var table = CodeTable { search_limit: each(1, 8, longest_search) }
  var ids = List<CodeId>()
  for n in 0..300 {
    (hash, company, code) = (hash_of(0, "{n % hash_count}"), u32(n % 3), code_for(n))
    expect table.find(hash, company, code) is none
    ids.push(table.add(hash, company, code, u32(2 * n), Stored { top: u32(n), bottom: 7 }))
  }

  for n in 0..300 {
    (hash, company, code) = (hash_of(0, "{n % hash_count}"), u32(n % 3), code_for(n))
    expect table.find(hash, company, code) == Entry { code: ids[n], group: u32(2 * n) }
    expect table.text_of(ids[n]) == code.bytes and table.company_of(ids[n]) == company
    expect table.pack_size(ids[n]) == Stored { top: u32(n), bottom: 7 }
  }

  var listed = List<CodeId>()
  table.each_code(id => listed.push(id))
  expect listed.sorted() == ids.sorted()
}

test "removing a code hides no other, and its room is used again" (seed: Int) {
  var rng = random.new(seed)
  hash_count = [1, 7, 1000][rng.below(3)]
  var table = CodeTable { search_limit: [1, 8, longest_search][rng.below(3)] }
  var ids = Map<Int, CodeId>()
  for _ in 0..600 {
    n = rng.below(120)
    (hash, company, code) = (hash_of(0, "{n % hash_count}"), u32(n % 3), code_for(n))
    expect table.find(hash, company, code)?.code == ids.get(n)
    match ids.swap_remove(n) {
      some(id) => table.remove(hash, id)
      none => ids[n] = table.add(hash, company, code, 0, Stored { top: 1, bottom: 1 })
    }
  }

  var listed = List<CodeId>()
  table.each_code(id => listed.push(id))
  expect listed.sorted() == ids.values().sorted() and table.size() == ids.size
  expect table.count_for(1) == ids.count((n, _) => n % 3 == 1)
  expect table.slots.count(slot => slot.hash != 0) + table.crowded_out.size == ids.size
  expect table.shelf_counts.sum() <= 120
}
