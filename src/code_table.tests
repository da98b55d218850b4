import ./ratio

// Three companies share each code, and some codes are too long for a record.
fn code_for(n: Int) -> Text { "{n / 3}".pad_end(n / 3 % 40, '.') }

test "each code is found for its own company, however many collide" {
  hash_count = each(1, 7, 1000)
  var table = CodeTable { search_limit: each(1, 8, longest_search) }
  for n in 0..300 {
    (hash, company, code) = (hash_of(0, "{n % hash_count}"), u32(n % 3), code_for(n))
    expect table.find(hash, company, code) is none
    table.add(hash, company, code, u32(2 * n), ratio.one)
  }

  for n in 0..300 {
    (hash, company, code) = (hash_of(0, "{n % hash_count}"), u32(n % 3), code_for(n))
    expect table.find(hash, company, code) == Entry { code: u32(n), group: u32(2 * n) }
    expect table.text_of(u32(n)) == code.bytes and table.company_of(u32(n)) == company
  }
}
