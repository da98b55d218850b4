// Tests the builder's verdicts, its lists, its limit, its large items and its speed, in that order.
// Worked examples of corrections are in tests/.

import ../tests/examples { accepting, offer, parse, parse_all, withdraw }

test "a statement that agrees with earlier ones is accepted, however it's put" {
  var builder = accepting(["1 A:box = 12 B:piece", "6 B:piece = 1 C:bag"])
  expect offer(edit builder, each("1 A:box = 2 C:bag", "10 C:bag = 5 A:box", "3 A:box = 3 A:box"))
    is none
  expect builder.code_count() == 3
}

test "a wrong ratio comes back with its chain, and no other statement" {
  lines = ["1 A:box = 12 B:piece", "1 B:piece = 1 D:each", "1 C:bag = 6 B:piece"]
  var builder = accepting(lines)
  rejection = try offer(edit builder, "2 A:box = 5 C:bag")
  expect rejection == :wrong_ratio(WrongRatio {
    implied: parse("2 A:box = 4 C:bag"),
    chain: [parse(lines[0]), parse(lines[2])],
  })

  expect "{rejection}"
    == "the ratio has to be 2 of A's box = 4 of C's bag, "
      + "since 1 of A's box = 12 of B's piece, and 1 of C's bag = 6 of B's piece"
}

test "a second code for an item is rejected on either side" {
  lines = ["1 A:old = 2 B:b", "1 B:b = 3 C:c"]
  chain = parse_all(lines)
  var builder = accepting(lines)
  expect offer(edit builder, "1 C:c = 1 A:new") == two_codes("A", "old", "new", before: chain)
  expect offer(edit builder, "1 A:new = 1 C:c")
    == two_codes("A", "new", "old", after: chain.reversed())
  expect builder.code_count() == 3
}

test "two groups can't be linked if a third company is in both" {
  lines = ["1 A:one = 2 B:b", "1 A:two = 3 C:c"]
  var builder = accepting(lines)
  rejection = try offer(edit builder, "1 B:b = 1 C:c")
  expect rejection == two_codes("A", "one", "two", [parse(lines[0])], [parse(lines[1])])
  expect "{rejection}"
    == "A would have both one and two for one item, "
      + "since 1 of A's one = 2 of B's b, and 1 of A's two = 3 of C's c"
}

test "a statement can be wrong all by itself" {
  var builder = Builder()
  expect offer(edit builder, each("0 A:a = 1 B:b", "1 A:a = 0 B:b", "-1 A:a = -1 B:b"))
    == :not_positive
  expect offer(edit builder, "1 A:a = 1 A:b") == two_codes("A", "a", "b")
  expect offer(edit builder, "1 A:a = 2 A:a")
    == :wrong_ratio(WrongRatio { implied: parse("1 A:a = 1 A:a"), chain: [] })

  expect builder.code_count() == 0
}

test "a chain quotes quantities as they were given, on either side of what fits in an edge" {
  (left, right) = (each(1, 32_767, 32_768, 65_536), each(1, 32_767, 32_768, 65_536))
  line = "{left} A:a = {right} B:b"
  var builder = accepting([line])
  expect offer(edit builder, "1 A:a = 3 B:b")?.chain() == [parse(line)]
}

test "a rejection with no chain is explained too" {
  (rejection, reason) = each(
    (Rejection.not_positive, "both quantities have to be above zero"),
    (Rejection.full, "the crosswalk can't number any more codes"),
  )

  expect "{rejection}" == reason and rejection.chain().is_empty()
}

test "a list has all of an item's statements, even those that are implied" {
  lines = [
    "1 A:a = 2 B:b", "3 C:c = 3 C:c", "1 C:c = 1 D:d", "1 B:b = 1 D:d", "2 C:c = 1 A:a",
    "1 A:a = 2 D:d", "5 A:a = 5 A:a",
  ]

  builder = accepting(lines[..2] + ["1 A:other = 1 B:other"] + lines[2..])
  (company, code) = each(("A", "a"), ("B", "b"), ("C", "c"), ("D", "d"))
  expect builder.list(company, code) == parse_all(lines)
}

test "a second statement between two codes isn't kept" {
  lines = ["1 A:a = 2 B:b", "1 B:b = 1 C:c", "1 A:a = 2 C:c", "1 A:a = 1 A:a"]
  var builder = accepting(lines)
  again = each("1 A:a = 2 B:b", "3 C:c = 3 B:b", "4 C:c = 2 A:a", "1 A:a = 2 C:c", "7 A:a = 7 A:a")
  expect offer(edit builder, again) is none
  expect builder.list("A", "a") == parse_all(lines)
}

test "a list fails for a name that no accepted statement has" {
  var builder = accepting(["1 A:a = 2 B:b"])
  expect offer(edit builder, "0 A:new = 1 C:c") == :not_positive
  expect builder.list("C", "c") fails :company("C")
  expect builder.list("A", "new") fails :code("new")
  expect builder.list("A", "b") fails :code("b")
}

test "a full builder takes no new code, but still links old ones" {
  var builder = Builder { capacity: 3 }
  expect offer(edit builder, "1 A:a = 1 B:b") is none
  expect offer(edit builder, "1 C:c = 1 D:d") == :full
  expect offer(edit builder, "1 C:c = 1 C:c") is none
  expect offer(edit builder, each("1 C:c = 1 D:d", "1 D:d = 1 D:d")) == :full
  expect offer(edit builder, "1 C:c = 1 A:a") is none
}

test "a builder's last place can be taken from either side, and no more" {
  var builder = Builder { capacity: 3 }
  expect offer(edit builder, "1 A:a = 1 B:b") is none
  expect offer(edit builder, each("1 A:a = 1 C:c", "1 C:c = 1 A:a")) is none
  expect offer(edit builder, each("1 A:a = 1 D:d", "1 D:d = 1 A:a")) == :full
  expect builder.code_count() == 3
}

test "a full builder still rejects a conflict with its chain" {
  var builder = Builder { capacity: 2 }
  expect offer(edit builder, "1 A:a = 1 B:b") is none
  rejection = offer(edit builder, each("1 A:a = 1 B:new", "1 B:new = 1 A:a", "1 A:a = 2 B:b"))
  expect rejection?.chain() == [parse("1 A:a = 1 B:b")]
}

test "a code that's no longer named doesn't count toward the limit" {
  var builder = Builder { capacity: 3 }
  expect offer(edit builder, "1 A:a = 1 B:b") is none
    and offer(edit builder, "1 A:a = 1 C:c") is none
  expect offer(edit builder, "1 A:a = 1 D:d") == :full
  _ = withdraw(edit builder, "1 A:a = 1 B:b")
  expect offer(edit builder, "1 A:a = 1 D:d") is none
  expect offer(edit builder, "1 A:a = 1 B:b") == :full
}

test "a full builder renames a code, and has room again once two are one" {
  var builder = Builder { capacity: 4 }
  expect offer(edit builder, "1 A:a = 1 B:b") is none
    and offer(edit builder, "1 A:twin = 1 C:c") is none
  builder.rename("A", "a", "new")
  expect offer(edit builder, "1 B:b = 1 D:d") == :full
  builder.join("A", "twin", "new")
  expect offer(edit builder, "1 B:b = 1 D:d") is none
}

// An item of over 256 codes has them all filed, and its parts may be on either side of that.
test "a large item splits, and each part refuses just its own companies" {
  (size, cut) = (each(257, 600), each(1, 70, 256))
  lines = List.filled_by(size - 1, n => "1 {n}:x = 1 {n + 1}:x")
  var builder = accepting(lines)
  _ = withdraw(edit builder, lines[cut - 1])
  expect offer(edit builder, "1 0:x = 1 0:x") is none
    and offer(edit builder, "1 {cut}:x = 1 {cut}:x") is none
  for n in 0..size {
    (own, other) = if n < cut { (0, cut) } else { (cut, 0) }
    expect offer(edit builder, "1 {own}:x = 1 {n}:new") is some(:two_codes(_))
    expect offer(edit builder, "1 {other}:x = 1 {n}:new") is none
  }
}

// The items are on either side of the 256 codes that are searched, and of the first 63 companies.
test "large items become one by a join, unless another company is in both" {
  (old_size, new_size) = (each(2, 200, 300), each(2, 200, 300))
  old_lines = List.filled_by(old_size, n => "1 hub:old = 2 {n}:x")
  new_lines = List.filled_by(new_size, n => "1 hub:new = 3 {old_size + n}:x")
  shared = "1 hub:new = 1 {old_size - 1}:y"
  var builder = accepting(old_lines + new_lines + [shared])
  expect builder.join("hub", "old", "new") fails Rejection(rejection)
    and rejection.chain() == [parse(old_lines[old_size - 1]), parse(shared)]

  _ = withdraw(edit builder, shared)
  builder.join("hub", "old", "new")
  expect offer(edit builder, "2 0:x = 3 {old_size}:x") is none
  for n in 0..old_size + new_size {
    expect offer(edit builder, "1 hub:new = 1 {n}:y") is some(:two_codes(_))
  }
}

// This runs out of time if each statement searches the others that name its codes.
test "a statement is quickly known to stand already, however many name its codes" {
  company_count = 50_000
  var builder = accepting(["1 hub:a = 1 twin:a"])
  for hub in ["hub", "twin", "hub", "twin"] {
    for n in 0..company_count { builder.add(Amount(hub, "a", 1), Amount("{n}", "x", 1)) }
  }

  expect builder.list("hub", "a").size == 2 * company_count + 1
}

// This runs out of time if each rejection searches the item.
test "a second code is quickly rejected, however many companies sell the item" {
  company_count = 100_000
  var builder = Builder()
  for n in 0..company_count { builder.add(Amount("hub", "old", 1), Amount("{n}", "x", 1)) }
  for n in 0..company_count {
    expect offer(edit builder, "1 hub:new = 1 {n}:x")?.chain() == [parse("1 hub:old = 1 {n}:x")]
  }
}

// This runs out of time if a withdrawal or a list reads the other items.
test "withdrawing and listing are quick among many items" {
  item_count = 50_000
  var builder = Builder()
  for n in 0..item_count {
    for line in ["1 A:{n} = 1 B:{n}", "1 B:{n} = 1 C:{n}", "1 C:{n} = 1 A:{n}"] {
      expect offer(edit builder, line) is none
    }
  }

  for n in 0..item_count {
    _ = builder.withdraw(Amount("A", "{n}", 1), Amount("B", "{n}", 1))
    expect builder.list("A", "{n}").size == 2
    expect builder.withdraw_code("B", "{n}").size == 1
  }
}

// This runs out of time if each statement that goes, or that comes to link, searches the others.
test "a code is quickly withdrawn from a large item, which its repeats then hold together" {
  company_count = 30_000
  var builder = accepting(["1 hub:a = 1 twin:a"])
  for hub in ["hub", "twin"] {
    for n in 0..company_count { builder.add(Amount(hub, "a", 1), Amount("{n}", "x", 1)) }
  }

  expect builder.withdraw_code("hub", "a").size == company_count + 1
  expect builder.list("twin", "a").size == company_count
  expect offer(edit builder, "1 99:x = 1 9999:y")?.chain()
    == [parse("1 twin:a = 1 9999:x"), parse("1 twin:a = 1 99:x")]
}

// This runs out of time if a rename or a join reads the other items, or the company's other codes.
test "renaming and joining are quick among many items" {
  item_count = 30_000
  var builder = Builder()
  for n in 0..item_count {
    for line in ["1 A:{n} = 1 B:{n}", "1 A:twin{n} = 1 C:{n}"] {
      expect offer(edit builder, line) is none
    }
  }

  for n in 0..item_count {
    builder.rename("A", "{n}", "new{n}")
    builder.join("A", "twin{n}", "new{n}")
  }

  expect builder.code_count() == 3 * item_count
}
