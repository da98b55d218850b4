// The contents of an image of format 2.
//
//   companies   a varint count, and then each one's name and dictionary, in order of name
//   pack sizes  the distinct ones
//   rings       in which a code's label is the position of its pack size
//   indexes     one for each company, in the same order
//
// A name comes after a varint size. Numbers of a fixed size are little-endian. The codes are
// numbered from 0, through one dictionary after another.

import cursor { Cursor }
import leb128
import parallel
import ./damage { Damaged }
import ./dictionary { Dictionary }
import ./fraction { Fraction, exact_quotient }
import ./index { Hit, Index, PositionWidth, shortcut_width }
import ./names { Names }
import ./pack_sizes
import ./rings { Cycles, Rings, Shortcuts, Span }
import ./statement { Amount, Code, Unknown }
import ./translation { Entry, are_same_goods, is_translation }

// A company's name, and its encoded dictionary.
pub data Catalog { company: Str, dictionary: List<u8> }

// `labels` has the position of each code's pack size, for one ring after another.
pub data Items { cycles: Cycles, pack_sizes: List<Fraction>, labels: List<u32> }

pub fn write(edit image: List<u8>, take catalogs: List<Catalog>, take items: Items) {
  // This is usually more than enough, and the part that isn't written takes no memory.
  image.reserve(catalogs.sum(catalog => catalog.dictionary.size) + 20 * items.labels.size)
  start = image.size
  leb128.put(edit image, u64(catalogs.size))
  for catalog in take catalogs {
    cursor.put_length_prefixed(edit image, catalog.company)
    image.extend(catalog.dictionary)
  }

  counts: List<Int> = reread(image[start..]).map(codes => Int(codes.count))
  width = position_width(counts)
  spans = rings.spans_for(counts, shortcut_width(width))
  Items { cycles, pack_sizes: sizes, labels } = take items
  pack_sizes.write(edit image, sizes)
  shortcuts = rings.write(edit image, cycles, labels, spans, shortcut_width(width))

  var bounds: List<Int> = [0]
  for company, count in counts { bounds.push(bounds[company] + index.byte_size(u32(count))) }
  indexes_start = image.size
  image.grow_by(bounds[counts.size], 0)
  image.edit_split(indexes_start, (edit written, edit indexes) => {
    dictionaries = reread(written[start..])
    parallel.parts(edit indexes, bounds, (company, edit slots) => {
      index.fill(edit slots, dictionaries[company], spans[company].start, shortcuts, width)
    })
  })
}

fn reread(written: [u8]) -> List<Dictionary> {
  var input = cursor.new(written)
  listed = read_dictionaries(edit input) catch _ { panic("what was just written can be read") }
  listed.map(pair => pair.1)
}

fn position_width(counts: [Int]) -> PositionWidth {
  claim every count in counts { count < 0 or count >> result == 0 }

  (counts.max() else 0).bit_width()
}

fn read_dictionaries(edit input: Cursor) -> List<(Str, Dictionary)> {
  var listed = List<(Str, Dictionary)>()
  for _ in 0..input.varint_size() {
    name = input.length_prefixed().utf8() else fail Damaged.malformed("a name isn't UTF-8")
    listed.push((name, Dictionary.read(edit input)))
  }

  listed
}

type Company { numbers: Span, index: Index, codes: Dictionary }

pub type Contents {
  names: Names,
  companies: List<Company>,
  pack_sizes: List<Fraction>,
  rings: Rings,
  shortcuts: ProofOnly<Shortcuts>,
}
  claim @names.size() == @companies.size
  claim every company in @companies { company.is_sound(@rings, @shortcuts) }
  claim every size in @pack_sizes { size.top() > 0 }
  claim @rings.go_round(@shortcuts.ring_of)
  claim every number in 0..@shortcuts.ring_of.size { @rings.label_of(number) < @pack_sizes.size }

// Reads the contents at a cursor, and checks all that a query relies on.
pub fn Contents.read(edit input: Cursor) -> Contents {
  listed = read_dictionaries(edit input)
  counts: List<Int> = listed.map(pair => Int(pair.1.count))
  width = position_width(counts)
  spans = rings.spans_for(counts, shortcut_width(width))
  sizes = pack_sizes.read_all(edit input)
  links = Rings.read(edit input)

  var named = Names(), companies = List<Company>()
  for position, (name, codes) in listed {
    invariant named.size() == position, companies.size == position
    invariant every done, company in companies {
      company.numbers == spans[done]
        and company.index.width == width
        and company.codes.count == counts[done]
    }

    if named.position(name) is not none { fail Damaged.malformed("two companies have one name") }
    _ = named.add(name)
    slots = input.bytes(index.byte_size(codes.count))
    companies.push(Company { numbers: spans[position], index: Index { slots, width }, codes })
  }

  (shortcuts, _) = parallel.both_complete(
    () => links.check(spans, sizes.size, shortcut_width(width)),
    () => check_dictionaries(companies),
  )

  check_indexes(companies, shortcuts)
  Contents {
    names: named,
    companies,
    pack_sizes: sizes,
    rings: links,
    shortcuts: proof_only(shortcuts),
  }
}

// Each pass returns its verdict, since a proof can't follow parallel passes that fail.
fn check_dictionaries(companies: [Company]) fails Damaged {
  claim if succeeds {
    every company in companies { company.codes.is_sound() }
  }

  faults = parallel.filled_by(companies.size, position => fault_in(companies[position].codes))
  for fault in faults {
    if fault is some(damage) { fail damage }
  }
}

fn fault_in(codes: Dictionary) -> Damaged? {
  claim result is not none or codes.is_sound()

  codes.check() catch damage { return damage }
  none
}

fn check_indexes(companies: [Company], shortcuts: Shortcuts) fails Damaged {
  proved require every company in companies {
    index.can_index(company.codes, shortcuts, company.index.width)
  }

  claim if succeeds {
    every company in companies {
      company.index.is_sound(company.codes, company.numbers.start, shortcuts)
    }
  }

  verdicts = parallel.filled_by(companies.size, position => {
    company = companies[position]
    company.index.is_right(company.codes, company.numbers.start, shortcuts)
  })

  if verdicts.has(false) { fail :malformed("an index doesn't match its codes") }
}

pub fn Contents.code_count(self) -> Size { @companies.last()?.numbers.end else 0 }

// Most of a query's time is spent waiting for memory. So this walks from the index's first guess
// while that code is still being fetched, and only then sees whether the guess was right.
pub fn Contents.translate(self, amount: Amount, to: Str) -> Amount? fails Unknown {
  claim succeeds == (@entry_for(amount.key()) is not none and @has_company(to))
  claim if succeeds { is_translation(result, amount, to, code => @entry_for(code)) }
  claim if fails :company(name) {
    not @has_company(name) and (name == amount.company or name == to)
  }

  claim if fails :code(code) { code == amount.code and @entry_for(amount.key()) is none }
  claim never panics except [exact_quotient, "deep recursion"]
  claim terminates

  source = @companies[@names.position(amount.company) else fail :company(amount.company)]
  search = source.index.start_search(amount.code)
  target = @companies[@names.position(to) else fail :company(to)]
  proof dictionary.is_in_order(source.codes)

  if source.index.guess(search) is some(hit) {
    source.codes.prefetch(hit.position)
    found = @walk(source, hit, target)
    if source.codes.has_at(hit.position, amount.code) {
      return @convert(amount, source.numbers.start + hit.position, try found, to, target)
    }
  }

  hit = source.index.find(search, source.codes, amount.code) else fail :code(amount.code)
  @convert(amount, source.numbers.start + hit.position, try @walk(source, hit, target), to, target)
}

inline fn Contents.walk(self, source: Company, hit: Hit, target: Company) -> Int? {
  proved require source.is_sound(@rings, @shortcuts), target.is_sound(@rings, @shortcuts)
  proved require source.index.has(hit)
    or (0 <= hit.position < source.codes.count and hit.shortcut == rings.no_shortcut)
  claim rings.is_found(
    result,
    @shortcuts.ring_of,
    source.numbers.start + hit.position,
    target.numbers,
  )
  claim if result is some(found) { target.numbers.start <= found < target.numbers.end }

  found = try @rings.find(source.numbers.start + hit.position, hit.shortcut, target.numbers)
  target.codes.prefetch(found - target.numbers.start)
  @rings.prefetch(found)
  found
}

inline fn Contents.convert(
  self,
  amount: Amount,
  start: Int,
  found: Int,
  to: Str,
  target: Company,
) -> Amount {
  proved require target.is_sound(@rings, @shortcuts),
    target.numbers.start <= found < target.numbers.end
  proved require 0 <= start < @shortcuts.ring_of.size
  claim never panics except [exact_quotient, "deep recursion"]
  claim result.company == to, target.codes.number_of(result.code) == found - target.numbers.start
  claim @entry_at(start) is some(first)
    and @entry_at(found) is some(second)
    and are_same_goods(amount.quantity, first.pack_size, result.quantity, second.pack_size)

  proof dictionary.is_in_order(target.codes)

  Amount {
    company: to,
    code: target.codes.code_at(found - target.numbers.start),
    quantity: amount.quantity.scaled(@pack_size(start), @pack_size(found)),
  }
}

inline fn Contents.pack_size(self, number: Int) -> read Fraction {
  proved require 0 <= number < @shortcuts.ring_of.size
  claim never panics
  claim @entry_at(number)?.pack_size == result

  prove @rings.label_of(number) < @pack_sizes.size

  @pack_sizes[@rings.label(number)]
}

// The claims are written in terms of these definitions, which are never compiled.

pub spec fn Contents.has_company(self, name: Str) -> Bool { @names.position_of(name) is not none }

// This reads the dictionaries and the rings, and owes nothing to an index or a skip link.
pub spec fn Contents.entry_for(self, code: Code) -> Entry? {
  position = try @names.position_of(code.company)
  company = try @companies.get(position)
  number = try company.codes.number_of(code.text)
  @entry_at(company.numbers.start + number)
}

spec fn Contents.entry_at(self, number: Int) -> Entry? {
  ring = try @shortcuts.ring_of.get(number)
  pack_size = try @pack_sizes.get(@rings.label_of(number))
  Entry { ring, pack_size }
}

spec fn Company.is_sound(self, links: Rings, shortcuts: Shortcuts) -> Bool {
  @numbers.start + @codes.count == @numbers.end
    and @numbers.end <= shortcuts.ring_of.size
    and @codes.is_sound()
    and @index.is_sound(@codes, @numbers.start, shortcuts)
    and @numbers.has_no_ring_twice(shortcuts.ring_of)
    and links.lead_to(shortcuts, @numbers)
}
