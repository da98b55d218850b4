// The contents of an image of format 2.
//
//   companies   a varint count, and then each one's name and dictionary, in order of name
//   pack sizes  the distinct ones
//   rings       in which a code's label is the position of its pack size
//   indexes     one for each company, in the same order
//
// A name comes after a varint size. Numbers of a fixed size are little-endian. The codes are
// numbered from 0, through one dictionary after another.

import cursor { Cursor }
import leb128
import parallel
import ./damage { Damaged }
import ./dictionary { Dictionary }
import ./fraction { Fraction }
import ./index { Hit, Index, PositionWidth, shortcut_width }
import ./names { Names }
import ./pack_sizes
import ./rings { Cycles, Rings, Span }
import ./statement { Amount, Unknown }

// A company's name, and its encoded dictionary.
pub data Catalog { company: Str, dictionary: List<u8> }

// `labels` has the position of each code's pack size, for one ring after another.
pub data Items { cycles: Cycles, pack_sizes: List<Fraction>, labels: List<u32> }

pub fn write(edit image: List<u8>, take catalogs: List<Catalog>, take items: Items) {
  // This is usually more than enough, and the part that isn't written takes no memory.
  image.reserve(catalogs.sum(catalog => catalog.dictionary.size) + 20 * items.labels.size)
  start = image.size
  leb128.put(edit image, u64(catalogs.size))
  for catalog in take catalogs {
    cursor.put_length_prefixed(edit image, catalog.company)
    image.extend(catalog.dictionary)
  }

  counts: List<Int> = reread(image[start..]).map(codes => Int(codes.count))
  width = position_width(counts)
  spans = rings.spans_for(counts, shortcut_width(width))
  Items { cycles, pack_sizes: sizes, labels } = take items
  pack_sizes.write(edit image, sizes)
  shortcuts = rings.write(edit image, cycles, labels, spans, shortcut_width(width))

  var bounds: List<Int> = [0]
  for company, count in counts { bounds.push(bounds[company] + index.byte_size(u32(count))) }
  indexes_start = image.size
  image.grow_by(bounds[counts.size], 0)
  image.edit_split(indexes_start, (edit written, edit indexes) => {
    dictionaries = reread(written[start..])
    parallel.parts(edit indexes, bounds, (company, edit slots) => {
      index.fill(edit slots, dictionaries[company], spans[company].start, shortcuts, width)
    })
  })
}

fn reread(written: [u8]) -> List<Dictionary> {
  var input = cursor.new(written)
  listed = read_dictionaries(edit input) catch _ { panic("what was just written can be read") }
  listed.map(pair => pair.1)
}

fn position_width(counts: [Int]) -> PositionWidth { (counts.max() else 0).bit_width() }

fn read_dictionaries(edit input: Cursor) -> List<(Str, Dictionary)> {
  var listed = List<(Str, Dictionary)>()
  for _ in 0..input.varint_size() {
    name = input.length_prefixed().utf8() else fail Damaged.malformed("a name isn't UTF-8")
    listed.push((name, Dictionary.read(edit input)))
  }

  listed
}

type Company { numbers: Span, index: Index, codes: Dictionary }

pub type Contents {
  names: Names,
  companies: List<Company>,
  pack_sizes: List<Fraction>,
  rings: Rings,
}

// Reads the contents at a cursor, and checks all that a query relies on.
pub fn Contents.read(edit input: Cursor) -> Contents {
  listed = read_dictionaries(edit input)
  counts: List<Int> = listed.map(pair => Int(pair.1.count))
  width = position_width(counts)
  spans = rings.spans_for(counts, shortcut_width(width))
  sizes = pack_sizes.read_all(edit input)
  links = Rings.read(edit input)

  var named = Names(), companies = List<Company>()
  for position, (name, codes) in listed {
    if named.position(name) is not none { fail Damaged.malformed("two companies have one name") }
    _ = named.add(name)
    slots = input.bytes(index.byte_size(codes.count))
    companies.push(Company { numbers: spans[position], index: Index { slots, width }, codes })
  }

  (shortcuts, _) = parallel.both_complete(
    () => links.check(spans, sizes.size, shortcut_width(width)),
    () => parallel.each_index(companies.size, position => companies[position].codes.check()),
  )

  parallel.each_index(companies.size, position => {
    company = companies[position]
    if not company.index.is_right(company.codes, company.numbers.start, shortcuts) {
      fail Damaged.malformed("an index doesn't match its codes")
    }
  })

  Contents { names: named, companies, pack_sizes: sizes, rings: links }
}

pub fn Contents.code_count(self) -> Size { @companies.last()?.numbers.end else 0 }

// Most of a query's time is spent waiting for memory. So this walks from the index's first guess
// while that code is still being fetched, and only then sees whether the guess was right.
pub fn Contents.translate(self, amount: Amount, to: Str) -> Amount? fails Unknown {
  source = @companies[@names.position(amount.company) else fail :company(amount.company)]
  search = source.index.start_search(amount.code)
  target = @companies[@names.position(to) else fail :company(to)]

  if source.index.guess(search) is some(hit) {
    source.codes.prefetch(hit.position)
    found = @walk(source, hit, target)
    if source.codes.has_at(hit.position, amount.code) {
      return @convert(amount, source.numbers.start + hit.position, try found, to, target)
    }
  }

  hit = source.index.find(search, source.codes, amount.code) else fail :code(amount.code)
  @convert(amount, source.numbers.start + hit.position, try @walk(source, hit, target), to, target)
}

inline fn Contents.walk(self, source: Company, hit: Hit, target: Company) -> Int? {
  found = try @rings.find(source.numbers.start + hit.position, hit.shortcut, target.numbers)
  target.codes.prefetch(found - target.numbers.start)
  @rings.prefetch(found)
  found
}

inline fn Contents.convert(
  self,
  amount: Amount,
  start: Int,
  found: Int,
  to: Str,
  target: Company,
) -> Amount {
  Amount {
    company: to,
    code: target.codes.code_at(found - target.numbers.start),
    quantity: amount.quantity.scaled(@pack_size(start), @pack_size(found)),
  }
}

inline fn Contents.pack_size(self, number: Int) -> read Fraction {
  @pack_sizes[@rings.label(number)]
}
