// The contents of an image of format 1, which is still read but no longer written.
//
//   companies   a varint count, and then each one's name and dictionary, in order of name
//   pack sizes  the distinct ones
//   rings       in which a code's label is the position of its pack size
//
// A name comes after a varint size. Numbers of a fixed size are little-endian. The codes are
// numbered from 0, through one dictionary after another.

import cursor { Cursor }
import ../damage { Damaged }
import ../fraction { Fraction, exact_quotient }
import ../pack_sizes
import ../statement { Amount, Code, Unknown }
import ../translation { Entry, are_same_goods, is_translation }
import ./dictionary { Dictionary }
import ./rings { Rings, Span, are_consecutive }

type Company { numbers: Span, codes: Dictionary }

pub type Contents { companies: Map<Text, Company>, pack_sizes: List<Fraction>, rings: Rings }
  claim every size in @pack_sizes { size.top() > 0 }
  claim @rings.is_sound(), @rings.has_labels_below(@pack_sizes.size)
  claim every _, company in @companies {
    company.is_sound() and company.numbers.has_no_ring_twice(@rings.lowest)
  }

pub fn Contents.read(edit input: Cursor) -> Contents {
  (companies, spans) = read_companies(edit input)
  sizes = pack_sizes.read_all(edit input)
  links = Rings.read(edit input, spans, sizes.size)
  Contents { companies, pack_sizes: sizes, rings: links }
}

fn read_companies(edit input: Cursor) -> (Map<Text, Company>, List<Span>) {
  claim if succeeds { are_listed(result.0, result.1) }

  var companies = Map<Text, Company>(), spans = List<Span>()
  for _ in 0..input.varint_size() {
    name = input.length_prefixed().utf8() else fail Damaged.malformed("a name isn't UTF-8")
    if companies.has(name) { fail Damaged.malformed("two companies have one name") }
    codes = Dictionary.read(edit input)
    start = spans.last()?.end else 0
    numbers = Span { start, end: start + codes.count }
    companies[name] = Company { numbers, codes }
    spans.push(numbers)
  }

  (companies, spans)
}

pub fn Contents.code_count(self) -> Size {
  @companies.map((_, company) => company.numbers.end).last() else 0
}

pub fn Contents.translate(self, amount: Amount, to: Str) -> Amount? fails Unknown {
  claim succeeds == (@entry_for(amount.key()) is not none and @has_company(to))
  claim if succeeds { is_translation(result, amount, to, code => @entry_for(code)) }
  claim if fails :company(name) {
    not @has_company(name) and (name == amount.company or name == to)
  }

  claim if fails :code(code) { code == amount.code and @entry_for(amount.key()) is none }
  claim never panics except [exact_quotient, "deep recursion"]
  claim terminates

  source = @companies.get(amount.company) else fail :company(amount.company)
  target = @companies.get(to) else fail :company(to)
  position = source.codes.find(amount.code) else fail :code(amount.code)

  proof dictionary.is_in_order(target.codes)
  start = source.numbers.start + position
  found = try @rings.find(start, target.numbers)
  code = target.codes.code_at(found - target.numbers.start)
  prove target.codes.number_of(code) == found - target.numbers.start

  (ours, theirs) = (@pack_size(start), @pack_size(found))
  quantity = amount.quantity.scaled(ours, theirs)
  prove are_same_goods(amount.quantity, ours, quantity, theirs)
  Amount { company: to, code, quantity }
}

fn Contents.pack_size(self, number: Int) -> read Fraction {
  proved require 0 <= number < @rings.lowest.size
  claim never panics
  claim @entry_at(number)?.pack_size == result

  prove @rings.label_of(number) < @pack_sizes.size

  @pack_sizes[@rings.label(number)]
}

// The claims are written in terms of these definitions, which are never compiled.

pub spec fn Contents.has_company(self, name: Str) -> Bool { @companies.has(name) }

pub spec fn Contents.entry_for(self, code: Code) -> Entry? {
  company = try @companies.get(code.company)
  number = try company.codes.number_of(code.text)
  @entry_at(company.numbers.start + number)
}

spec fn Contents.entry_at(self, number: Int) -> Entry? {
  ring = try @rings.lowest.get(number)
  pack_size = try @pack_sizes.get(@rings.label_of(number))
  Entry { ring, pack_size }
}

spec fn Company.is_sound(self) -> Bool {
  @numbers.end == @numbers.start + @codes.count and @codes.is_sound()
}

spec fn are_listed(companies: Map<Text, Company>, spans: [Span]) -> Bool {
  are_consecutive(spans)
    and every _, company in companies { company.is_sound() and spans.has(company.numbers) }
}
