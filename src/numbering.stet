// Puts what a builder has collected into an image's order, which shows no trace of the statements'.
// Companies, and batches of rings, are worked on in parallel.

import parallel
import ./code_id { CodeId }
import ./code_table { CodeTable }
import ./collections { position_or_add }
import ./contents { Catalog, Items }
import ./dictionary
import ./forest { Forest }
import ./fraction { Fraction }
import ./names { Names }
import ./ratio { Ratio }
import ./rings { Cycles, Ring, lookahead }
import ./scale { Scale }
import ./sorting

const rings_in_batch = 4096

// Sorts the codes by company and then by code. Returns the catalogs, and the codes in that order.
pub fn sort_codes(companies: Names, codes: CodeTable) -> (List<Catalog>, List<CodeId>) {
  with_codes = List.filled_by(companies.size(), n => n).filter(n => codes.count_for(n) > 0)
  by_name = with_codes.sorted_by(n => companies.at(n))
  var bounds: List<Int> = [0], places = List.filled(companies.size(), 0)
  for rank, company in by_name {
    places[company] = bounds[rank]
    bounds.push(bounds[rank] + codes.count_for(company))
  }

  var order = List.filled(codes.size(), CodeId(0))
  codes.each_code(id => {
    edit place = places[codes.company_of(id)]
    order[place] = id
    place += 1
  })

  var dictionaries =
    parallel.map_parts(edit order, bounds, (_, edit ids) => { sort_company(codes, edit ids) })

  catalogs = List.filled_by(by_name.size, rank => {
    Catalog { company: companies.at(by_name[rank]), dictionary: dictionaries[rank].take() }
  })

  (catalogs, order)
}

// Sorts one company's codes, and returns their dictionary.
fn sort_company(codes: CodeTable, edit ids: [CodeId]) -> List<u8> {
  // Copied side by side, they stay in the cache while they're sorted.
  var text = "", bounds = List.filled(ids.size + 1, 0)
  for position, id in ids {
    codes.prefetch(ids.get(position + lookahead) else id)
    text.add(codes.code_of(id))
    bounds[position + 1] = text.size
  }

  positions = sorting.order_of(text, bounds)
  ids.copy_from(positions.map(position => ids[position]))
  dictionary.encode(positions.map(position => text[bounds[position]..bounds[position + 1]]))
}

pub fn find_items(codes: CodeTable, forest: Forest, take order: List<CodeId>) -> Items {
  cycles = find_cycles(forest, order)
  var labels = group_by_ring(cycles, order)

  // Each batch turns its codes into labels of its own, which are then merged.
  var bounds: List<Int> = [0]
  for batch in cycles.rings.chunks(rings_in_batch) {
    bounds.push(bounds[bounds.size - 1] + batch.sum(ring => Int(ring.size)))
  }

  batches = parallel.map_parts(edit labels, bounds, (batch, edit members) => {
    label_batch(codes, forest, cycles.rings.chunk_up_to(batch, rings_in_batch), edit members)
  })

  var merged = Labels {}
  renamed = batches.map(sizes => sizes.map(size => merged.label(size)))
  parallel.parts(edit labels, bounds, (batch, edit part) => {
    for edit label in part { label = renamed[batch][label] }
  })

  Items { cycles, pack_sizes: merged.sizes.keys(), labels }
}

fn find_cycles(forest: Forest, order: [CodeId]) -> Cycles {
  (item_of_group, item_count) = forest.number_items()
  var ring_of = List.filled(order.size, u32(0))
  ring_of.parallel_chunks(1 << 16, (start, edit chunk) => {
    for offset, id in order[start..][..chunk.size] { chunk[offset] = forest.group_of(id) }
    for edit group in chunk { group = item_of_group[group] }
  })

  unseen = u32.max_value()
  var rings = List<Ring>(), ring_of_item = List.filled(item_count, unseen)
  for number in 0..ring_of.size {
    edit ring = ring_of_item[ring_of[number]]
    if ring == unseen {
      ring = u32(rings.size)
      rings.push(Ring { lowest: u32(number), size: 0 })
    }

    rings[ring].size += 1
    ring_of[number] = ring
  }

  Cycles { rings, ring_of }
}

// Returns the first ring's codes in order, then the second's, and so on.
fn group_by_ring(cycles: Cycles, take order: List<CodeId>) -> List<CodeId> {
  var end = u32(0), members = List.filled(order.size, CodeId(0))
  var places = cycles.rings.map(ring => replace(edit end, end + ring.size))
  for number, ring in cycles.ring_of {
    if number + 2 * lookahead < order.size {
      places.prefetch(cycles.ring_of[number + 2 * lookahead])
      members.prefetch(places[cycles.ring_of[number + lookahead]])
    }

    members[places[ring]] = order[number]
    places[ring] += 1
  }

  members
}

// Replaces each code with the position of its pack size in the result.
fn label_batch(
  codes: CodeTable,
  forest: Forest,
  rings: [Ring],
  edit members: [u32],
) -> List<Fraction> {
  groups = members.map(id => forest.group_of(id))
  var labels = Labels {}, sizes = List<Ratio>(), start = 0
  for ring in rings {
    sizes.clear()
    for at in start..start + ring.size {
      if at + lookahead < members.size {
        codes.prefetch(members[at + lookahead])
        forest.prefetch(groups[at + lookahead])
      }

      sizes.push(forest.place_of(members[at], groups[at], codes.pack_size(members[at])).size)
    }

    labels.label_ring(sizes, edit members[start..])
    start += ring.size
  }

  labels.sizes.keys()
}

// Returns the largest unit that makes a ring's pack sizes whole, so that most items share the same
// few. If they wouldn't then fit in Ints, it's the first code's. One of the sizes has to be 1.
fn unit_for(sizes: [Ratio]) -> Ratio {
  if common_denominator(sizes) is some(parts) { :small(1, parts) } else { sizes[0] }
}

fn common_denominator(sizes: [Ratio]) -> Int? {
  var parts = 1
  for size in sizes {
    scaled = size.times(:small(parts, 1))
    if scaled.to_int() is none {
      parts = try parts.checked_mul((try scaled.fraction().small_terms()).1)
    }
  }

  if sizes.all(size => size.times(:small(parts, 1)) is :small(_, _)) { parts } else { none }
}

// Numbers distinct pack sizes in the order that they come. `small` has 1 more than the label of
// each small whole size that has come.
type Labels { sizes: Set<Fraction> = Set(), small: [u32; 256] = [0; 256] }
  claim every whole in 1..256 {
    @small[whole] == 0 or @size_of(@small[whole] - 1) == Scale.of(whole, 1)
  }
  claim every method {
    every label in 0..old @sizes.size { @size_of(label) == (old self).size_of(label) }
  }

spec fn Labels.size_of(self, label: Int) -> Scale? {
  if 0 <= label < @sizes.size { @sizes.key_at(label).value() } else { none }
}

inline fn Labels.label_ring(edit self, sizes: [Ratio], edit labels: [u32]) {
  // Whatever unit is chosen, the labels' sizes are in the same proportions as the given ones.
  claim any unit: Scale {
    every place, size in sizes {
      place < labels.size and @size_of(labels[place]) == size.value().over(unit)
    }
  }

  unit = unit_for(sizes)
  for place, size in sizes {
    invariant every done in 0..place {
      done < labels.size and @size_of(labels[done]) == sizes[done].value().over(unit.value())
    }

    labels[place] = @label_ratio(size.over(unit))
  }
}

fn Labels.label(edit self, size: Fraction) -> u32 {
  claim @size_of(result) == size.value()

  u32(position_or_add(edit @sizes, size))
}

inline fn Labels.label_ratio(edit self, size: Ratio) -> u32 {
  claim @size_of(result) == size.value()

  whole = size.to_int() else return @label(size.fraction())
  if whole >= @small.size { return @label(Fraction(whole)) }
  if @small[whole] == 0 { @small[whole] = @label(Fraction(whole)) + 1 }
  @small[whole] - 1
}
