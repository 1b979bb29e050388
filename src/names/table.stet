// A hash table that finds a name's position in its input. It's built on all cores.
import masks
import parallel
import ./hashing {
  Locator, hash_of, hash_part, index_of, offset_of, place_bits, points_into, shard_count, shard_of,
}
import ./packer { HashedPage }
import ./pages { Page, end_mark, names_in }

// A locator in the table, or 0. The page's number has pushed out the top of the hash.
type Slot = u64

// A bucket is a cache line. It fills from the front, and overflows into the next in its shard.
const bucket_size = 8
const names_per_bucket = 6
type Bucket = [Slot; bucket_size]

// Where to start looking, among a shard's buckets.
inline fn home_of(locator: Locator, bucket_count: Int) -> Int {
  Int(hash_part(locator).mul_high(u64(bucket_count)))
}

// How a slot's top bits are divided between its page's number and the hash, which is its *tag*.
type Layout { page_bits: Int } where 0 <= page_bits < 64 - place_bits

// A tag's top bit is always set, so no tag matches an empty slot.
inline fn Layout.tag_for(self, locator: Locator) -> u64 {
  (hash_part(locator) <<% @page_bits) | (1 << 63)
}

inline fn Layout.page_of(self, slot: Slot) -> Int {
  Int(slot >> place_bits) & ((1 << @page_bits) - 1)
}

inline fn Layout.slot_for(self, locator: Locator, page: Int) -> Slot {
  proved require 0 <= page < 1 << @page_bits
  claim @page_of(result) == page
  claim index_of(result) == index_of(locator) and offset_of(result) == offset_of(locator)

  @tag_for(locator) | (u64(page) << place_bits) | (locator % (1 << place_bits))
}

// A bit for each slot that has this tag.
inline fn Layout.matches(self, bucket: Bucket, tag: u64) -> u64 {
  tag_mask = u64.max_value() <<% (place_bits + @page_bits)
  var found: u64 = 0
  for k in 0..bucket_size {
    found |= if bucket[k] & tag_mask == tag { u64(1) << k } else { 0 }
  }

  found
}

// An input's pages and their locators, from which its table is built. The locators are in one list,
// since freeing many small ones from between the pages would break up the huge pages of memory that
// hold those.
pub type Register {
  pages: List<Page> = [],
  locators: List<Locator> = [],
  first_positions: List<Int> = [0],
  shard_starts: List<[u32; shard_count + 1]> = [],
}
  claim are_numbered(@pages, @first_positions) and @first_positions[@pages.size] == @locators.size
  claim every number, page in @pages {
    @first_positions[number + 1] <= @locators.size
      and every at in @first_positions[number]..@first_positions[number + 1] {
        points_into(page.names, @locators[at])
      }
  }

// Whether these count the names before each page, and then all of them.
spec fn are_numbered(pages: [Page], first_positions: [Int]) -> Bool {
  first_positions.size == pages.size + 1
    and first_positions[0] == 0
    and every number, page in pages {
      page.names.size > 0
        and first_positions[number] >= 0
        and first_positions[number + 1] == first_positions[number] + page.names.size
    }
}

proof fn finds_by_page(pages: [Page], first_positions: [Int], number: Int) {
  require are_numbered(pages, first_positions), 0 <= number < pages.size
  claim every index, name in pages[number].names {
    names_in(pages).get(first_positions[number] + index) == name
  }

  prove every count in 0..pages.size + 1 { names_in(pages[..count]).size == first_positions[count] }
}

pub fn Register.new() -> Register { Register {} }

pub fn Register.add_page(edit self, take hashed: HashedPage) {
  claim names_in(@pages) == names_in(old @pages) + hashed.page.names

  @locators.extend(hashed.locators)
  @first_positions.push(@locators.size)
  @shard_starts.push(hashed.shard_starts)
  @pages.push(hashed.page)
}

inline fn Register.in_shard(self, page: Int, shard: Int) -> [Locator] {
  claim 0 <= page < @pages.size
    and every locator in result { points_into(@pages[page].names, locator) }

  locators = @locators[@first_positions[page]..@first_positions[page + 1]]
  locators[@shard_starts[page][shard]..@shard_starts[page][shard + 1]]
}

pub type Table {
  pub readonly pages: List<Page>,
  internal readonly first_positions: List<Int>,
  seed: u64,
  layout: Layout,
  buckets: List<Bucket>,
  shard_starts: [Int; shard_count + 1],
}
  claim are_numbered(@pages, @first_positions) and are_buckets(@buckets, @pages, @layout)

spec fn is_slot(slot: Slot, pages: [Page], layout: Layout) -> Bool {
  opaque

  claim if slot == 0 and every page in pages { page.names.size > 0 } { result }

  if pages.get(layout.page_of(slot)) is some(page) { points_into(page.names, slot) }
}

spec fn are_buckets(buckets: [Bucket], pages: [Page], layout: Layout) -> Bool {
  every bucket in buckets {
    every slot in bucket { is_slot(slot, pages, layout) }
  }
}

// Whether the name is the one at this position. That's not known of a name with a tab, which no
// word of an input has.
pub spec fn Table.has_name(self, position: Int, name: [u8]) -> Bool {
  name.has(end_mark) or names_in(@pages).get(position) == name
}

pub fn Table.into_pages(take self) -> List<Page> { @pages }

// Returns none if a name is repeated. `seed` is the one that the pages were made with.
pub fn Table.of(take register: Register, seed: u64) -> Table? {
  claim if result is some(table) { table.pages == register.pages }

  (table, repeats) = Table.with_repeats(register, seed)
  if repeats.is_empty() { table } else { none }
}

// The positions of a name that has come up before, and of its first appearance.
internal data Repeat { position: Int, first: Int }

// The repeats stay in the table's pages, but a lookup only finds a name's first appearance.
internal fn Table.with_repeats(take register: Register, seed: u64) -> (Table, List<Repeat>) {
  claim result.0.pages == register.pages

  var names_before = [0; shard_count + 1]
  for starts in register.shard_starts {
    for shard, start in starts { names_before[shard] += start }
  }

  // Each shard gets a spare bucket, so that a search always ends at an empty slot.
  var shard_starts = [0; shard_count + 1]
  for shard in 0..shard_count {
    count = names_before[shard + 1] - names_before[shard]
    shard_starts[shard + 1] = shard_starts[shard] + count / names_per_bucket + 1
  }

  layout = Layout { page_bits: u64(register.pages.size).bit_width() }
  var buckets = List.filled(shard_starts[shard_count], [u64(0); bucket_size])
  repeats = parallel.map_parts(edit buckets, shard_starts, (shard, edit own) => {
    fill_shard(edit own, shard, register, layout)
  })

  Register { pages, first_positions, .. } = take register
  (Table { pages, first_positions, seed, layout, buckets, shard_starts }, repeats.join([]))
}

// Returns the repeats, which get no slots. A shard's locators come in their names' order.
simd fn fill_shard(
  edit buckets: [Bucket],
  shard: Int,
  register: Register,
  layout: Layout,
) -> List<Repeat> {
  proved require register.pages.size <= 1 << layout.page_bits
  claim are_buckets(buckets, register.pages, layout)

  pages = register.pages[..]

  // They're empty already, but this brings them into the cache in order.
  buckets.fill([0; bucket_size])
  var counts = List.filled(buckets.size, u8(0)), repeats = List<Repeat>()
  for page in 0..pages.size {
    if page + 4 < pages.size {
      register.shard_starts[page + 4].prefetch(shard)
      upcoming = register.in_shard(page + 2, shard)
      for at in 0..upcoming.size + 7 by 8 { upcoming.prefetch(at) }
    }

    for locator in register.in_shard(page, shard) {
      tag = layout.tag_for(locator)
      var at = home_of(locator, buckets.size), first: Int? = none
      loop {
        var found = layout.matches(buckets[at], tag)
        while found != 0 {
          other = buckets[at][masks.first_set_bit(found)]
          other_name = pages[layout.page_of(other)].name_at(offset_of(other))
          if pages[page].has_at(offset_of(locator), other_name) {
            first = register.first_positions[layout.page_of(other)] + index_of(other)
          }

          found = masks.clear_first_set_bit(found)
        }

        if counts[at] < bucket_size { break }
        at = if at + 1 == buckets.size { 0 } else { at + 1 }
      }

      if first is some(earlier) {
        repeats.push(Repeat {
          position: register.first_positions[page] + index_of(locator),
          first: earlier,
        })

        continue
      }

      slot = layout.slot_for(locator, page)
      prove points_into(pages[page].names, slot) and is_slot(slot, pages, layout)
      buckets[at][counts[at]] = slot
      counts[at] += 1
    }
  }

  repeats
}

inline fn Table.home_of(self, hash: u64) -> Int {
  start = @shard_starts[shard_of(hash)]
  start + home_of(hash, @shard_starts[shard_of(hash) + 1] - start)
}

// The name's position, if it's the one in this slot.
inline fn Table.confirm(self, slot: Slot, name: [u8]) -> Int? {
  proved require is_slot(slot, @pages, @layout)
  claim if result is some(position) { @has_name(position, name) }

  page = @layout.page_of(slot)
  if not @pages[page].has_at(offset_of(slot), name) { return none }
  proof finds_by_page(@pages, @first_positions, page)
  @first_positions[page] + index_of(slot)
}

pub fn Table.position_of(self, name: [u8]) -> Int? {
  claim if result is some(position) { @has_name(position, name) }

  @find(name, hash_of(name, @seed))
}

fn Table.find(self, name: [u8], hash: u64) -> Int? {
  claim if result is some(position) { @has_name(position, name) }

  shard = shard_of(hash)
  var at = @home_of(hash)
  loop {
    var found = @layout.matches(@buckets[at], @layout.tag_for(hash))
    while found != 0 {
      slot = @buckets[at][masks.first_set_bit(found)]
      if @confirm(slot, name) is some(position) { return position }
      found = masks.clear_first_set_bit(found)
    }

    if @buckets[at][bucket_size - 1] == 0 { return none }
    at = if at + 1 == @shard_starts[shard + 1] { @shard_starts[shard] } else { at + 1 }
  }
}

// The bucket's first slot with the hash's tag, which is nearly always the right one, or else 0.
inline fn Table.likely_slot(self, hash: u64, bucket: Int) -> Slot {
  claim is_slot(result, @pages, @layout)

  found = @layout.matches(@buckets[bucket], @layout.tag_for(hash))
  @buckets[bucket][masks.first_set_bit(found) % bucket_size] * u64(found != 0)
}

inline fn Table.prefetch_name(self, slot: Slot, size: Size) {
  bytes = @pages[@layout.page_of(slot)].bytes[..]
  bytes.prefetch(offset_of(slot))
  bytes.prefetch(offset_of(slot) + size)
}

const batch_size = 256

// Adds each name's position to `positions`, or returns false if one isn't there.
//
// A lookup misses the cache for its bucket and again for its name. So each step is taken for a
// whole batch, and the prefetches have loops to themselves, where the most of them can overlap.
pub simd fn Table.find_all(self, names: [[u8]], edit positions: List<u32>) -> Bool {
  claim if result { @adds_positions(old positions, positions, names) }

  var hashes = [u64(0); batch_size], slots = [u64(0); batch_size], done = 0
  while done < names.size {
    batch = names[done..].first_items(batch_size)
    for at, name in batch { hashes[at] = hash_of(name, @seed) }
    @find_likely_slots(hashes[..batch.size], edit slots)
    for at, name in batch {
      if slots[at] != 0 { @prefetch_name(slots[at], name.size) }
    }

    for at, name in batch {
      likely = if slots[at] != 0 { @confirm(slots[at], name) } else { none }
      positions.push(u32(likely else @find(name, hashes[at]) else return false))
    }

    done += batch.size
  }

  true
}

// Whether `after` is `before` and then the position of each name.
pub spec fn Table.adds_positions(self, before: [u32], after: [u32], names: [List<u8>]) -> Bool {
  before.is_prefix_of(after)
    and after.size == before.size + names.size
    and every at, name in names { @has_name(after[before.size + at], name) }
}

// Looks in each hash's home, and then in the next few buckets for those that have overflowed.
inline fn Table.find_likely_slots(self, hashes: [u64], edit slots: [Slot; batch_size]) {
  proved require every slot in slots { is_slot(slot, @pages, @layout) }
  claim every slot in slots { is_slot(slot, @pages, @layout) }

  var unfound = [(u32(0), u32(0)); batch_size], count = hashes.size
  for at, hash in hashes { unfound[at] = (u32(at), u32(@home_of(hash))) }
  for _ in 0..4 {
    for (_, bucket) in unfound[..count] { @buckets[bucket].prefetch(0) }
    for position in 0..replace(edit count, 0) {
      (at, bucket) = unfound[position]
      slots[at] = @likely_slot(hashes[at], bucket)
      unfound[count] = (at, bucket + 1)
      count += Int((slots[at] == 0) & (bucket + 1 < @buckets.size))
    }
  }
}
