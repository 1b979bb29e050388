// The names in an input, and a hash table that finds a name's position among them.
//
// Names are kept in *pages*, which each core fills for itself. A hash only says where to look:
// every match is confirmed byte for byte.
import masks
import parallel

// A page's names all start in its first `max_page_size` bytes, and each takes at least two.
const offset_bits = 18
const index_bits = offset_bits - 1
const place_bits = offset_bits + index_bits
pub const max_page_size = 1 << offset_bits

// This follows each name. No name can have one, and it's what a list needs there.
const end_mark: u8 = '\t'

// The table is built in shards, each of which should fit in one core's cache.
const shard_bits = 7
const shard_count = 1 << shard_bits

// From the top, an entry has part of a name's hash, and then its index and offset in its page.
type Entry = u64

// An entry in the table, or 0. The page's number has pushed out the top of the hash.
type Slot = u64

// A bucket is a cache line. It fills from the front, and overflows into the next in its shard.
const bucket_size = 8
const names_per_bucket = 6
type Bucket = [Slot; bucket_size]

pub type Page {
  bytes: List<u8>,

  // The size of each name with its end mark, or 0 if that's too large.
  widths: List<u8>,

  pub readonly names: ProofOnly<List<List<u8>>>,
}
  claim holds_names(@bytes, @names) and @widths.size == @names.size
  claim every index, width in @widths { width == 0 or width == @names[index].size + 1 }

// Where this name starts, if each has an end mark after it.
spec fn start_of(index: Int, names: [List<u8>]) -> Int {
  decreases index
  claim result >= 0

  if 0 < index <= names.size { start_of(index - 1, names) + names[index - 1].size + 1 } else { 0 }
}

spec fn holds_names(bytes: [u8], names: [List<u8>]) -> Bool {
  start_of(names.size, names) == bytes.size and every index, name in names {
    start = start_of(index, names)
    start + name.size < bytes.size
      and bytes[start..start + name.size] == name
      and bytes[start + name.size] == end_mark
      and name.size > 0
      and not name.has(end_mark)
  }
}

// Whether the entry or slot has the index and the offset of one of these names.
spec fn points_into(names: [List<u8>], entry: u64) -> Bool {
  opaque
  index_of(entry) < names.size and offset_of(entry) == start_of(index_of(entry), names)
}

// A page with its entries, which are sorted by shard.
pub type Packed {
  pub readonly page: Page,
  entries: List<Entry>,
  shard_starts: [u32; shard_count + 1],
}
  claim @entries.size == @page.names.size > 0
    and every entry in @entries { points_into(@page.names, entry) }

pub fn Page.count(self) -> Size { @widths.size }

// The average size of a name with its tab.
pub fn Page.mean_width(self) -> Int { @bytes.size.ceil_div(max(@count(), 1)) }

pub fn Page.list(self) -> List<[u8]> {
  claim result == @names

  var all = List<[u8]>(), start = 0
  for index in 0..@count() {
    invariant start == start_of(index, @names) and all == @names[..index]

    width = @width_of(index, start)
    all.push(@bytes[start..start + width - 1])
    start += width
  }

  all
}

// Every name on these pages, in order.
pub fn all_names(pages: [Page]) -> List<[u8]> {
  claim result == names_in(pages)

  pages.flat_map(page => page.list())
}

// The name at this position among them all.
pub fn name_of(pages: [Page], position: Int) -> [u8] {
  var first = 0
  for page in pages {
    if position < first + page.count() { return page.list()[position - first] }
    first += page.count()
  }

  panic("the position is a name's")
}

// A name's index in its page, and where it starts.
pub type Place { pub readonly index: u32, start: u32 }

pub spec fn Page.has_places(self, places: [Place]) -> Bool {
  every place in places {
    place.index < @names.size and place.start == start_of(place.index, @names)
  }
}

// The positions whose flag is the wanted one, in order.
pub spec fn indexes_where(flags: [Bool], wanted: Bool) -> List<Int> {
  range_list(0, flags.size).filter(index => flags[index] == wanted)
}

// Picks out the names whose flag is the wanted one, with no branch, as one would be hard to
// predict.
pub inline fn Page.places_where(self, flags: [Bool], wanted: Bool) -> List<Place> {
  require flags.size == @count()
  claim @has_places(result)
    and result.map(place => Int(place.index)) == indexes_where(flags, wanted)

  var places = List.filled(@count(), Place { index: 0, start: 0 }), count = 0, start = 0
  for index, flag in flags {
    invariant places[..count].map(place => Int(place.index))
      == range_list(0, index).filter(done => flags[done] == wanted)

    places[count] = Place { index: u32(index), start: u32(start) }
    count += Int(flag == wanted)
    start += @width_of(index, start)
  }

  places.truncate(count)
  places
}

// The name in one of these places, with a tab after it. It prefetches a later one.
pub inline fn Page.with_tab(self, places: [Place], at: Size) -> [u8] {
  from self
  proved require @has_places(places)
  claim at < places.size and result == @names[places[at].index] + ['\t']

  if at + 16 < places.size {
    @bytes.prefetch(places[at + 16].start)
    @bytes.prefetch(Int(places[at + 16].start) + 64)
  }

  Place { index, start } = places[at]
  @bytes[start..start + @width_of(index, start)]
}

inline fn Page.width_of(self, index: Size, offset: Int) -> Int {
  proved require index < @names.size and offset == start_of(index, @names)
  claim result == @names[index].size + 1

  if @widths[index] > 0 { @widths[index] } else { @name_at(offset).size + 1 }
}

fn Page.name_at(self, offset: Int) -> [u8] { @bytes[offset..].cut(end_mark).0 }

inline fn Page.has_at(self, offset: Int, name: [u8]) -> Bool {
  claim result
    == (offset + name.size < @bytes.size
      and @bytes[offset + name.size] == end_mark
      and @bytes[offset..offset + name.size] == name)

  end = offset + name.size
  end < @bytes.size and @bytes[end] == end_mark and are_same(@bytes[offset..end], name)
}

// Most URLs take three vectors, which may overlap, with no call or loop.
inline fn are_same(one: [u8], other: [u8]) -> Bool {
  require one.size == other.size
  claim result == (one == other)

  if not (32 <= one.size <= 96) { return one == other }
  (middle, last) = ((one.size - 32) / 2, one.size - 32)
  masks.bitmask_x32(k => {
    (one[k] ^ other[k]) | (one[middle + k] ^ other[middle + k]) | (one[last + k] ^ other[last + k])
      == 0
  }) == u32.max_value()
}

pub type PageSize = Int where 1 <= it <= max_page_size

// Packs names into pages. The allocator rounds other sizes up, so it fills each to a power of two.
pub type Packer {
  seed: u64,
  page_size: PageSize,
  finished: List<Packed> = [],
  bytes: List<u8> = [],

  // The hash of each name in `bytes`, and where it starts.
  listed: List<(u64, Int)> = [],
  unfinished: ProofOnly<List<List<u8>>> = proof_only([]),
}
  claim holds_names(@bytes, @unfinished) and @listed.size == @unfinished.size
  claim every index, (_, start) in @listed {
    start == start_of(index, @unfinished) and 2 * index <= start < max_page_size
  }
  claim 2 * @listed.size <= @bytes.size

pub spec fn names_of(pages: [Packed]) -> List<List<u8>> {
  pages.flat_map(packed => packed.page.names)
}

// All that it has been given.
pub spec fn Packer.names(self) -> List<List<u8>> { names_of(@finished) + @unfinished }

pub fn Packer.new(seed: u64, page_size: PageSize) -> Packer { Packer { seed, page_size } }

pub simd fn Packer.add_all(edit self, names: [[u8]]) {
  proved require every name in names { name.size > 0 and not name.has(end_mark) }
  claim @names() == (old self).names() + names

  for name in names {
    if @bytes.size + name.size >= @page_size { @end_page() }
    @add(name)
  }
}

inline fn Packer.add(edit self, name: [u8]) {
  proved require name.size > 0 and not name.has(end_mark) and @bytes.size < max_page_size
  claim @names() == (old self).names() + [name]

  proof keeps_starts(@unfinished, name)
  if @bytes.is_empty() { @bytes.reserve_exact(@page_size) }
  @listed.push((hash_of(name, @seed), @bytes.size))
  @bytes.prefetch(@bytes.size + 2048)
  @bytes.extend(name)
  @bytes.push(end_mark)
  @unfinished = proof_only(@unfinished + [name])
}

proof fn keeps_starts(names: [List<u8>], more: [u8]) {
  claim every index in 0..names.size + 1 {
    start_of(index, names + [more]) == start_of(index, names)
  }
}

pub fn Packer.finish(take self) -> List<Packed> {
  claim names_of(result) == @names()

  @bytes.shrink_to_fit()
  @end_page()
  @finished
}

fn Packer.end_page(edit self) {
  claim @names() == (old self).names() and @unfinished.size == 0

  if @listed.is_empty() { return }
  var shard_starts = [u32(0); shard_count + 1]
  for (hash, _) in @listed { shard_starts[shard_of(hash)] += 1 }
  for shard in 0..shard_count { shard_starts[shard + 1] += shard_starts[shard] }

  var sorted = List.filled(@listed.size, u64(0)), widths = List.filled(@listed.size, u8(0))
  var end = @bytes.size
  for index, (hash, offset) in reverse @listed {
    invariant end == start_of(index, @unfinished) and widths.size == @listed.size

    shard_starts[shard_of(hash)] -= 1
    sorted[shard_starts[shard_of(hash)]] = entry_for(hash, index, offset)
    widths[index] = u8.of(end - offset) else 0
    end = offset
  }

  page = Page { bytes: @bytes.take(), widths, names: @unfinished }
  @finished.push(Packed { page, entries: sorted, shard_starts })
  @listed.clear()
  @unfinished = proof_only([])
}

inline fn mix(first: u64, second: u64) -> u64 { (first *% second) ^ first.mul_high(second) }

// Names come from the web, so the seed should be random, or a site could make its URLs collide.
inline fn hash_of(name: [u8], seed: u64) -> u64 {
  key = seed ^ 0x9e37_79b9_7f4a_7c15
  var hash = mix(key, 0xd6e8_feb8_6659_fd93)
  if name.size < 16 {
    hash = mix(name.load_le64_padded() ^ key, name.last_items(8).load_le64_padded() ^ hash)
  } else {
    last = name.size - 16
    for at in 0..last by 16 {
      hash = mix(name.load_le64(at) ^ key, name.load_le64(at + 8) ^ hash)
    }

    hash = mix(name.load_le64(last) ^ key, name.load_le64(last + 8) ^ hash)
  }

  mix(hash, 0xa076_1d64_78bd_642f ^ u64(name.size))
}

inline fn shard_of(hash: u64) -> Int { Int(hash % shard_count) }
inline fn hash_part(entry: Entry) -> u64 { entry & ~u64((1 << place_bits) - 1) }
inline fn offset_of(slot: Slot) -> Int { Int(slot % (1 << offset_bits)) }
inline fn index_of(slot: Slot) -> Int { Int((slot >> offset_bits) % (1 << index_bits)) }

inline fn entry_for(hash: u64, index: Int, offset: Int) -> Entry {
  proved require 0 <= index < 1 << index_bits and 0 <= offset < max_page_size
  claim index_of(result) == index and offset_of(result) == offset

  hash_part(hash) | (u64(index) << offset_bits) | u64(offset)
}

// Where to start looking, among a shard's buckets.
inline fn home_of(entry: Entry, bucket_count: Int) -> Int {
  Int(hash_part(entry).mul_high(u64(bucket_count)))
}

// How a slot's top bits are divided between its page's number and the hash, which is its *tag*.
type Layout { page_bits: Int } where 0 <= page_bits < 64 - place_bits

// A tag's top bit is always set, so no tag matches an empty slot.
inline fn Layout.tag_for(self, entry: Entry) -> u64 {
  (hash_part(entry) <<% @page_bits) | (1 << 63)
}

inline fn Layout.page_of(self, slot: Slot) -> Int {
  Int(slot >> place_bits) & ((1 << @page_bits) - 1)
}

inline fn Layout.slot_for(self, entry: Entry, page: Int) -> Slot {
  proved require 0 <= page < 1 << @page_bits
  claim @page_of(result) == page
  claim index_of(result) == index_of(entry) and offset_of(result) == offset_of(entry)

  @tag_for(entry) | (u64(page) << place_bits) | (entry % (1 << place_bits))
}

// A bit for each slot that has this tag.
inline fn Layout.matches(self, bucket: Bucket, tag: u64) -> u64 {
  tag_mask = u64.max_value() <<% (place_bits + @page_bits)
  var found: u64 = 0
  for k in 0..bucket_size {
    found |= if bucket[k] & tag_mask == tag { u64(1) << k } else { 0 }
  }

  found
}

// An input's pages and their entries, from which its table is built. The entries are in one list,
// since freeing many small ones from between the pages would break up the huge pages of memory that
// hold those.
pub type Register {
  pages: List<Page> = [],
  entries: List<Entry> = [],
  first_positions: List<Int> = [0],
  shard_starts: List<[u32; shard_count + 1]> = [],
}
  claim are_numbered(@pages, @first_positions) and @first_positions[@pages.size] == @entries.size
  claim every number, page in @pages {
    @first_positions[number + 1] <= @entries.size
      and every at in @first_positions[number]..@first_positions[number + 1] {
        points_into(page.names, @entries[at])
      }
  }

pub spec fn names_in(pages: [Page]) -> List<List<u8>> { pages.flat_map(page => page.names) }

// Whether these count the names before each page, and then all of them.
spec fn are_numbered(pages: [Page], first_positions: [Int]) -> Bool {
  first_positions.size == pages.size + 1
    and first_positions[0] == 0
    and every number, page in pages {
      page.names.size > 0
        and first_positions[number] >= 0
        and first_positions[number + 1] == first_positions[number] + page.names.size
    }
}

proof fn finds_by_page(pages: [Page], first_positions: [Int], number: Int) {
  require are_numbered(pages, first_positions), 0 <= number < pages.size
  claim every index, name in pages[number].names {
    names_in(pages).get(first_positions[number] + index) == name
  }

  prove every count in 0..pages.size + 1 { names_in(pages[..count]).size == first_positions[count] }
}

pub fn Register.new() -> Register { Register {} }

pub fn Register.add_page(edit self, take packed: Packed) {
  claim names_in(@pages) == names_in(old @pages) + packed.page.names

  @entries.extend(packed.entries)
  @first_positions.push(@entries.size)
  @shard_starts.push(packed.shard_starts)
  @pages.push(packed.page)
}

inline fn Register.in_shard(self, page: Int, shard: Int) -> [Entry] {
  claim 0 <= page < @pages.size and every entry in result { points_into(@pages[page].names, entry) }

  entries = @entries[@first_positions[page]..@first_positions[page + 1]]
  entries[@shard_starts[page][shard]..@shard_starts[page][shard + 1]]
}

pub type Table {
  pub readonly pages: List<Page>,
  first_positions: List<Int>,
  seed: u64,
  layout: Layout,
  buckets: List<Bucket>,
  shard_starts: [Int; shard_count + 1],
}
  claim are_numbered(@pages, @first_positions) and are_buckets(@buckets, @pages, @layout)

spec fn is_slot(slot: Slot, pages: [Page], layout: Layout) -> Bool {
  opaque

  claim if slot == 0 and every page in pages { page.names.size > 0 } { result }

  if pages.get(layout.page_of(slot)) is some(page) { points_into(page.names, slot) }
}

spec fn are_buckets(buckets: [Bucket], pages: [Page], layout: Layout) -> Bool {
  every bucket in buckets {
    every slot in bucket { is_slot(slot, pages, layout) }
  }
}

// Whether the name is the one at this position. That's not known of a name with a tab, which no
// word of an input has.
pub spec fn Table.has_name(self, position: Int, name: [u8]) -> Bool {
  name.has(end_mark) or names_in(@pages).get(position) == name
}

pub fn Table.into_pages(take self) -> List<Page> { @pages }

// Returns none if a name is repeated. `seed` is the one that the pages were made with.
pub fn Table.of(take register: Register, seed: u64) -> Table? {
  claim if result is some(table) { table.pages == register.pages }

  (table, repeats) = Table.with_repeats(register, seed)
  if repeats.is_empty() { table } else { none }
}

// A table that has each name once, in the order of their first appearances. If any is repeated,
// this also returns the position in that table of each of the register's names.
pub fn Table.of_distinct(take register: Register, seed: u64) -> (Table, List<Int>?) {
  (table, repeats) = Table.with_repeats(register, seed)
  if repeats.is_empty() { return (table, none) }

  Table { pages, first_positions, .. } = take table
  (is_first, positions) = renumber(first_positions[pages.size], repeats)
  repacked = parallel.filled_by(pages.size, number => {
    pages[number].repack(is_first[first_positions[number]..first_positions[number + 1]], seed)
  })

  _ = take pages
  var distinct = Register()
  for made in take repacked {
    for packed in take made { distinct.add_page(packed) }
  }

  (Table.of(distinct, seed) else panic("the repeats were left out"), positions)
}

// The positions of a name that has come up before, and of its first appearance.
type Repeat { position: Int, first: Int }

// Flags the names that aren't repeats, and gives every name its position among those.
fn renumber(count: Int, repeats: [Repeat]) -> (List<Bool>, List<Int>) {
  var is_first = List.filled(count, true), positions = List.filled(count, 0), next = 0
  for repeat in repeats { is_first[repeat.position] = false }
  for position, flag in is_first {
    positions[position] = next
    next += Int(flag)
  }

  for repeat in repeats { positions[repeat.position] = positions[repeat.first] }
  (is_first, positions)
}

// Packs the flagged names alone.
fn Page.repack(self, flags: [Bool], seed: u64) -> List<Packed> {
  claim names_of(result) == indexes_where(flags, true).map(index => @names.get(index) else [])

  places = @places_where(flags, true)
  var packer = Packer(seed, max_page_size)
  packer.add_all(places.map(place => {
    @bytes[place.start..place.start + @width_of(place.index, place.start) - 1]
  }))

  packer.finish()
}

// The repeats stay in the table's pages, but a lookup only finds a name's first appearance.
fn Table.with_repeats(take register: Register, seed: u64) -> (Table, List<Repeat>) {
  claim result.0.pages == register.pages

  var names_before = [0; shard_count + 1]
  for starts in register.shard_starts {
    for shard, start in starts { names_before[shard] += start }
  }

  // Each shard gets a spare bucket, so that a search always ends at an empty slot.
  var shard_starts = [0; shard_count + 1]
  for shard in 0..shard_count {
    count = names_before[shard + 1] - names_before[shard]
    shard_starts[shard + 1] = shard_starts[shard] + count / names_per_bucket + 1
  }

  layout = Layout { page_bits: u64(register.pages.size).bit_width() }
  var buckets = List.filled(shard_starts[shard_count], [u64(0); bucket_size])
  repeats = parallel.map_parts(edit buckets, shard_starts, (shard, edit own) => {
    fill_shard(edit own, shard, register, layout)
  })

  Register { pages, first_positions, .. } = take register
  (Table { pages, first_positions, seed, layout, buckets, shard_starts }, repeats.join([]))
}

// Returns the repeats, which get no slots. A shard's entries come in their names' order.
simd fn fill_shard(
  edit buckets: [Bucket],
  shard: Int,
  register: Register,
  layout: Layout,
) -> List<Repeat> {
  proved require register.pages.size <= 1 << layout.page_bits
  claim are_buckets(buckets, register.pages, layout)

  pages = register.pages[..]

  // They're empty already, but this brings them into the cache in order.
  buckets.fill([0; bucket_size])
  var counts = List.filled(buckets.size, u8(0)), repeats = List<Repeat>()
  for page in 0..pages.size {
    if page + 4 < pages.size {
      register.shard_starts[page + 4].prefetch(shard)
      upcoming = register.in_shard(page + 2, shard)
      for at in 0..upcoming.size + 7 by 8 { upcoming.prefetch(at) }
    }

    for entry in register.in_shard(page, shard) {
      tag = layout.tag_for(entry)
      var at = home_of(entry, buckets.size), first: Int? = none
      loop {
        var found = layout.matches(buckets[at], tag)
        while found != 0 {
          other = buckets[at][masks.first_set_bit(found)]
          other_name = pages[layout.page_of(other)].name_at(offset_of(other))
          if pages[page].has_at(offset_of(entry), other_name) {
            first = register.first_positions[layout.page_of(other)] + index_of(other)
          }

          found = masks.clear_first_set_bit(found)
        }

        if counts[at] < bucket_size { break }
        at = if at + 1 == buckets.size { 0 } else { at + 1 }
      }

      if first is some(earlier) {
        repeats.push(Repeat {
          position: register.first_positions[page] + index_of(entry),
          first: earlier,
        })

        continue
      }

      slot = layout.slot_for(entry, page)
      prove points_into(pages[page].names, slot) and is_slot(slot, pages, layout)
      buckets[at][counts[at]] = slot
      counts[at] += 1
    }
  }

  repeats
}

inline fn Table.home_of(self, hash: u64) -> Int {
  start = @shard_starts[shard_of(hash)]
  start + home_of(hash, @shard_starts[shard_of(hash) + 1] - start)
}

// The name's position, if it's the one in this slot.
inline fn Table.confirm(self, slot: Slot, name: [u8]) -> Int? {
  proved require is_slot(slot, @pages, @layout)
  claim if result is some(position) { @has_name(position, name) }

  page = @layout.page_of(slot)
  if not @pages[page].has_at(offset_of(slot), name) { return none }
  proof finds_by_page(@pages, @first_positions, page)
  @first_positions[page] + index_of(slot)
}

pub fn Table.position_of(self, name: [u8]) -> Int? {
  claim if result is some(position) { @has_name(position, name) }

  @find(name, hash_of(name, @seed))
}

fn Table.find(self, name: [u8], hash: u64) -> Int? {
  claim if result is some(position) { @has_name(position, name) }

  shard = shard_of(hash)
  var at = @home_of(hash)
  loop {
    var found = @layout.matches(@buckets[at], @layout.tag_for(hash))
    while found != 0 {
      slot = @buckets[at][masks.first_set_bit(found)]
      if @confirm(slot, name) is some(position) { return position }
      found = masks.clear_first_set_bit(found)
    }

    if @buckets[at][bucket_size - 1] == 0 { return none }
    at = if at + 1 == @shard_starts[shard + 1] { @shard_starts[shard] } else { at + 1 }
  }
}

// The bucket's first slot with the hash's tag, which is nearly always the right one, or else 0.
inline fn Table.likely_slot(self, hash: u64, bucket: Int) -> Slot {
  claim is_slot(result, @pages, @layout)

  found = @layout.matches(@buckets[bucket], @layout.tag_for(hash))
  @buckets[bucket][masks.first_set_bit(found) % bucket_size] * u64(found != 0)
}

inline fn Table.prefetch_name(self, slot: Slot, size: Size) {
  bytes = @pages[@layout.page_of(slot)].bytes[..]
  bytes.prefetch(offset_of(slot))
  bytes.prefetch(offset_of(slot) + size)
}

const batch_size = 256

// Adds each name's position to `positions`, or returns false if one isn't there.
//
// A lookup misses the cache for its bucket and again for its name. So each step is taken for a
// whole batch, and the prefetches have loops to themselves, where the most of them can overlap.
pub simd fn Table.find_all(self, names: [[u8]], edit positions: List<u32>) -> Bool {
  claim if result { @adds_positions(old positions, positions, names) }

  var hashes = [u64(0); batch_size], slots = [u64(0); batch_size], done = 0
  while done < names.size {
    batch = names[done..].first_items(batch_size)
    for at, name in batch { hashes[at] = hash_of(name, @seed) }
    @find_likely_slots(hashes[..batch.size], edit slots)
    for at, name in batch {
      if slots[at] != 0 { @prefetch_name(slots[at], name.size) }
    }

    for at, name in batch {
      invariant @adds_positions(old positions, positions, names[..done + at])

      likely = if slots[at] != 0 { @confirm(slots[at], name) } else { none }
      positions.push(u32(likely else @find(name, hashes[at]) else return false))
    }

    done += batch.size
  }

  true
}

// Whether `after` is `before` and then the position of each name.
pub spec fn Table.adds_positions(self, before: [u32], after: [u32], names: [List<u8>]) -> Bool {
  before.is_prefix_of(after)
    and after.size == before.size + names.size
    and every at, name in names { @has_name(after[before.size + at], name) }
}

// Looks in each hash's home, and then in the next few buckets for those that have overflowed.
inline fn Table.find_likely_slots(self, hashes: [u64], edit slots: [Slot; batch_size]) {
  proved require every slot in slots { is_slot(slot, @pages, @layout) }
  claim every slot in slots { is_slot(slot, @pages, @layout) }

  var unfound = [(u32(0), u32(0)); batch_size], count = hashes.size
  for at, hash in hashes { unfound[at] = (u32(at), u32(@home_of(hash))) }
  for _ in 0..4 {
    for (_, bucket) in unfound[..count] { @buckets[bucket].prefetch(0) }
    for position in 0..replace(edit count, 0) {
      (at, bucket) = unfound[position]
      slots[at] = @likely_slot(hashes[at], bucket)
      unfound[count] = (at, bucket + 1)
      count += Int((slots[at] == 0) & (bucket + 1 < @buckets.size))
    }
  }
}
