// Holds an input's names in *pages*, which are batches that each core fills for itself.
import masks

// This follows each name. No name can have one, and it's what a list needs there.
internal const end_mark: u8 = '\t'

pub type Page {
  internal readonly bytes: List<u8>,

  // The size of each name with its end mark, or 0 if that's too large.
  widths: List<u8>,

  pub readonly names: ProofOnly<List<List<u8>>>,
}
  claim holds_names(@bytes, @names) and are_widths(@widths, @names)

// Where this name starts, if each has an end mark after it.
internal spec fn start_of(index: Int, names: [List<u8>]) -> Int {
  decreases index
  claim result >= 0

  if 0 < index <= names.size { start_of(index - 1, names) + names[index - 1].size + 1 } else { 0 }
}

internal spec fn holds_names(bytes: [u8], names: [List<u8>]) -> Bool {
  start_of(names.size, names) == bytes.size and every index, name in names {
    start = start_of(index, names)
    start + name.size < bytes.size
      and bytes[start..start + name.size] == name
      and bytes[start + name.size] == end_mark
      and name.size > 0
      and not name.has(end_mark)
  }
}

internal spec fn are_widths(widths: [u8], names: [List<u8>]) -> Bool {
  widths.size == names.size
    and every index, width in widths { width == 0 or width == names[index].size + 1 }
}

pub spec fn names_in(pages: [Page]) -> List<List<u8>> { pages.flat_map(page => page.names) }

internal fn Page.new(
  take bytes: List<u8>,
  take widths: List<u8>,
  names: ProofOnly<List<List<u8>>>,
) -> Page {
  proved require holds_names(bytes, names) and are_widths(widths, names)
  claim result.names == names

  Page { bytes, widths, names }
}

pub fn Page.count(self) -> Size { @widths.size }

// The average size of a name with its tab.
pub fn Page.mean_width(self) -> Int { @bytes.size.ceil_div(max(@count(), 1)) }

pub fn Page.list(self) -> List<[u8]> {
  claim result == @names

  var all = List<[u8]>(), start = 0
  for index in 0..@count() {
    width = @width_of(index, start)
    all.push(@bytes[start..start + width - 1])
    start += width
  }

  all
}

// Every name on these pages, in order.
pub fn all_names(pages: [Page]) -> List<[u8]> {
  claim result == names_in(pages)

  pages.flat_map(page => page.list())
}

// The name at this position among them all.
pub fn name_of(pages: [Page], position: Int) -> [u8] {
  var first = 0
  for page in pages {
    if position < first + page.count() { return page.list()[position - first] }
    first += page.count()
  }

  panic("the position is a name's")
}

// A name's index in its page, and where it starts.
pub type Place { pub readonly index: u32, start: u32 }

pub spec fn Page.has_places(self, places: [Place]) -> Bool {
  every place in places {
    place.index < @names.size and place.start == start_of(place.index, @names)
  }
}

// The positions whose flag is the wanted one, in order.
pub spec fn indexes_where(flags: [Bool], wanted: Bool) -> List<Int> {
  range_list(0, flags.size).filter(index => flags[index] == wanted)
}

// Picks out the names whose flag is the wanted one, with no branch, as one would be hard to
// predict.
pub inline fn Page.places_where(self, flags: [Bool], wanted: Bool) -> List<Place> {
  require flags.size == @count()
  claim @has_places(result)
    and result.map(place => Int(place.index)) == indexes_where(flags, wanted)

  var places = List.filled(@count(), Place { index: 0, start: 0 }), count = 0, start = 0
  for index, flag in flags {
    invariant places[..count].map(place => Int(place.index))
      == range_list(0, index).filter(done => flags[done] == wanted)

    places[count] = Place { index: u32(index), start: u32(start) }
    count += Int(flag == wanted)
    start += @width_of(index, start)
  }

  places.truncate(count)
  places
}

// The name in one of these places, with a tab after it. It prefetches a later one.
pub inline fn Page.with_tab(self, places: [Place], at: Size) -> [u8] {
  from self
  proved require @has_places(places)
  claim at < places.size and result == @names[places[at].index] + ['\t']

  if at + 16 < places.size {
    @bytes.prefetch(places[at + 16].start)
    @bytes.prefetch(Int(places[at + 16].start) + 64)
  }

  Place { index, start } = places[at]
  @bytes[start..start + @width_of(index, start)]
}

// The name in this place, without its tab.
internal inline fn Page.name_in(self, place: Place) -> [u8] {
  from self
  proved require @has_places([place])
  claim result == @names[place.index]

  @bytes[place.start..place.start + @width_of(place.index, place.start) - 1]
}

inline fn Page.width_of(self, index: Size, offset: Int) -> Int {
  proved require index < @names.size and offset == start_of(index, @names)
  claim result == @names[index].size + 1

  if @widths[index] > 0 { @widths[index] } else { @name_at(offset).size + 1 }
}

internal fn Page.name_at(self, offset: Int) -> [u8] { @bytes[offset..].cut(end_mark).0 }

internal inline fn Page.has_at(self, offset: Int, name: [u8]) -> Bool {
  claim result
    == (offset + name.size < @bytes.size
      and @bytes[offset + name.size] == end_mark
      and @bytes[offset..offset + name.size] == name)

  end = offset + name.size
  end < @bytes.size and @bytes[end] == end_mark and are_same(@bytes[offset..end], name)
}

// Most URLs take three vectors, which may overlap, with no call or loop.
inline fn are_same(one: [u8], other: [u8]) -> Bool {
  require one.size == other.size
  claim result == (one == other)

  if not (32 <= one.size <= 96) { return one == other }
  (middle, last) = ((one.size - 32) / 2, one.size - 32)
  masks.bitmask_x32(k => {
    (one[k] ^ other[k]) | (one[middle + k] ^ other[middle + k]) | (one[last + k] ^ other[last + k])
      == 0
  }) == u32.max_value()
}
