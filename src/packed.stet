// The object graph and the captures' roots, as they're held for a large archive.
import graph { Graph }
import parallel
import ./objects { ByteCount, ObjectId, Objects }

// Many short lists of ids, end to end.
pub type Rows { pub readonly starts: List<Size> = [0], pub readonly ids: List<u32> = [] }

pub fn Rows.new() -> Rows { Rows {} }

pub fn Rows.of(lists: [List<u32>]) -> Rows {
  var rows = Rows()
  for list in lists { rows.add_rows([list.size], list) }
  rows
}

// Makes `count` rows, and puts each id in the row that's paired with it.
pub fn Rows.of_pairs(count: Size, pairs: [(u32, u32)]) -> Rows {
  var starts = List<Size>.filled(count + 1, 0), ids = List.filled(pairs.size, u32(0))
  for (row, _) in pairs { starts[row] += 1 }
  for row in 0..count { starts[row + 1] += starts[row] }
  for (row, id) in reverse pairs {
    starts[row] -= 1
    ids[starts[row]] = id
  }

  Rows { starts, ids }
}

pub fn Rows.count(self) -> Size { @starts.size - 1 }

pub inline fn Rows.at(self, row: Int) -> [u32] { @ids[@starts[row]..@starts[row + 1]] }

pub fn Rows.to_graph(self) -> Graph {
  Graph.filled_by(@count(), (edit built, row) => {
    for id in @at(row) { built.add(id) }
  })
}

// Adds a row for each of `ends`, which are positions in `ids`.
pub fn Rows.add_rows(edit self, ends: [Int], ids: [u32]) {
  for end in ends { @starts.push(@ids.size + end) }
  @ids.extend(ids)
}

// An entry has this in place of any size from here up.
const large_size = u32.max_value()

type Entry { size: u32, first_need: u32 }

// Takes 8 bytes for an object and 4 for a reference. One more entry ends the last object's needs.
pub type PackedObjects {
  entries: List<Entry> = [Entry { size: 0, first_need: 0 }],
  large_sizes: Map<Int, ByteCount> = Map(),
  pub readonly references: List<ObjectId> = [],
}

pub fn PackedObjects.new() -> PackedObjects { PackedObjects {} }

pub fn PackedObjects.count(self) -> Size { @entries.size - 1 }

pub inline fn PackedObjects.size_of(self, object: Int) -> ByteCount {
  size = @entries[object].size
  if size == large_size { @large_sizes[object] } else { size }
}

pub inline fn PackedObjects.needs_of(self, object: Int) -> [ObjectId] {
  @references[@entries[object].first_need..@entries[object + 1].first_need]
}

pub inline fn PackedObjects.prefetch(self, object: Int) {
  @entries.prefetch(object)
  @entries.prefetch(object + 1)
}

// Adds an object for each size. Its needs are those of `references` up to its end.
pub fn PackedObjects.add_objects(
  edit self,
  sizes: [ByteCount],
  ends: [Int],
  references: [ObjectId],
) {
  require ends.size == sizes.size

  first = @count()
  @entries.grow_by(sizes.size, Entry { size: 0, first_need: 0 })
  edit added = @entries[first..]
  for at, size in sizes {
    if size >= large_size { @large_sizes[first + at] = size }
    added[at].size = u32(min(size, large_size))
    added[at + 1].first_need = u32(@references.size + ends[at])
  }

  @references.extend(references)
}

// The objects' sizes alone, at 4 bytes each.
pub type Sizes { small: List<u32>, large: Map<Int, ByteCount> }

pub fn PackedObjects.into_sizes(take self) -> Sizes {
  _ = take @references
  Sizes {
    small: parallel.map(@entries[..@entries.size - 1], entry => entry.size),
    large: @large_sizes,
  }
}

pub inline fn Sizes.at(self, object: Int) -> ByteCount {
  if @small[object] == large_size { @large[object] } else { @small[object] }
}

// The same graph in its plain form, for claims and tests.
pub fn PackedObjects.unpacked(self) -> Objects {
  Objects {
    sizes: List.filled_by(@count(), object => @size_of(object)),
    needs: Graph.of_u32_lists(List.filled_by(@count(), object => copy @needs_of(object))),
  }
}
