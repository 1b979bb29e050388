// The object graph, as it's held for a large archive.
import parallel
import ./objects { ByteCount, ObjectId }

// An entry has this in place of any size from here up.
const large_size = u32.max_value()

type Entry { size: u32, first_need: u32 }

// Takes 8 bytes for an object and 4 for a reference. One more entry ends the last object's needs.
pub type PackedObjects {
  entries: List<Entry> = [Entry { size: 0, first_need: 0 }],
  large_sizes: Map<Int, ByteCount> = Map(),
  pub readonly references: List<ObjectId> = [],
}

pub fn PackedObjects.new() -> PackedObjects { PackedObjects {} }

pub fn PackedObjects.count(self) -> Size { @entries.size - 1 }

pub inline fn PackedObjects.size_of(self, object: Int) -> ByteCount {
  size = @entries[object].size
  if size == large_size { @large_sizes[object] } else { size }
}

pub inline fn PackedObjects.needs_of(self, object: Int) -> [ObjectId] {
  @references[@entries[object].first_need..@entries[object + 1].first_need]
}

pub inline fn PackedObjects.prefetch(self, object: Int) {
  @entries.prefetch(object)
  @entries.prefetch(object + 1)
}

// Adds an object for each size. Its needs are those of `references` up to its end.
pub fn PackedObjects.add_objects(
  edit self,
  sizes: [ByteCount],
  ends: [Int],
  references: [ObjectId],
) {
  require ends.size == sizes.size

  first = @count()
  @entries.grow_by(sizes.size, Entry { size: 0, first_need: 0 })
  edit added = @entries[first..]
  for at, size in sizes {
    if size >= large_size { @large_sizes[first + at] = size }
    added[at].size = u32(min(size, large_size))
    added[at + 1].first_need = u32(@references.size + ends[at])
  }

  @references.extend(references)
}

// The objects' sizes alone, at 4 bytes each.
pub type Sizes { small: List<u32>, large: Map<Int, ByteCount> }

pub fn PackedObjects.into_sizes(take self) -> Sizes {
  _ = take @references
  Sizes {
    small: parallel.map(@entries[..@entries.size - 1], entry => entry.size),
    large: @large_sizes,
  }
}

pub inline fn Sizes.at(self, object: Int) -> ByteCount {
  if @small[object] == large_size { @large[object] } else { @small[object] }
}
