// The object graph, as it's held for a large archive.
import parallel
import ./objects { ByteCount, ObjectId, Objects }
import ./rows { Rows, are_bounds, are_ends }
import ./web { Web }

// An object has this in place of any size from here up.
const large_size = u32.max_value()

type PackedObject { size: u32, first_need: u32 }

// Takes 8 bytes for an object and 4 for a reference. An extra item ends the last object's needs.
pub type PackedObjects {
  items: List<PackedObject> = [PackedObject { size: 0, first_need: 0 }],
  large_sizes: Map<Int, ByteCount> = Map(),
  pub readonly references: List<ObjectId> = [],
}
  claim are_bounds(starts_of(@items), @references.size)

spec fn starts_of(items: [PackedObject]) -> List<Int> { items.map(item => Int(item.first_need)) }

spec fn full_size(small: u32, object: Int, large_sizes: Map<Int, ByteCount>) -> Int {
  if small == large_size { large_sizes.get(object) else 0 } else { small }
}

// Where each object's needs start in `references`, and then where the last one's end.
pub spec fn PackedObjects.starts(self) -> List<Int> { starts_of(@items) }

// The same graph in its plain form.
pub spec fn PackedObjects.web(self) -> Web {
  opaque

  claim result.sizes.size == @items.size - 1
  claim every object, size in result.sizes {
    size == full_size(@items[object].size, object, @large_sizes)
  }

  claim every object, needs in result.needs {
    needs == @references[@starts()[object]..@starts()[object + 1]]
  }

  objects = range_list(0, @items.size - 1)
  Web {
    sizes: objects.map(object => full_size(@items[object].size, object, @large_sizes)),
    needs: objects.map(
      object => @references[@items[object].first_need..@items[object + 1].first_need]
    ),
  }
}

pub fn PackedObjects.new() -> PackedObjects { PackedObjects {} }

pub fn PackedObjects.count(self) -> Size {
  claim result == @web().sizes.size

  @items.size - 1
}

pub inline fn PackedObjects.size_of(self, object: Int) -> ByteCount {
  claim if object < @web().sizes.size { result == @web().size_of(object) }

  size = @items[object].size
  if size == large_size { @large_sizes[object] } else { size }
}

pub inline fn PackedObjects.needs_of(self, object: Int) -> [ObjectId] {
  claim 0 <= object < @web().sizes.size and result == @web().needs[object]

  @references[@items[object].first_need..@items[object + 1].first_need]
}

pub inline fn PackedObjects.prefetch(self, object: Int) {
  @items.prefetch(object)
  @items.prefetch(object + 1)
}

// Adds an object for each size. Its needs are those of `references` up to its end.
pub fn PackedObjects.add_objects(
  edit self,
  sizes: [ByteCount],
  ends: [Int],
  references: [ObjectId],
) {
  require ends.size == sizes.size and are_ends(ends, references.size)

  first = @count()
  @items.grow_by(sizes.size, PackedObject { size: 0, first_need: 0 })
  edit added = @items[first..]
  for at, size in sizes {
    invariant every done in 0..at { added[done + 1].first_need == @references.size + ends[done] }

    if size >= large_size { @large_sizes[first + at] = size }
    added[at].size = u32(min(size, large_size))
    added[at + 1].first_need = u32(@references.size + ends[at])
  }

  @references.extend(references)
}

// A copy in the form that a `Marker` traces.
pub fn PackedObjects.unpacked(self) -> Objects {
  claim result.web() == @web()

  var needs = Rows()
  needs.add_rows(@items[1..].map(item => Int(item.first_need)), @references)
  Objects { sizes: List.filled_by(@count(), object => @size_of(object)), needs }
}

// The objects' sizes alone, at 4 bytes each.
pub type Sizes { small: List<u32>, large: Map<Int, ByteCount> }

pub spec fn Sizes.list(self) -> List<Int> {
  range_list(0, @small.size).map(object => full_size(@small[object], object, @large))
}

pub fn PackedObjects.into_sizes(take self) -> Sizes {
  claim result.list() == @web().sizes

  _ = take @references
  Sizes { small: parallel.map(@items[..@items.size - 1], item => item.size), large: @large_sizes }
}

pub inline fn Sizes.at(self, object: Int) -> ByteCount {
  claim @list().get(object) == result

  if @small[object] == large_size { @large[object] } else { @small[object] }
}
