// Gathers the objects of a group of bundles, so that the cache misses of many can overlap.
import ./cut { Cut }
import ./objects { ByteCount, ObjectId }
import ./packed { PackedObjects }
import ./rows { Rows }
import ./tally { SharedIds }
import ./web { Web, are_distinct, is_flagged, is_listed }

part proofs/walk

pub const group_size = 256

// The objects in a group of bundles, and which of those each is in.
pub data Members { objects: List<ObjectId>, owners: List<u8> } where objects.size == owners.size

// Whether these are just the objects in `count` bundles, from `first` on.
pub spec fn Members.are_of(self, cut: Cut, first: Int, count: Int) -> Bool {
  opaque
  (every at, owner in @owners { owner < count and cut.holds(first + owner, @objects[at]) })
    and every owner in 0..count {
      every object in 0..cut.object_count() {
        if cut.holds(first + owner, object) {
          any at in 0..@objects.size { @objects[at] == object and @owners[at] == owner }
        }
      }
    }
}

// Each bundle's size, and the shared bundles that it needs.
pub data Group { sizes: List<ByteCount>, needs: Rows, members: Members }

// Whether it has `count` bundles, from `first` on.
pub spec fn Group.is_of(self, cut: Cut, first: Int, count: Int) -> Bool {
  @sizes.size == count
    and @needs.lists().size == count
    and @members.are_of(cut, first, count)
    and every owner, size in @sizes { cut.has_bundle(first + owner, size, @needs.lists()[owner]) }
}

// A breadth-first walk of a group's objects. It needs no marks, since each is only named once.
pub type Walk {
  objects: read PackedObjects,
  heads: read SharedIds,
  pub readonly cut: ProofOnly<Cut>,
  found: Found = Found {},
}
  claim @cut.is_sound() and @cut.demand.web == @objects.web() and @cut.heads == @heads.ids

// The objects that have been found and the shared bundles that are needed, each with its owner.
type Found { queue: List<(ObjectId, u8)> = [], needs: List<(u32, u32)> = [] }

pub fn Walk.new(objects: PackedObjects, heads: SharedIds, cut: ProofOnly<Cut>) -> Walk {
  proved require cut.is_sound() and cut.demand.web == objects.web() and cut.heads == heads.ids
  claim result.cut == cut

  Walk { objects, heads, cut }
}

pub fn Walk.shared_group(edit self, first: Size, count: Size) -> Group {
  require count <= group_size
  proved require first + count <= @cut.heads.size
  claim @cut == old @cut and result.is_of(@cut, first, count)

  @found.clear()
  for owner in 0..count {
    invariant @found.needs.is_empty() and @found.queue.size == owner

    @found.queue.push((@heads.ids[first + owner], u8(owner)))
  }

  proof starts_from_heads(@found, @cut, first, count)
  @finish(first, count)
}

pub fn Walk.capture_group(edit self, captures: Rows, first_rank: Size, count: Size) -> Group {
  require count <= group_size
  proved require captures.lists() == @cut.demand.captures
  claim @cut == old @cut and result.is_of(@cut, @cut.heads.size + first_rank, count)

  first = @heads.ids.size + first_rank
  @found.clear()
  for owner in 0..count {
    spec before = @found
    roots = captures.at(first_rank + owner)
    @found.follow(roots, u8(owner), @heads)
    proof starts_from_roots(before, @found, @cut, first, u8(owner), roots)
  }

  @finish(first, count)
}

inline fn Found.clear(edit self) {
  @queue.clear()
  @needs.clear()
}

inline fn Found.follow(edit self, needed: [ObjectId], owner: u8, heads: SharedIds) {
  proved require has_each_once(needed, heads.ids)
  claim @follows(old self, needed, owner, heads.ids)

  for object in needed {
    if heads.position(object) is some(bundle) {
      @needs.push((owner, bundle))
    } else {
      @queue.push((object, owner))
    }
  }
}

// Visits all that the queue leads to, a batch at a time. `first` is the group's first bundle.
simd fn Walk.finish(edit self, first: Size, count: Size) -> Group {
  proved require @found.has_started(@cut, first, count)
  claim @cut == old @cut and result.is_of(@cut, first, count)

  objects = @objects
  heads = @heads
  edit found = @found
  spec cut = @cut
  var sizes = List<ByteCount>.filled(count, 0)
  var done: Size = 0
  var parents: [Size; group_size] = [0; group_size]
  while done < found.queue.size {
    end = min(done + group_size, found.queue.size)
    for (object, _) in found.queue[done..end] { objects.prefetch(object) }
    parent_count = add_sizes(objects, found.queue, done, end, edit sizes, edit parents)
    for at in parents[..parent_count] {
      needed = objects.needs_of(found.queue[at].0)
      needed.prefetch(0)
      needed.prefetch(needed.size - 1)
    }

    spec var next = done
    for number, at in parents[..parent_count] {
      invariant next == if number == 0 { done } else { parents[number - 1] + 1 }

      proof skips_leaves(found, next, at, cut, first, count)
      spec before = found
      (object, owner) = found.queue[at]
      found.follow(objects.needs_of(object), owner, heads)
      proof follows_one_more(before, found, at, cut, first, count)
      spec next = at + 1
    }

    proof skips_leaves(found, next, end, cut, first, count)
    done = end
  }

  members = Members {
    objects: found.queue.map(queued => queued.0),
    owners: found.queue.map(queued => queued.1),
  }

  group = Group { sizes, needs: Rows.of_pairs(count, found.needs), members }
  proof makes_the_group(found, group, cut, first, count)
  group
}

// Adds the objects from `start` to `end` in the queue to their owners' sizes. It lists the
// positions of those that need others in `parents`, and returns how many there are.
inline fn add_sizes(
  objects: PackedObjects,
  queue: [(ObjectId, u8)],
  start: Size,
  end: Size,
  edit sizes: [ByteCount],
  edit parents: [Size; group_size],
) -> Size {
  proved require start <= end <= queue.size and are_sizes(sizes, queue[..start], objects.web())
  claim are_sizes(sizes, queue[..end], objects.web())
  claim result <= group_size and are_parents(parents, result, queue, start, end, objects.web())

  var count: Size = 0
  for at in start..end {
    invariant are_sizes(sizes, queue[..at], objects.web())

    (object, owner) = queue[at]
    sizes[owner] += objects.size_of(object)
    parents[count] = at
    count += Int(not objects.needs_of(object).is_empty())
  }

  count
}
