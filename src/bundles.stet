// Shrinks the object graph before any marking, on all cores.
//
// An object that's named just once, by a capture or another object, is kept just when that one is.
// So each capture, and each object that's named more than once, takes all such objects below it
// into a *bundle*, whose size is added up once. A page's images join the page, and a gallery its
// index.
import parallel
import ./demand { Demand }
import ./objects { ByteCount, ObjectId, Objects }
import ./packed { PackedObjects }
import ./rows { Rows }
import ./tally { Repeats, Tally }
import ./web { are_flagged }

// A shared bundle's position in `Bundles.shared`.
pub type BundleId = u32

// Bundles are made in groups, so that the cache misses of many can overlap.
const group_size = 256

// The objects in a group of bundles, and which of those each is in.
type Members { objects: List<ObjectId>, owners: List<u8> }

// Each bundle's size, and the shared bundles that it needs.
type Group { sizes: List<ByteCount>, needs: Rows, members: Members }

pub type Bundles {
  pub readonly shared: Objects,
  pub readonly capture_count: Size,
  object_count: Size,
  shared_members: List<Members>,
  captures: List<Group>,
}

pub fn Bundles.of(objects: PackedObjects, take captures: Rows) -> Bundles {
  heads = named_twice(objects, captures)
  var sizes = List<ByteCount>(), needs = Rows(), shared_members = List<Members>()
  shared_groups = each_group(heads.ids.size, (edit walk, first, count) => {
    for owner in 0..count { walk.queue.push((heads.ids[first + owner], u8(owner))) }
    walk.finish(objects, heads, count)
  })

  for group in take shared_groups {
    sizes.extend(group.sizes)
    needs.append(group.needs)
    shared_members.push(take group.members)
  }

  capture_groups = each_group(captures.count(), (edit walk, first, count) => {
    for owner in 0..count { walk.follow(captures.at(first + owner), u8(owner), heads) }
    walk.finish(objects, heads, count)
  })

  Bundles {
    shared: Objects { sizes, needs },
    capture_count: captures.count(),
    object_count: objects.count(),
    shared_members,
    captures: capture_groups,
  }
}

// Calls `make` with an empty walk, the first of each group of bundles, and how many it has.
inline fn each_group<T: Owned>(
  bundle_count: Size,
  make: pure fn(edit Walk, Int, Size) -> T,
) -> List<T> {
  job_size = 16 * group_size
  jobs = parallel.filled_by(bundle_count.ceil_div(job_size), job => {
    var walk = Walk {}, made = List<T>()
    for first in job * job_size..min((job + 1) * job_size, bundle_count) by group_size {
      made.push(make(edit walk, first, min(group_size, bundle_count - first)))
    }

    made
  })

  var all = List<T>()
  for made in take jobs { all.append(made) }
  all
}

fn named_twice(objects: PackedObjects, captures: Rows) -> Repeats {
  Tally.of(objects.count(), objects.references, captures.ids).repeats()
}

// A breadth-first walk of a group's objects. It needs no marks, since each is only named once.
type Walk { queue: List<(ObjectId, u8)> = [], needs: List<(u32, BundleId)> = [] }

inline fn Walk.follow(edit self, needed: [ObjectId], owner: u8, heads: Repeats) {
  for object in needed {
    if heads.position(object) is some(bundle) {
      @needs.push((owner, bundle))
    } else {
      @queue.push((object, owner))
    }
  }
}

// Visits all that the queue leads to, a batch at a time, and leaves the walk empty.
simd fn Walk.finish(edit self, objects: PackedObjects, heads: Repeats, count: Size) -> Group {
  var sizes = List<ByteCount>.filled(count, 0), done = 0, parents = [(u32(0), u8(0)); group_size]
  while done < @queue.size {
    batch = @queue[done..].first_items(group_size)
    done += batch.size
    for (object, _) in batch { objects.prefetch(object) }

    var parent_count = 0
    for (object, owner) in batch {
      sizes[owner] += objects.size_of(object)
      parents[parent_count] = (object, owner)
      parent_count += Int(not objects.needs_of(object).is_empty())
    }

    for (object, _) in parents[..parent_count] {
      needed = objects.needs_of(object)
      needed.prefetch(0)
      needed.prefetch(needed.size - 1)
    }

    for (object, owner) in parents[..parent_count] {
      @follow(objects.needs_of(object), owner, heads)
    }
  }

  members = Members { objects: @queue.map(entry => entry.0), owners: @queue.map(entry => entry.1) }
  needs = Rows.of_pairs(count, @needs)
  @queue.clear()
  @needs.clear()
  Group { sizes, needs, members }
}

// The shared bundles, and those that each capture's own objects need.
pub spec fn Bundles.demand(self) -> Demand {
  opaque

  claim result.web == @shared.web() and result.captures.size == @capture_count
  claim every rank, roots in result.captures { roots == row_in(@captures, rank) }

  Demand {
    web: @shared.web(),
    captures: range_list(0, @capture_count).map(rank => row_in(@captures, rank)),
  }
}

pub spec fn Bundles.own_size(self, rank: Int) -> Int {
  opaque

  claim result >= 0 and result == size_in(@captures, rank)

  size_in(@captures, rank)
}

// The size of the bundles that this capture needs and no kept capture above it does.
pub spec fn Bundles.extra_cost(self, verdicts: [Bool], rank: Int) -> Int {
  @own_size(rank) + @demand().extra_cost(verdicts, rank)
}

spec fn row_in(groups: [Group], bundle: Int) -> List<BundleId> {
  group = groups.get(bundle / group_size) else return []
  group.needs.lists().get(bundle % group_size) else []
}

spec fn size_in(groups: [Group], bundle: Int) -> Int {
  group = groups.get(bundle / group_size) else return 0
  group.sizes.get(bundle % group_size) else 0
}

// The size of what only this capture needs. Here and below, ranks count from 0.
pub inline fn Bundles.own_bytes(self, rank: Size) -> ByteCount {
  claim result == @own_size(rank)

  @captures[rank / group_size].sizes[rank % group_size]
}

// The shared bundles that this capture's own objects need.
pub inline fn Bundles.roots(self, rank: Size) -> [BundleId] {
  require rank < @capture_count
  claim result == @demand().captures[rank]

  @captures[rank / group_size].needs.at(rank % group_size)
}

// Flags each shared bundle that's a root of any capture.
pub fn Bundles.root_flags(self) -> List<Bool> {
  claim result.size == @shared.sizes.size
  claim every roots in @demand().captures { are_flagged(roots, result) }

  var is_root = List.filled(@shared.sizes.size, false)
  for number, group in @captures {
    invariant is_root.size == @shared.sizes.size
    invariant every done in 0..number { are_flagged(@captures[done].needs.ids, is_root) }

    spec before = is_root
    for at, root in group.needs.ids {
      invariant is_root.size == before.size
        and every bundle, was in before { is_root[bundle] or not was }
      invariant are_flagged(group.needs.ids[..at], is_root)

      is_root[root] = true
    }
  }

  is_root
}

// Flags each object that's in the bundle of a kept capture, or in a shared one that's kept.
pub fn Bundles.kept_objects(self, kept_captures: [Bool], kept_shared: [Bool]) -> List<Bool> {
  kept = Tally.sum(parallel.filled_by(tally.worker_count, worker => {
    var found = Tally(@object_count)
    for number in worker..@captures.size by tally.worker_count {
      @captures[number].members.add_kept(kept_captures.chunk_up_to(number, group_size), edit found)
    }

    for number in worker..@shared_members.size by tally.worker_count {
      @shared_members[number].add_kept(kept_shared.chunk_up_to(number, group_size), edit found)
    }

    found
  }))

  parallel.filled_by(@object_count, object => kept.has(object))
}

fn Members.add_kept(self, is_owner_kept: [Bool], edit found: Tally) {
  if not is_owner_kept.has(true) { return }
  for at, object in @objects {
    if is_owner_kept[@owners[at]] { found.add(object) }
  }
}
