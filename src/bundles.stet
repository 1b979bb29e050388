// Shrinks the object graph before any marking, on all cores.
//
// An object that's named just once, by a capture or another object, is kept just when that one is.
// So each capture, and each object that's named more than once, takes all such objects below it
// into a *bundle*, whose size is added up once. A page's images join the page, and a gallery its
// index.
import graph { Graph }
import parallel
import ./objects { ByteCount, ObjectId, Objects }
import ./packed { PackedObjects, Rows }
import ./tally { Repeats, Tally }

// A shared bundle's position in `Bundles.shared`.
pub type BundleId = u32

// Bundles are made in groups, so that the cache misses of many can overlap.
const group_size = 256

// The objects in a group of bundles, and which of those each is in.
type Members { objects: List<ObjectId>, owners: List<u8> }

// Each bundle's size, and the shared bundles that it needs.
type Group { sizes: List<ByteCount>, needs: Rows, members: Members }

pub type Bundles {
  pub readonly shared: Objects,
  pub readonly capture_count: Size,
  object_count: Size,
  shared_members: List<Members>,
  captures: List<Group>,
}

pub fn Bundles.of(objects: PackedObjects, captures: Rows) -> Bundles {
  heads = named_twice(objects, captures)
  var sizes = List<ByteCount>(), needs = Graph(), shared_members = List<Members>()
  shared_groups = parallel.filled_by(heads.ids.size.ceil_div(group_size), number => {
    own = heads.ids.chunk_up_to(number, group_size)
    var walk = Walk {
      members: Members { objects: own, owners: List.filled_by(own.size, at => u8(at)) },
    }

    Group { sizes: own_sizes, needs: rows, members } = walk.finish(objects, heads, own.size)
    (own_sizes, rows.to_graph(), members)
  })

  for (own_sizes, own_needs, members) in take shared_groups {
    sizes.append(own_sizes)
    needs.append(own_needs)
    shared_members.push(members)
  }

  Bundles {
    shared: Objects { sizes, needs },
    capture_count: captures.count(),
    object_count: objects.count(),
    shared_members,
    captures: parallel.filled_by(captures.count().ceil_div(group_size), number => {
      first = number * group_size
      count = min(group_size, captures.count() - first)
      var walk = Walk { members: Members { objects: [], owners: [] } }
      for owner in 0..count { walk.follow(captures.at(first + owner), u8(owner), heads) }
      walk.finish(objects, heads, count)
    }),
  }
}

fn named_twice(objects: PackedObjects, captures: Rows) -> Repeats {
  jobs = objects.references.chunks(1 << 16).list() + captures.ids.chunks(1 << 16).list()
  Tally
    .of(objects.count(), jobs.size, (edit tally, job) => {
      for object in jobs[job] { tally.add(object) }
    })
    .repeats()
}

// A breadth-first walk of a group's objects. It needs no marks, since each is only named once.
type Walk { members: Members, needs: List<(u32, BundleId)> = [] }

inline fn Walk.follow(edit self, needed: [ObjectId], owner: u8, heads: Repeats) {
  for object in needed {
    if heads.position(object) is some(bundle) {
      @needs.push((owner, bundle))
    } else {
      @members.objects.push(object)
      @members.owners.push(owner)
    }
  }
}

simd fn Walk.finish(take self, objects: PackedObjects, heads: Repeats, count: Size) -> Group {
  var sizes = List<ByteCount>.filled(count, 0), at = 0
  while at < @members.objects.size {
    if @members.objects.get(at + 24) is some(later) { objects.prefetch(later) }
    if @members.objects.get(at + 8) is some(soon) and not objects.needs_of(soon).is_empty() {
      objects.needs_of(soon).prefetch(0)
      objects.needs_of(soon).prefetch(objects.needs_of(soon).size - 1)
    }

    (object, owner) = (@members.objects[at], @members.owners[at])
    sizes[owner] += objects.size_of(object)
    @follow(objects.needs_of(object), owner, heads)
    at += 1
  }

  Group { sizes, needs: Rows.of_pairs(count, @needs), members: @members }
}

// The size of what only this capture needs. Here and below, ranks count from 0.
pub inline fn Bundles.own_bytes(self, rank: Size) -> ByteCount {
  @captures[rank / group_size].sizes[rank % group_size]
}

// The shared bundles that this capture's own objects need.
pub inline fn Bundles.roots(self, rank: Size) -> [BundleId] {
  @captures[rank / group_size].needs.at(rank % group_size)
}

// Flags each shared bundle that's a root of any capture.
pub fn Bundles.root_flags(self) -> List<Bool> {
  var is_root = List.filled(@shared.sizes.size, false)
  for group in @captures {
    for root in group.needs.ids { is_root[root] = true }
  }

  is_root
}

// Flags each object that's in the bundle of a kept capture, or in a shared one that's kept.
pub fn Bundles.kept_objects(self, kept_captures: [Bool], kept_shared: [Bool]) -> List<Bool> {
  kept = Tally.of(@object_count, @captures.size + @shared_members.size, (edit tally, job) => {
    if job < @captures.size {
      @captures[job].members.add_kept(kept_captures.chunk_up_to(job, group_size), edit tally)
    } else {
      number = job - @captures.size
      @shared_members[number].add_kept(kept_shared.chunk_up_to(number, group_size), edit tally)
    }
  })

  parallel.filled_by(@object_count, object => kept.has(object))
}

fn Members.add_kept(self, is_owner_kept: [Bool], edit tally: Tally) {
  if not is_owner_kept.has(true) { return }
  for at, object in @objects {
    if is_owner_kept[@owners[at]] { tally.add(object) }
  }
}
