// Shrinks the object graph before any marking, on all cores.
//
// An object that's named just once, by a capture or another object, is kept just when that one is.
// So each capture, and each object that's named more than once, takes all such objects below it
// into a *bundle*, whose size is added up once. A page's images join the page, and a gallery its
// index.
import parallel
import ./cut { Cut, only_repeats, only_share }
import ./demand { Demand }
import ./objects { ByteCount, Objects }
import ./packed { PackedObjects }
import ./rows { Rows, are_bounds }
import ./tally { Tally }
import ./walk { Group, Members, Walk, group_size }
import ./web { are_distinct, are_flagged, is_listed }

part proofs/bundles

// A shared bundle's position in `Bundles.shared`.
pub type BundleId = u32

pub type Bundles {
  pub readonly shared: Objects,
  pub readonly capture_count: Size,
  object_count: Size,
  shared_members: List<Members>,
  captures: List<Group>,
}

pub fn Bundles.of(objects: PackedObjects, take captures: Rows) -> Bundles {
  heads = Tally.of(objects.count(), objects.references, captures.ids).repeats()
  spec cut = Cut {
    demand: Demand { web: objects.web(), captures: captures.lists() },
    heads: heads.ids,
  }

  proof heads.has_each_once()
  proof repeats_are_enough(cut, objects.starts(), objects.references, captures.starts, captures.ids)
  walk = Walk(objects, heads, proof_only(cut))

  var sizes = List<ByteCount>(), needs = Rows(), shared_members = List<Members>()
  for group in take each_group(heads.ids.size, walk, none) {
    sizes.extend(group.sizes)
    needs.append(group.needs)
    shared_members.push(take group.members)
  }

  Bundles {
    shared: Objects { sizes, needs },
    capture_count: captures.count(),
    object_count: objects.count(),
    shared_members,
    captures: each_group(captures.count(), walk, captures),
  }
}

// Makes the bundles of these captures, or else the shared ones.
fn each_group(bundle_count: Size, blank: Walk, captures: read Rows?) -> List<Group> {
  proved require if captures is some(roots) {
    roots.lists() == blank.cut.demand.captures
  } else {
    bundle_count == blank.cut.heads.size
  }

  group_count = bundle_count.ceil_div(group_size)
  jobs = parallel.filled_by(group_count.ceil_div(job_size), job => {
    var walk = copy blank, made = List<Group>()
    for number in job * job_size..min((job + 1) * job_size, group_count) {
      invariant walk.cut == blank.cut

      first = number * group_size
      count = min(group_size, bundle_count - first)
      made.push(
        if captures is some(roots) {
          walk.capture_group(roots, first, count)
        } else {
          walk.shared_group(first, count)
        }
      )
    }

    made
  })

  var all = List<Group>()
  for made in take jobs { all.append(made) }
  all
}

// The groups of one job share a walk, and so its buffers.
const job_size = 16

// The shared bundles, and those that each capture's own objects need.
pub spec fn Bundles.demand(self) -> Demand {
  opaque

  claim result.web == @shared.web() and result.captures.size == @capture_count
  claim every rank, roots in result.captures { roots == row_in(@captures, rank) }

  Demand {
    web: @shared.web(),
    captures: range_list(0, @capture_count).map(rank => row_in(@captures, rank)),
  }
}

pub spec fn Bundles.own_size(self, rank: Int) -> Int {
  opaque

  claim result >= 0 and result == size_in(@captures, rank)

  size_in(@captures, rank)
}

// The size of the bundles that this capture needs and no kept capture above it does.
pub spec fn Bundles.extra_cost(self, verdicts: [Bool], rank: Int) -> Int {
  @own_size(rank) + @demand().extra_cost(verdicts, rank)
}

spec fn row_in(groups: [Group], bundle: Int) -> List<BundleId> {
  group = groups.get(bundle / group_size) else return []
  group.needs.lists().get(bundle % group_size) else []
}

spec fn size_in(groups: [Group], bundle: Int) -> Int {
  group = groups.get(bundle / group_size) else return 0
  group.sizes.get(bundle % group_size) else 0
}

// The size of what only this capture needs. Here and below, ranks count from 0.
pub inline fn Bundles.own_bytes(self, rank: Size) -> ByteCount {
  claim result == @own_size(rank)

  @captures[rank / group_size].sizes[rank % group_size]
}

// The shared bundles that this capture's own objects need.
pub inline fn Bundles.roots(self, rank: Size) -> [BundleId] {
  require rank < @capture_count
  claim result == @demand().captures[rank]

  @captures[rank / group_size].needs.at(rank % group_size)
}

// Flags each shared bundle that's a root of any capture.
pub fn Bundles.root_flags(self) -> List<Bool> {
  claim result.size == @shared.sizes.size
  claim every roots in @demand().captures { are_flagged(roots, result) }

  var is_root = List.filled(@shared.sizes.size, false)
  for number, group in @captures {
    invariant is_root.size == @shared.sizes.size
    invariant every done in 0..number { are_flagged(@captures[done].needs.ids, is_root) }

    spec before = is_root
    for at, root in group.needs.ids {
      invariant is_root.size == before.size
        and every bundle, was in before { is_root[bundle] or not was }
      invariant are_flagged(group.needs.ids[..at], is_root)

      is_root[root] = true
    }
  }

  is_root
}

// Flags each object that's in the bundle of a kept capture, or in a shared one that's kept.
pub fn Bundles.kept_objects(self, kept_captures: [Bool], kept_shared: [Bool]) -> List<Bool> {
  kept = Tally.sum(parallel.filled_by(tally.worker_count, worker => {
    var found = Tally(@object_count)
    for number in worker..@captures.size by tally.worker_count {
      add_kept(@captures[number].members, kept_captures.chunk_up_to(number, group_size), edit found)
    }

    for number in worker..@shared_members.size by tally.worker_count {
      add_kept(@shared_members[number], kept_shared.chunk_up_to(number, group_size), edit found)
    }

    found
  }))

  parallel.filled_by(@object_count, object => kept.has(object))
}

fn add_kept(members: Members, is_owner_kept: [Bool], edit found: Tally) {
  if not is_owner_kept.has(true) { return }
  for at, object in members.objects {
    if is_owner_kept[members.owners[at]] { found.add(object) }
  }
}
