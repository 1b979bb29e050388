// Shrinks the object graph before any marking, on all cores.
//
// An object that's named just once, by a capture or another object, is kept just when that one is.
// So each capture, and each object that's named more than once, takes all such objects below it
// into a *bundle*, whose size is added up once. A page's images join the page, and a gallery its
// index.
import parallel
import ./cut { Cut, only_heads_recur, only_heads_overlap }
import ./demand { Demand }
import ./objects { ByteCount, Objects }
import ./packed { PackedObjects }
import ./rows { Rows, are_bounds }
import ./tally { Tally }
import ./walk { Group, Members, Walk, group_size }
import ./web { are_distinct, are_flagged, is_flagged, is_listed }

part proofs/bundles

// A shared bundle's position in `Bundles.shared`.
pub type BundleId = u32

pub type Bundles {
  pub readonly shared: Objects,
  pub readonly capture_count: Size,
  object_count: Size,
  shared_members: List<Members>,
  captures: List<Group>,

  // The objects and captures that these were made from, and where they were cut.
  pub readonly cut: ProofOnly<Cut>,
}
  claim @cut.is_sound() and @object_count == @cut.object_count()
  claim @shared.sizes.size == @cut.heads.size and @capture_count == @cut.demand.captures.size
  claim are_shared(@shared.sizes, @shared.needs.lists(), @cut)
  claim are_members(@shared_members, @cut, 0, @cut.heads.size)
  claim are_groups(@captures, @cut, @cut.heads.size, @capture_count)

pub fn Bundles.of(objects: PackedObjects, take captures: Rows) -> Bundles {
  claim result.cut.demand == Demand { web: objects.web(), captures: captures.lists() }

  heads = Tally.of(objects.count(), objects.references, captures.ids).shared_ids()
  spec cut = Cut {
    demand: Demand { web: objects.web(), captures: captures.lists() },
    heads: heads.ids,
  }

  proof shared_ids_are_enough(
    cut,
    objects.starts(),
    objects.references,
    captures.starts,
    captures.ids,
  )
  walk = Walk(objects, heads, proof_only(cut))
  (shared, shared_members) = join_shared(each_group(heads.ids.size, walk, none), proof_only(cut))
  Bundles {
    shared,
    capture_count: captures.count(),
    object_count: objects.count(),
    shared_members,
    captures: each_group(captures.count(), walk, captures),
    cut: proof_only(cut),
  }
}

fn join_shared(take groups: List<Group>, cut: ProofOnly<Cut>) -> (Objects, List<Members>) {
  proved require are_groups(groups, cut, 0, cut.heads.size)
  claim result.0.sizes.size == cut.heads.size
    and are_shared(result.0.sizes, result.0.needs.lists(), cut)
  claim are_members(result.1, cut, 0, cut.heads.size)

  var sizes = List<ByteCount>(), needs = Rows(), members = List<Members>()
  for number, group in take groups {
    invariant sizes.size == min(number * group_size, cut.heads.size)
      and are_shared(sizes, needs.lists(), cut)
    invariant members.size == number
      and every done in 0..number { members[done] == (old groups)[done].members }

    sizes.extend(group.sizes)
    needs.append(group.needs)
    members.push(take group.members)
  }

  (Objects { sizes, needs }, members)
}

// Makes the bundles of these captures, or else the shared ones.
fn each_group(bundle_count: Size, blank: Walk, captures: read Rows?) -> List<Group> {
  spec first = if captures is none { 0 } else { blank.cut.heads.size }
  proved require can_walk(blank.cut, bundle_count, captures)
  claim are_groups(result, blank.cut, first, bundle_count)

  group_count = bundle_count.ceil_div(group_size)
  jobs = parallel.filled_by(
    group_count.ceil_div(job_size),
    job => run_job(job, bundle_count, blank, captures),
  )

  var all = List<Group>()
  for job, made in take jobs {
    invariant all.size == min(job * job_size, group_count)
      and are_groups_from(0, all, blank.cut, first, bundle_count)

    all.append(made)
  }

  all
}

fn run_job(job: Size, bundle_count: Size, take walk: Walk, captures: read Rows?) -> List<Group> {
  spec first = if captures is none { 0 } else { (old walk).cut.heads.size }
  proved require can_walk(walk.cut, bundle_count, captures)
  claim result.size == max(min(job_size, bundle_count.ceil_div(group_size) - job * job_size), 0)
  claim are_groups_from(job * job_size, result, walk.cut, first, bundle_count)

  var made = List<Group>()
  for at in 0..min(job_size, bundle_count.ceil_div(group_size) - job * job_size) {
    invariant walk.cut == old walk.cut and made.size == at

    start = (job * job_size + at) * group_size
    count = min(group_size, bundle_count - start)
    made.push(
      if captures is some(roots) {
        walk.capture_group(roots, start, count)
      } else {
        walk.shared_group(start, count)
      }
    )
  }

  made
}

// The groups of one job share a walk, and so its buffers.
const job_size = 16

// The shared bundles, and those that each capture's own objects need.
pub spec fn Bundles.demand(self) -> Demand {
  opaque

  claim result.web == @shared.web() and result.captures.size == @capture_count
  claim every rank, roots in result.captures { roots == row_in(@captures, rank) }

  Demand {
    web: @shared.web(),
    captures: range_list(0, @capture_count).map(rank => row_in(@captures, rank)),
  }
}

pub spec fn Bundles.own_size(self, rank: Int) -> Int {
  opaque

  claim result >= 0 and result == size_in(@captures, rank)

  size_in(@captures, rank)
}

// The size of the bundles that this capture needs and no kept capture above it does.
pub spec fn Bundles.extra_cost(self, verdicts: [Bool], rank: Int) -> Int {
  @own_size(rank) + @demand().extra_cost(verdicts, rank)
}

spec fn row_in(groups: [Group], bundle: Int) -> List<BundleId> {
  group = groups.get(bundle / group_size) else return []
  group.needs.lists().get(bundle % group_size) else []
}

spec fn size_in(groups: [Group], bundle: Int) -> Int {
  group = groups.get(bundle / group_size) else return 0
  group.sizes.get(bundle % group_size) else 0
}

// The size of what only this capture needs. Here and below, ranks count from 0.
pub inline fn Bundles.own_bytes(self, rank: Size) -> ByteCount {
  claim result == @own_size(rank)

  @captures[rank / group_size].sizes[rank % group_size]
}

// The shared bundles that this capture's own objects need.
pub inline fn Bundles.roots(self, rank: Size) -> [BundleId] {
  require rank < @capture_count
  claim result == @demand().captures[rank]

  @captures[rank / group_size].needs.at(rank % group_size)
}

// Flags each shared bundle that's a root of any capture.
pub fn Bundles.root_flags(self) -> List<Bool> {
  claim result.size == @shared.sizes.size
  claim every roots in @demand().captures { are_flagged(roots, result) }

  var is_root = List.filled(@shared.sizes.size, false)
  for number, group in @captures {
    invariant every done in 0..number { are_flagged(@captures[done].needs.ids, is_root) }

    spec before = is_root
    for root in group.needs.ids {
      invariant is_root.size == before.size
        and every bundle, was in before { is_root[bundle] or not was }

      is_root[root] = true
    }
  }

  is_root
}

// Flags each object that's in the bundle of a kept capture, or in a shared one that's kept.
pub fn Bundles.kept_objects(self, kept_captures: [Bool], kept_shared: [Bool]) -> List<Bool> {
  require kept_captures.size == @capture_count and kept_shared.size == @shared.sizes.size
  claim result.size == @cut.object_count()
  claim every object, is_kept in result {
    is_kept == @cut.is_in_kept(kept_shared, kept_captures, object)
  }

  tallies = parallel.filled_by(
    tally.worker_count,
    worker => @tally_kept(worker, kept_captures, kept_shared),
  )
  kept = Tally.sum(tallies)
  parallel.filled_by(@object_count, object => kept.has(object))
}

// The workers take the groups in turn.
fn Bundles.tally_kept(self, worker: Size, kept_captures: [Bool], kept_shared: [Bool]) -> Tally {
  proved require kept_captures.size == @capture_count and kept_shared.size == @shared.sizes.size
  claim has_only_kept(result, @cut, kept_shared, kept_captures)
  claim has_share(result, @cut, 0, kept_shared, worker, @shared_members.size)
  claim has_share(result, @cut, @cut.heads.size, kept_captures, worker, @captures.size)

  var found = Tally(@object_count)
  for number, members in @shared_members {
    if number % tally.worker_count == worker {
      add_kept(members, number, kept_shared, edit found, @cut, proof_only(0))
    }
  }

  for number, group in @captures {
    invariant has_share(found, @cut, @cut.heads.size, kept_captures, worker, number)

    if number % tally.worker_count == worker {
      add_kept(
        group.members,
        number,
        kept_captures,
        edit found,
        @cut,
        proof_only(@shared.sizes.size),
      )
    }
  }

  found
}

// `is_kept` has a flag for each bundle from `first` on, and `number` is the group's among those.
fn add_kept(
  members: Members,
  number: Size,
  is_kept: [Bool],
  edit found: Tally,
  cut: ProofOnly<Cut>,
  first: ProofOnly<Int>,
) {
  proved require members.are_of(
    cut,
    first + number * group_size,
    size_of_group(number, is_kept.size),
  )
  claim every object in 0..cut.object_count() {
    (found.count(object) > 0)
      == ((old found).count(object) > 0 or any bundle, flag in is_kept {
        flag and bundle / group_size == number and cut.holds(first + bundle, object)
      })
  }

  is_owner_kept = is_kept.chunk_up_to(number, group_size)
  if not is_owner_kept.has(true) { return }
  for at, object in members.objects {
    invariant every other in 0..cut.object_count() {
      (found.count(other) > 0)
        == ((old found).count(other) > 0 or any done in 0..at {
          members.objects[done] == other and is_flagged(members.owners[done], is_owner_kept)
        })
    }

    if is_owner_kept[members.owners[at]] { found.add(object) }
  }
}

// The bundles give each capture the cost that its objects would.
pub proof fn Bundles.keeps_costs(self, verdicts: [Bool]) {
  claim every rank in 0..@capture_count {
    @extra_cost(verdicts, rank) == @cut.demand.extra_cost(verdicts, rank)
  } by {
    @cut.keeps_costs(@demand(), @own_sizes(), verdicts, rank)
  }
}

// The objects in the kept bundles are just those that the kept captures need.
pub proof fn Bundles.keeps_what_is_needed(self, verdicts: [Bool], kept_shared: [Bool]) {
  require verdicts.size == @capture_count, kept_shared.size == @shared.sizes.size
  require every bundle, is_kept in kept_shared {
    is_kept == @demand().is_kept_before(verdicts, verdicts.size, bundle)
  }

  claim every object in 0..@cut.object_count() {
    @cut.is_in_kept(kept_shared, verdicts, object)
      == @cut.demand.is_kept_before(verdicts, verdicts.size, object)
  }

  @cut.keeps_whole_bundles(@demand(), @own_sizes(), verdicts, kept_shared)
}
