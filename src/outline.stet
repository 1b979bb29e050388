// The shared bundles that captures need, as a graph of *parts* that has no cycles.
//
// Bundles that need each other are one part. A bundle that only one part needs joins that part, so
// a library is one part however its files are linked. All of a part is kept at the same turn.
// A part's *founder* is the bundle that began it.
import ./bundles { BundleId }
import ./cycles
import ./merging { has_node, part_at, stands_for }
import ./objects { ByteCount, Objects }
import ./rows { Rows }
import ./web { Web, is_flagged }

part proofs/outline

// A part has a lower number than those that it needs.
pub type PartId = u32

// This part is empty, and stands for every bundle that no capture needs.
pub const no_part: PartId = 0

pub data Outline { sizes: List<ByteCount>, needs: Rows, part_of: List<PartId> }
  where sizes.size == needs.count()

pub spec fn Outline.web(self) -> Web { Web { sizes: @sizes, needs: @needs.lists() } }

pub spec fn Outline.describes(self, shared: Web, is_root: [Bool]) -> Bool {
  is_ordered(@web()) and stands_for(@web(), shared, @part_of, is_root)
}

pub spec fn is_ordered(parts: Web) -> Bool {
  every id in 0..parts.sizes.size {
    every below in 0..parts.sizes.size {
      if parts.names(id, below) { id < below }
    }
  }
}

// `is_root` flags the bundles that captures name.
pub fn Outline.of(shared: Objects, is_root: [Bool]) -> Outline {
  require is_root.size == shared.sizes.size
  claim result.describes(shared.web(), is_root)

  without_cycles(shared, is_root) else with_cycles(shared, is_root)
}

fn with_cycles(shared: Objects, is_root: [Bool]) -> Outline {
  proved require is_root.size == shared.sizes.size
  claim result.describes(shared.web(), is_root)

  leaders = cycles.leaders(shared)
  merged = merged_by(leaders, shared, is_root)
  var has_root = List.filled(leaders.size, false)
  for bundle, leader in leaders {
    if is_root[bundle] { has_root[leader] = true }
  }

  outlined = without_cycles(merged, has_root) else panic("the cycles have been merged")
  part_of = leaders.map(leader => outlined.part_of[leader])
  proof merging.merges_combine(
    outlined.web(),
    merged.web(),
    shared.web(),
    outlined.part_of,
    leaders,
    part_of,
    has_root,
    is_root,
  )
  Outline { ..outlined, part_of }
}

// Each leader takes over the sizes and the needs of those that it leads.
fn merged_by(leaders: [BundleId], shared: Objects, is_root: [Bool]) -> Objects {
  proved require cycles.are_leaders(shared, leaders)
  claim result.sizes.size == leaders.size
    and stands_for(result.web(), shared.web(), leaders, is_root)

  spec fine = shared.web()
  var sizes = List<ByteCount>.filled(leaders.size, 0), pairs = List<(u32, u32)>()
  for bundle, leader in leaders {
    invariant sizes.size == leaders.size
    invariant every id, size in sizes {
      size == range_list(0, bundle)
        .sum(node => if part_at(leaders, node) == id { fine.size_of(node) } else { 0 })
    }

    invariant every pair in pairs { fine.reaches(pair.0, pair.1) and has_node(leaders, pair.1) }
    invariant every user in 0..bundle {
      every used in fine.needs[user] {
        used < leaders.size and is_paired(pairs, leaders[user], leaders[used])
      }
    }

    sizes[leader] += shared.sizes[bundle]
    spec before = pairs
    needs = shared.needs.at(bundle)
    for at, needed in needs {
      invariant before.is_prefix_of(pairs)
      invariant every pair in pairs { fine.reaches(pair.0, pair.1) and has_node(leaders, pair.1) }
      invariant every used in needs[..at] {
        used < leaders.size and is_paired(pairs, leader, leaders[used])
      }

      other = leaders[needed]
      prove fine.names(bundle, needed) and fine.reaches(leader, needed)
      if other != leader { pairs.push((leader, other)) }
    }
  }

  merged = Objects { sizes, needs: Rows.of_pairs(leaders.size, pairs) }
  proof merging.founders_suffice(
    merged.web(),
    fine,
    leaders,
    is_root,
    range_list(0, leaders.size),
    0,
  )
  merged
}

// Until a bundle is placed, `part` is that of the latest one that needed it. `users` has `one_user`
// for each reference that it's still waiting for, plus `founds_part` if a capture or two parts need
// it.
type Progress { users: u32 = 0, part: PartId = no_part }

const founds_part: u32 = 1
const one_user: u32 = 2

inline fn Progress.is_founder(self) -> Bool { @users % one_user == founds_part }
inline fn Progress.is_waiting(self) -> Bool { @users >= one_user }

// A bundle in this part has been placed, so there's one reference fewer to wait for.
inline fn Progress.note_user(edit self, id: PartId) {
  claim (old self).is_waiting() and @part == id
  claim @is_founder() == ((old self).is_founder() or (old @part != no_part and old @part != id))

  @users = (@users | (founds_part * u32((@part != no_part) & (@part != id)))) - one_user
  @part = id
}

// Places each bundle after all of those that need it, or returns none if a cycle prevents that.
// Both of its walks are breadth-first, so that they can prefetch.
fn without_cycles(shared: Objects, is_root: [Bool]) -> Outline? {
  proved require is_root.size == shared.sizes.size
  claim if result is some(outline) { outline.describes(shared.web(), is_root) }

  var progress = List.filled(is_root.size, Progress {})
  var queue = List.filled(is_root.size + 1, u32(0))
  count_users(shared.needs, is_root, edit progress, edit queue)
  var end = 0, at = 0
  for bundle, state in progress {
    invariant 0 <= end <= bundle and queue.size == is_root.size + 1
    invariant every later in 0..end {
      queue[later] < bundle
        and progress[queue[later]].users == founds_part
        and every earlier in 0..later { queue[earlier] < queue[later] }
    }

    invariant every done in 0..bundle {
      if progress[done].users == founds_part {
        any place in 0..end { queue[place] == done }
      }
    }

    queue[end] = u32(bundle)
    end += Int(state.users == founds_part)
  }

  // A pair is a part and a bundle that it needs.
  var sizes: List<ByteCount> = [0], pairs = List<(PartId, BundleId)>()
  spec fine = shared.web()
  spec var founders: List<Int> = [-1]
  spec var is_placed = range_list(0, is_root.size).map(_ => false)
  while at < end {
    invariant progress.size == is_root.size and founders.size == sizes.size and sizes.size > 0
    invariant is_queue(queue, at, end, progress, is_placed)
    invariant has_founders(fine, is_root, progress, is_placed, founders)
    invariant are_pairs(fine, pairs, progress, is_placed, founders)
    invariant every user in 0..is_root.size {
      if is_placed[user] {
        every used in fine.needs[user] { has_pair(pairs, progress[user].part, used) }
      }
    }

    invariant every id in 1..sizes.size { sizes[id] == placed_size(fine, progress, is_placed, id) }

    if at % batch_size == 0 {
      batch = queue[at..end].first_items(batch_size)
      prefetch_needs(shared.needs, batch, progress)
      for waiting in batch { shared.sizes.prefetch(waiting) }
      for waiting in batch { progress.prefetch(waiting) }
    }

    bundle = queue[at]
    at += 1
    spec was_placed = is_placed
    spec earlier = progress
    if progress[bundle].is_founder() {
      progress[bundle].part = u32(sizes.size)
      sizes.push(0)
      spec founders = founders + [bundle]
    }

    id = progress[bundle].part
    sizes[id] += shared.sizes[bundle]
    spec is_placed = is_placed.with_item_at(bundle, true)
    spec placed = progress
    spec before = pairs
    needs = shared.needs.at(bundle)
    for done, needed in needs {
      invariant progress.size == is_root.size and before.is_prefix_of(pairs)
      invariant every other, state in progress {
        if is_placed[other] { state.part == placed[other].part }
      }

      // The queue has the bundles that are ready to be placed.
      invariant is_queue(queue, at, end, progress, is_placed)

      // Each part's founder needs all that have joined it.
      invariant has_founders(fine, is_root, progress, is_placed, founders)

      // Each paired bundle joins its part or founds a later one.
      invariant are_pairs(fine, pairs, progress, is_placed, founders)
      invariant every used in needs[..done] { has_pair(pairs, id, used) }

      prove if needed < progress.size {
        fine.names(bundle, needed) and fine.reaches(founders[id], needed)
      }

      if progress[needed].part != id { pairs.push((id, needed)) }
      progress[needed].note_user(id)
      queue[end] = needed
      end += Int(not progress[needed].is_waiting())
    }

    prove every other in 1..sizes.size {
      placed_size(fine, progress, is_placed, other)
        == placed_size(fine, earlier, was_placed, other)
          + if other == id { fine.sizes[bundle] } else { 0 }
    } by {
      placing_adds_size(fine, earlier, was_placed, progress, bundle, other)
    }
  }

  if progress.any(state => state.is_waiting()) { return none }
  part_of = progress.map(state => state.part)
  prove every bundle, id in part_of { is_placed[bundle] == (id != no_part) }
  outline = Outline { needs: links_between(sizes.size, pairs, part_of), sizes, part_of }
  prove every id in 1..outline.sizes.size {
    outline.sizes[id] == merging.size_of_part(fine, outline.part_of, id)
  }

  proof merging.founders_suffice(outline.web(), fine, outline.part_of, is_root, founders, 1)
  outline
}

// The other parts that each part needs, given the bundles that it needs.
fn links_between(
  part_count: Size,
  take pairs: List<(PartId, BundleId)>,
  part_of: [PartId],
) -> Rows {
  claim result.lists().size == part_count
  claim every (id, bundle) in pairs {
    bundle < part_of.size
      and (id == part_of[bundle] or (id < part_count and result.lists()[id].has(part_of[bundle])))
  }

  claim every id in 0..part_count {
    every below in result.lists()[id] {
      id != below and any pair in pairs { pair.0 == id and part_of[pair.1] == below }
    }
  }

  for edit pair in pairs { pair.1 = part_of[pair.1] }
  pairs.retain(pair => pair.0 != pair.1)
  Rows.of_pairs(part_count, pairs)
}

// Only counts references from the bundles that captures need. No claim rests on the counts, since
// one that's too low fails a guard, and one that's too high looks like a cycle.
fn count_users(needs: Rows, is_root: [Bool], edit progress: [Progress], edit queue: [BundleId]) {
  proved require progress.size == is_root.size
  claim every bundle, state in progress {
    state.part == no_part and state.is_founder() == is_root[bundle]
  }

  var at = 0, end = 0
  for bundle, flag in is_root {
    progress[bundle] = Progress { users: founds_part * u32(flag) }
    queue[end] = u32(bundle)
    end += Int(flag)
  }

  while at < end {
    if at % batch_size == 0 {
      prefetch_needs(needs, queue[at..end].first_items(batch_size), progress)
    }

    for needed in needs.at(queue[at]) {
      queue[end] = needed
      end += Int(progress[needed].users == 0)
      progress[needed].users += one_user
    }

    at += 1
  }
}

const batch_size = 64

inline fn prefetch_needs(needs: Rows, batch: [BundleId], progress: [Progress]) {
  for bundle in batch { needs.ids.prefetch(needs.starts[bundle]) }
  for bundle in batch {
    for needed in needs.at(bundle).first_items(64) { progress.prefetch(needed) }
  }
}
