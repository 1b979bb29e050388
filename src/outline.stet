// The shared bundles that captures need, as a graph of *parts* that has no cycles.
//
// Bundles that need each other are one part. A bundle that only one part needs joins that part, so
// a library is one part however its files are linked. All of a part is kept at the same turn.
import ./bundles { BundleId, Bundles }
import ./cycles
import ./objects { ByteCount, Objects }
import ./rows { Rows }

// A part has a lower number than those that it needs.
pub type PartId = u32

// This part is empty, and stands for every bundle that no capture needs.
pub const no_part: PartId = 0

pub data Outline { sizes: List<ByteCount>, needs: Rows, part_of: List<PartId> }

pub fn Outline.of(bundled: Bundles) -> Outline {
  is_root = bundled.root_flags()
  without_cycles(bundled.shared, is_root) else with_cycles(bundled.shared, is_root)
}

fn with_cycles(shared: Objects, is_root: [Bool]) -> Outline {
  leaders = cycles.leaders(shared)
  var sizes = List<ByteCount>.filled(leaders.size, 0), pairs = List<(u32, u32)>()
  var has_root = List.filled(leaders.size, false)
  for bundle, leader in leaders {
    sizes[leader] += shared.sizes[bundle]
    if is_root[bundle] { has_root[leader] = true }
    for needed in shared.needs.at(bundle) {
      if leaders[needed] != leader { pairs.push((leader, leaders[needed])) }
    }
  }

  merged = Objects { sizes, needs: Rows.of_pairs(leaders.size, pairs) }
  outlined = without_cycles(merged, has_root) else panic("the cycles have been merged")
  Outline { ..outlined, part_of: leaders.map(leader => outlined.part_of[leader]) }
}

// Until a bundle is placed, `part` is that of the latest one that needed it. `users` counts the
// references that it's still waiting for, plus `heads_part` if a capture or two parts need it.
type Progress { users: u32 = 0, part: PartId = no_part }

const heads_part: u32 = 1 << 31

// Places each bundle after all of those that need it, or returns none if a cycle prevents that.
// Both of its walks are breadth-first, so that they can prefetch.
fn without_cycles(shared: Objects, is_root: [Bool]) -> Outline? {
  var progress = List.filled(is_root.size, Progress {})
  var queue = List.filled(is_root.size + 1, u32(0))
  needed_count = count_users(shared.needs, is_root, edit progress, edit queue)
  var end = 0
  for bundle, state in progress {
    queue[end] = u32(bundle)
    end += Int(state.users == heads_part)
  }

  var sizes: List<ByteCount> = [0], pairs = List<(PartId, BundleId)>(), at = 0
  while at < end {
    if at % batch_size == 0 {
      batch = queue[at..end].first_items(batch_size)
      prefetch_needs(shared.needs, batch, progress)
      for waiting in batch { shared.sizes.prefetch(waiting) }
      for waiting in batch { progress.prefetch(waiting) }
    }

    bundle = queue[at]
    at += 1
    if progress[bundle].users == heads_part {
      progress[bundle].part = u32(sizes.size)
      sizes.push(0)
    }

    id = progress[bundle].part
    sizes[id] += shared.sizes[bundle]
    for needed in shared.needs.at(bundle) {
      edit below = progress[needed]
      if below.part != id {
        below.users |= heads_part * u32(below.part != no_part)
        below.part = id
        pairs.push((id, needed))
      }

      below.users -= 1
      queue[end] = needed
      end += Int(below.users % heads_part == 0)
    }
  }

  if end < needed_count { return none }
  part_of = progress.map(state => state.part)
  for edit pair in pairs { pair.1 = part_of[pair.1] }
  pairs.retain(pair => pair.0 != pair.1)
  Outline { needs: Rows.of_pairs(sizes.size, pairs), sizes, part_of }
}

// Only counts references from the bundles that captures need, and returns the number of those.
fn count_users(
  needs: Rows,
  is_root: [Bool],
  edit progress: [Progress],
  edit queue: [BundleId],
) -> Int {
  var at = 0, end = 0
  for bundle, flag in is_root {
    progress[bundle].users = heads_part * u32(flag)
    queue[end] = u32(bundle)
    end += Int(flag)
  }

  while at < end {
    if at % batch_size == 0 {
      prefetch_needs(needs, queue[at..end].first_items(batch_size), progress)
    }

    for needed in needs.at(queue[at]) {
      queue[end] = needed
      end += Int(progress[needed].users == 0)
      progress[needed].users += 1
    }

    at += 1
  }

  end
}

const batch_size = 64

inline fn prefetch_needs(needs: Rows, batch: [BundleId], progress: [Progress]) {
  for bundle in batch { needs.ids.prefetch(needs.starts[bundle]) }
  for bundle in batch {
    for needed in needs.at(bundle).first_items(64) { progress.prefetch(needed) }
  }
}
