// What holds while the bundles are being placed.
part of outline

spec fn is_paired(pairs: [(u32, u32)], one: Int, other: Int) -> Bool {
  one == other or has_pair(pairs, one, other)
}

spec fn has_pair(pairs: [(u32, u32)], first: Int, second: Int) -> Bool {
  any pair in pairs { pair.0 == first and pair.1 == second }
}

// From `start` to `end`, the queue has each bundle that's ready to be placed, once.
spec fn is_queue(
  queue: [u32],
  start: Int,
  end: Int,
  progress: [Progress],
  is_placed: [Bool],
) -> Bool {
  0 <= start <= end <= queue.size
    and is_placed.size == progress.size
    and (every later in start..end {
      queue[later] < progress.size
        and not is_placed[queue[later]]
        and is_ready(progress[queue[later]])
        and every earlier in start..later { queue[earlier] != queue[later] }
    })
    and every bundle, state in progress {
      if is_placed[bundle] {
        not state.is_waiting() and state.part != no_part
      } else if is_ready(state) {
        any at in start..end { queue[at] == bundle }
      } else {
        true
      }
    }
}

spec fn is_ready(state: Progress) -> Bool {
  not state.is_waiting() and (state.is_founder() or state.part != no_part)
}

// A part's founder is the bundle that began it, which needs all that have joined it.
spec fn has_founders(
  fine: Web,
  is_root: [Bool],
  progress: [Progress],
  is_placed: [Bool],
  founders: [Int],
) -> Bool {
  every bundle, state in progress {
    state.part < founders.size
      and (state.part == no_part or fine.reaches(founders[state.part], bundle))
      and (state.is_founder() or not is_flagged(bundle, is_root))
      and if state.is_founder() and is_flagged(bundle, is_placed) { founders[state.part] == bundle }
  }
}

// A bundle that's paired with a part either joins it or founds a later one.
spec fn are_pairs(
  fine: Web,
  pairs: [(u32, u32)],
  progress: [Progress],
  is_placed: [Bool],
  founders: [Int],
) -> Bool {
  (every (id, bundle) in pairs {
    0 < id < founders.size
      and bundle < progress.size
      and fine.reaches(founders[id], bundle)
      and progress[bundle].part != no_part
      and if progress[bundle].is_founder() {
        not is_flagged(bundle, is_placed) or id < progress[bundle].part
      } else {
        id == progress[bundle].part
      }
  })
    and every bundle, state in progress {
      is_flagged(bundle, is_placed) or state.part == no_part or has_pair(pairs, state.part, bundle)
    }
}

spec fn placed_size(fine: Web, progress: [Progress], is_placed: [Bool], id: Int) -> Int {
  fine.size_where(bundle => is_placed_in(progress, is_placed, bundle, id))
}

spec fn is_placed_in(progress: [Progress], is_placed: [Bool], bundle: Int, id: Int) -> Bool {
  is_flagged(bundle, is_placed) and bundle < progress.size and progress[bundle].part == id
}

proof fn placing_adds_size(
  fine: Web,
  before: [Progress],
  was_placed: [Bool],
  after: [Progress],
  bundle: Int,
  id: Int,
) {
  require before.size == after.size == was_placed.size == fine.sizes.size
  require 0 <= bundle < was_placed.size, not was_placed[bundle]
  require every other, state in before {
    if was_placed[other] { after[other].part == state.part }
  }

  claim placed_size(fine, after, was_placed.with_item_at(bundle, true), id)
    == placed_size(fine, before, was_placed, id)
      + if after[bundle].part == id { fine.sizes[bundle] } else { 0 }
}
