// Chooses where a screen of memory.stet should end, by pricing a sample of its open captures. This
// affects time, and never a result.
//
// A large capture that fits is likely to be kept, and to pay for much of what those below it need,
// as in a chain of revisions. Pricing those now could take far longer than their turns will.
import ./bundles { Bundles }
import ./history { History, Rank }
import ./lanes
import ./marker { Marker, keeps_the_same }

// Samples begin this far down, and each is a 32nd further than the last. So a million captures have
// one batch of them.
const first_sample = 512
const sample_spacing = 32

// About how many captures the lanes, on all their cores, price in the time of one trace.
const captures_per_trace = 4 * lanes.lane_count

// The rank of the first sampled capture that fits, and that's too large to screen beyond. A screen
// is meant to save rollbacks, so it isn't worth more than the `affordable_steps` that led to it.
pub fn end_of_screen(
  past: History,
  is_open: [Bool],
  affordable_steps: Int,
  edit marker: Marker,
) -> Int? {
  claim keeps_the_same(old marker, marker)

  ranks = slow_to_price(past.bundled, is_open)
  var spent_steps = 0
  for (rank, bytes) in lanes.shared_costs(past, sample_of(ranks)).sorted() {
    if bytes > marker.room - past.bundled.own_bytes(rank) { continue }
    steps = marker.steps_to_try(past.bundled.roots(rank))

    // Measuring takes steps too, or many samples of a middling size could cost more than they save.
    spent_steps += steps
    count_below = ranks.size - ranks.partition_point(other => other < rank)
    if spent_steps + steps_to_price(count_below, steps) > affordable_steps { return Int(rank) }
  }

  none
}

// An estimate for this many captures, if each needs a trace as long as the sampled one's.
fn steps_to_price(capture_count: Int, steps_each: Int) -> Int {
  steps_each * (capture_count / captures_per_trace)
}

fn sample_of(ranks: [Rank]) -> List<Rank> {
  var sample = List<Rank>(), at = first_sample
  while at < ranks.size {
    sample.push(ranks[at])
    at += at / sample_spacing
  }

  sample
}

// The open captures that may need a long trace which few others share.
fn slow_to_price(bundled: Bundles, is_open: [Bool]) -> List<Rank> {
  var user_counts = List.filled(bundled.shared.sizes.size, 0), ranks = List<Rank>()
  for rank, flag in is_open {
    if flag {
      for root in bundled.roots(rank) { user_counts[root] += 1 }
    }
  }

  needs = bundled.shared.needs
  for rank, flag in is_open {
    if flag
        and bundled.roots(rank)
          .any(root => user_counts[root] < captures_per_trace and not needs.at(root).is_empty()) {
      ranks.push(u32(rank))
    }
  }

  ranks
}
