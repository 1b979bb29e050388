// Remembers what's too large to keep, so that it isn't traced again.
//
// Whatever doesn't fit now never will: a later capture may pay for some of it, but takes at least
// as much from the room. So nothing here goes stale.
//
// It learns from each rollback. After many of those, it makes a *screen*: it prices the later
// captures together, as if their turns had come, and rules out each that wouldn't fit. A capture is
// *open* if its turn is still to come and it hasn't been ruled out.
import ./bundles { Bundles }
import ./history { History, Rank, are_turns, never_kept, owed_size }
import ./marker { Marker, keeps_the_same }
import ./pricing
import ./sampling
import ./web { is_flagged }

pub type Memory {
  pub readonly bundled: read Bundles,
  is_bundle_too_large: List<Bool>,
  is_capture_too_large: List<Bool>,

  // Once the marker has rolled back more steps than the threshold, a screen is the quicker way.
  steps_rolled_back: Int = 0,
  screen_threshold: Int,
}

// Whether all that's remembered as too large is too large for this marker's room.
pub spec fn Memory.is_true_of(self, marker: Marker) -> Bool {
  identical(marker.objects, @bundled.shared) and @are_too_large(marker.is_kept, marker.room)
}

spec fn Memory.are_too_large(self, is_kept: [Bool], room: Int) -> Bool {
  (every bundle: u32 {
    if is_flagged(bundle, @is_bundle_too_large) {
      @bundled.shared.web().extra_cost([bundle], is_kept) > room
    }
  })
    and every rank in 0..@bundled.capture_count {
      if is_flagged(rank, @is_capture_too_large) { cost_now(@bundled, rank, is_kept) > room }
    }
}

// What the capture would add to these bundles.
pub spec fn cost_now(bundled: Bundles, rank: Int, is_kept: [Bool]) -> Int {
  bundled.own_size(rank)
    + bundled.shared.web().extra_cost(bundled.demand().captures.get(rank) else [], is_kept)
}

pub spec fn Memory.is_blank(self) -> Bool {
  not @is_bundle_too_large.has(true) and not @is_capture_too_large.has(true)
}

pub fn Memory.new(bundled: Bundles) -> Memory {
  claim identical(result.bundled, bundled) and result.is_blank()

  // A screen takes a few passes over the bundles, their references and the captures.
  needs = bundled.shared.needs
  Memory.with_threshold(bundled, 4 * (needs.count() + needs.ids.size + bundled.capture_count))
}

pub fn Memory.with_threshold(bundled: Bundles, screen_threshold: Int) -> Memory {
  Memory {
    bundled,
    is_bundle_too_large: List.filled(bundled.shared.sizes.size, false),
    is_capture_too_large: List.filled(bundled.capture_count, false),
    screen_threshold,
  }
}

// Whether this capture is known not to fit.
pub fn Memory.rules_out(self, rank: Size) -> Bool {
  @is_capture_too_large[rank] or @bundled.roots(rank).any(root => @is_bundle_too_large[root])
}

// A capture that's ruled out doesn't fit.
pub proof fn Memory.rules_out_rightly(self, marker: Marker, rank: Size) {
  require @is_true_of(marker), rank < @bundled.capture_count
  claim if @rules_out(rank) returns true { cost_now(@bundled, rank, marker.is_kept) > marker.room }

  roots = @bundled.demand().captures[rank]
  if roots.first_where(root => is_flagged(root, @is_bundle_too_large)) is some(root) {
    @bundled.shared.web().more_roots_cost_more(roots, root, marker.is_kept)
  }
}

// What's remembered stays true when more is kept.
pub proof fn Memory.never_goes_stale(self, before: Marker, after: Marker) {
  require @is_true_of(before), identical(after.objects, before.objects)
  require after.budget == before.budget, after.own_bytes >= before.own_bytes
  require every bundle, was_kept in before.is_kept {
    is_flagged(bundle, after.is_kept) or not was_kept
  }

  claim @is_true_of(after)

  shared = @bundled.shared.web()
  prove every bundle: u32 {
    if is_flagged(bundle, @is_bundle_too_large) {
      shared.extra_cost([bundle], after.is_kept) > after.room
    }
  } by {
    shared.saves_no_more_than_it_keeps([bundle], before.is_kept, after.is_kept)
  }

  prove every rank, roots in @bundled.demand().captures {
    if is_flagged(rank, @is_capture_too_large) {
      cost_now(@bundled, rank, after.is_kept) > after.room
    }
  } by {
    shared.saves_no_more_than_it_keeps(roots, before.is_kept, after.is_kept)
  }
}

// Learns from the trace that the marker has just rolled back.
pub fn Memory.note_rollback(edit self, rank: Size, edit marker: Marker, kept_at: [Rank]) {
  proved require @is_true_of(marker) and are_turns_before(rank, @bundled, kept_at, marker.is_kept)
  claim identical(@bundled, old @bundled) and @is_true_of(marker)
  claim keeps_the_same(old marker, marker)

  needs = @bundled.shared.needs
  @steps_rolled_back += marker.trail_steps()
  if @bundled.roots(rank).max_by(root => needs.at(root).size) is some(suspect) {
    @is_bundle_too_large[suspect] = not marker.would_fit([suspect])
    @steps_rolled_back += marker.trail_steps()
  }

  if @steps_rolled_back > @screen_threshold {
    @screen(rank, edit marker, kept_at)

    // Each screen waits for twice as much, so there can only be a few.
    @screen_threshold = 2 * @steps_rolled_back
  }
}

// Whether the flagged bundles were kept at these turns, all of which came before this rank's.
pub spec fn are_turns_before(
  rank: Int,
  bundled: Bundles,
  kept_at: [Rank],
  is_kept: [Bool],
) -> Bool {
  are_turns(bundled.demand(), kept_at)
    and bundled.capture_count <= never_kept
    and every bundle, turn in kept_at {
      if is_flagged(bundle, is_kept) { turn < rank } else { turn == never_kept }
    }
}

// Screens the open captures below this rank, as far down as that's worth doing.
fn Memory.screen(edit self, rank: Size, edit marker: Marker, kept_at: [Rank]) {
  proved require @is_true_of(marker) and are_turns_before(rank, @bundled, kept_at, marker.is_kept)
  claim identical(@bundled, old @bundled) and @is_true_of(marker)
  claim keeps_the_same(old marker, marker)

  past = History(@bundled, kept_at)
  var is_open =
    List.filled_by(@bundled.capture_count, lower => lower > rank and not @rules_out(lower))
  if sampling.end_of_screen(past, is_open, @screen_threshold, edit marker) is some(end) {
    for lower in end..is_open.size { is_open[lower] = false }
  }

  costs = pricing.extra_costs(past, is_open, pricing.Tuning {})
  prove every lower, roots in @bundled.demand().captures {
    if lower > rank {
      owed_size(@bundled.demand(), kept_at, lower)
        == @bundled.shared.web().extra_cost(roots, marker.is_kept)
    }
  }

  for lower, cost in costs {
    if cost > marker.room { @is_capture_too_large[lower] = true }
  }
}
