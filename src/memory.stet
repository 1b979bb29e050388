// Remembers what's too large to keep, so that it isn't traced again.
//
// Whatever doesn't fit now never will: a later capture may pay for some of it, but takes at least
// as much from the room. So nothing here goes stale.
import ./bundles { Bundles }
import ./history { History, Rank, are_turns }
import ./marker { Marker }
import ./pricing

pub type Memory {
  pub readonly bundled: read Bundles,
  is_bundle_too_large: List<Bool>,
  is_capture_too_large: List<Bool>,

  // A step is a bundle or a reference. Once more than `max_steps` have been rolled back, it's
  // quicker to price all of the remaining captures together.
  steps_rolled_back: Int = 0,
  max_steps: Int,
}

pub fn Memory.new(bundled: Bundles) -> Memory {
  needs = bundled.shared.needs
  Memory.with_max_steps(bundled, 4 * (needs.count() + needs.ids.size + bundled.capture_count))
}

pub fn Memory.with_max_steps(bundled: Bundles, max_steps: Int) -> Memory {
  Memory {
    bundled,
    is_bundle_too_large: List.filled(bundled.shared.sizes.size, false),
    is_capture_too_large: List.filled(bundled.capture_count, false),
    max_steps,
  }
}

// Whether this capture is known not to fit.
pub fn Memory.rules_out(self, rank: Size) -> Bool {
  @is_capture_too_large[rank] or @bundled.roots(rank).any(root => @is_bundle_too_large[root])
}

// Learns from the trace that the marker has just rolled back.
pub fn Memory.note_rollback(edit self, rank: Size, edit marker: Marker, kept_at: [Rank]) {
  proved require are_turns(@bundled.demand(), kept_at)
  claim identical(@bundled, old @bundled)

  needs = @bundled.shared.needs
  @steps_rolled_back += steps_of_trail(marker)
  if @bundled.roots(rank).max_by(root => needs.at(root).size) is some(suspect) {
    @is_bundle_too_large[suspect] = not marker.would_fit([suspect])
    @steps_rolled_back += steps_of_trail(marker)
  }

  if @steps_rolled_back > @max_steps {
    @screen(rank + 1, marker.room, kept_at)
    @max_steps = 2 * @steps_rolled_back
  }
}

fn steps_of_trail(marker: Marker) -> Int {
  marker.trail.sum(bundle => 1 + marker.objects.needs.at(bundle).size)
}

// Finds all of the captures from `first_rank` down that wouldn't fit if their turn came now.
fn Memory.screen(edit self, first_rank: Size, room: Int, kept_at: [Rank]) {
  proved require are_turns(@bundled.demand(), kept_at)
  claim identical(@bundled, old @bundled)

  is_open =
    List.filled_by(@bundled.capture_count, rank => rank >= first_rank and not @rules_out(rank))
  for rank, cost in pricing.extra_costs(History(@bundled, kept_at), is_open, pricing.Tuning {}) {
    if cost > room { @is_capture_too_large[rank] = true }
  }
}
