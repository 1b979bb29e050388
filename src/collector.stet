// Gives each capture its turn at the budget, in order of rank.
import ./bundles { Bundles }
import ./history { Rank, never_kept }
import ./marker { Marker }
import ./memory { Memory }
import ./objects { ByteCount, are_flagged }

// Whether each capture was kept. `rooms` has what was left before each, and then after the last.
pub data Turns { is_kept: List<Bool>, rooms: List<ByteCount> }

// What the capture added.
pub fn Turns.charge(self, rank: Size) -> Int { @rooms[rank] - @rooms[rank + 1] }

// For each shared bundle, this has whether it's kept and at which turn.
pub data Choice { turns: Turns, is_kept: List<Bool>, kept_at: List<Rank> }

pub fn choose(bundled: Bundles, budget: ByteCount, take remembered: Memory) -> Choice {
  var marker = Marker(bundled.shared, budget), turns = Turns { is_kept: [], rooms: [budget] }
  var kept_at = List.filled(bundled.shared.sizes.size, never_kept)
  for rank in 0..bundled.capture_count {
    turns.is_kept.push(take_turn(bundled, rank, edit marker, edit remembered, edit kept_at))
    turns.rooms.push(marker.room)
  }

  Choice { turns, is_kept: marker.is_kept, kept_at }
}

// The memory can only reject a capture, so what's kept is always marked and charged in full.
fn take_turn(
  bundled: Bundles,
  rank: Size,
  edit marker: Marker,
  edit remembered: Memory,
  edit kept_at: [Rank],
) -> Bool {
  if bundled.own_bytes(rank) > marker.room or remembered.rules_out(rank) { return false }
  if not marker.try_to_keep(bundled.roots(rank), bundled.own_bytes(rank)) {
    remembered.note_rollback(rank, edit marker, kept_at)
    return false
  }

  for bundle in marker.trail { kept_at[bundle] = u32(rank) }
  true
}
