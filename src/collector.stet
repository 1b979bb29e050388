// Gives each capture its turn at the budget, in order of rank.
import ./bundles { Bundles }
import ./history { Rank, never_kept }
import ./marker { Marker }
import ./memory { Memory }
import ./objects { ByteCount, are_flagged }

// `room` is what was left before the capture, and `charge` is what it added.
pub data Turn { is_kept: Bool, charge: ByteCount, room: ByteCount }

// A turn for each capture. For each shared bundle, whether it's kept and at which turn.
pub data Choice { turns: List<Turn>, is_kept: List<Bool>, kept_at: List<Rank> }

pub fn choose(bundled: Bundles, budget: ByteCount, take remembered: Memory) -> Choice {
  var marker = Marker(bundled.shared, budget), turns = List<Turn>()
  var kept_at = List.filled(bundled.shared.sizes.size, never_kept)
  turns.reserve(bundled.capture_count)
  for rank in 0..bundled.capture_count {
    room = marker.room
    is_kept = take_turn(bundled, rank, edit marker, edit remembered, edit kept_at)
    turns.push(Turn { is_kept, charge: room - marker.room, room })
  }

  Choice { turns, is_kept: marker.is_kept, kept_at }
}

// The memory can only reject a capture, so what's kept is always marked and charged in full.
fn take_turn(
  bundled: Bundles,
  rank: Size,
  edit marker: Marker,
  edit remembered: Memory,
  edit kept_at: [Rank],
) -> Bool {
  if bundled.own_bytes(rank) > marker.room or remembered.rules_out(rank) { return false }
  if not marker.try_to_keep(bundled.roots(rank), bundled.own_bytes(rank)) {
    remembered.note_rollback(rank, edit marker, kept_at)
    return false
  }

  for bundle in marker.trail { kept_at[bundle] = u32(rank) }
  true
}
