// Gives each capture its turn at the budget, in order of rank.
import ./bundles { BundleId, Bundles }
import ./demand
import ./history { Rank, never_kept, tells_turns }
import ./marker { Marker }
import ./memory { Memory, cost_now }
import ./objects { ByteCount }
import ./web { are_flagged }

// Whether each capture was kept. `rooms` has what was left before each, and then after the last.
pub data Turns { is_kept: List<Bool>, rooms: List<ByteCount> }

// What the capture added.
pub fn Turns.charge(self, rank: Size) -> Int { @rooms[rank] - @rooms[rank + 1] }

// Whether a capture with this cost was kept, and charged that, just if it fit in the room.
pub spec fn Turns.keeps_what_fits(self, rank: Int, cost: Int) -> Bool {
  0 <= rank < @is_kept.size
    and rank + 1 < @rooms.size
    and @is_kept[rank] == (cost <= @rooms[rank])
    and @rooms[rank + 1] == @rooms[rank] - if @is_kept[rank] { cost } else { 0 }
}

// For each shared bundle, this has whether it's kept and at which turn.
pub data Choice { turns: Turns, is_kept: List<Bool>, kept_at: List<Rank> }

pub fn choose(bundled: Bundles, budget: ByteCount, take remembered: Memory) -> Choice {
  require bundled.capture_count <= never_kept
  proved require identical(remembered.bundled, bundled) and remembered.is_blank()
  claim result.turns.is_kept.size == bundled.capture_count

  // A capture is kept just when all that it would add fits, whether or not it was traced.
  claim every rank in 0..bundled.capture_count {
    result.turns.keeps_what_fits(rank, bundled.extra_cost(result.turns.is_kept, rank))
  }

  // A capture that's kept has its shared bundles, and everything that they need.
  claim has_kept_roots(bundled, result.turns.is_kept, result.is_kept)
  claim bundled.shared.web().is_self_contained(result.is_kept)

  // The kept bundles, each counted once, add up to what the room has lost. So they're in budget.
  claim result.turns.rooms.size == bundled.capture_count + 1 and result.turns.rooms[0] == budget
  claim own_total(bundled, result.turns.is_kept) + bundled.shared.web().total_size(result.is_kept)
    == budget - result.turns.rooms[bundled.capture_count]
  claim own_total(bundled, result.turns.is_kept) + bundled.shared.web().total_size(result.is_kept)
    <= budget

  // No room is wasted on a bundle that only rejected captures need.
  claim has_only_needed(bundled, result.turns.is_kept, result.is_kept)

  // The turns that rejected captures are priced from are the real ones.
  claim tells_turns(bundled.demand(), result.turns.is_kept, result.kept_at, result.is_kept)

  var marker = Marker(bundled.shared, budget), turns = Turns { is_kept: [], rooms: [budget] }
  var kept_at = List.filled(bundled.shared.sizes.size, never_kept)
  for rank in 0..bundled.capture_count {
    invariant turns.rooms[0] == budget and turns.rooms[rank] == marker.room
    invariant marker.own_bytes == own_total(bundled, turns.is_kept)

    // Each turn so far has been fair.
    invariant every done in 0..rank {
      turns.keeps_what_fits(done, bundled.extra_cost(turns.is_kept, done))
    }

    // The memory is still right.
    invariant remembered.is_true_of(marker)

    // A rollback leaves nothing behind.
    invariant has_only_needed(bundled, turns.is_kept, marker.is_kept)

    spec verdicts = turns.is_kept
    proof history.owes_extra_cost(bundled.demand(), verdicts, kept_at, marker.is_kept, rank)
    turns.is_kept.push(
      take_turn(bundled, rank, edit marker, edit remembered, edit kept_at, proof_only(verdicts))
    )
    turns.rooms.push(marker.room)
    prove every done in 0..rank + 1 {
      bundled.extra_cost(turns.is_kept, done) == bundled.extra_cost(verdicts, done)
    } by {
      demand.ignores_lower_ranks(bundled.demand(), bundled.demand(), turns.is_kept, verdicts, done)
    }
  }

  Choice { turns, is_kept: marker.is_kept, kept_at }
}

// The memory can only reject a capture, so what's kept is always marked and charged in full.
fn take_turn(
  bundled: Bundles,
  rank: Size,
  edit marker: Marker,
  edit remembered: Memory,
  edit kept_at: [Rank],
  verdicts: ProofOnly<List<Bool>>,
) -> Bool {
  proved require identical(remembered.bundled, bundled) and remembered.is_true_of(marker)
  proved require rank == verdicts.size and rank < bundled.capture_count <= never_kept
  proved require tells_turns(bundled.demand(), verdicts, kept_at, marker.is_kept)
  claim tells_turns(bundled.demand(), verdicts + [result], kept_at, marker.is_kept)
  claim identical(remembered.bundled, bundled) and remembered.is_true_of(marker)
  claim result == (cost_now(bundled, rank, old marker.is_kept) <= old marker.room)
  claim marker.room
    == old marker.room - if result { cost_now(bundled, rank, old marker.is_kept) } else { 0 }

  proof remembered.rules_out_rightly(marker, rank)
  if bundled.own_bytes(rank) > marker.room or remembered.rules_out(rank) { return false }
  if not marker.try_to_keep(bundled.roots(rank), bundled.own_bytes(rank)) {
    remembered.note_rollback(rank, edit marker, kept_at)
    return false
  }

  proof remembered.never_goes_stale(old marker, marker)
  note_turn(edit kept_at, marker.trail, u32(rank))
  true
}

pub fn note_turn(edit kept_at: [Rank], trail: [BundleId], rank: Rank) {
  claim every bundle, turn in kept_at {
    turn == if any marked in trail { marked == bundle } { rank } else { (old kept_at)[bundle] }
  }

  for bundle in trail { kept_at[bundle] = rank }
}

// The size of the kept captures' own bundles.
spec fn own_total(bundled: Bundles, kept_captures: [Bool]) -> Int {
  range_list(0, kept_captures.size)
    .sum(rank => if kept_captures[rank] { bundled.own_size(rank) } else { 0 })
}

spec fn has_kept_roots(bundled: Bundles, kept_captures: [Bool], kept_shared: [Bool]) -> Bool {
  every rank, is_kept in kept_captures {
    if is_kept {
      are_flagged(bundled.demand().captures.get(rank) else [], kept_shared)
    }
  }
}

spec fn has_only_needed(bundled: Bundles, kept_captures: [Bool], kept_shared: [Bool]) -> Bool {
  every bundle in 0..kept_shared.size {
    if kept_shared[bundle] {
      any rank in 0..kept_captures.size {
        kept_captures[rank] and bundled.demand().needs(rank, bundle)
      }
    }
  }
}
