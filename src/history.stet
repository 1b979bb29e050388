// The parts, and the turn at which each was kept. That's enough to work out what any capture would
// have added at its own turn, so rejected captures can be priced afterward, in any order.
import parallel
import ./bundles { Bundles }
import ./objects { ByteCount }
import ./outline { Outline, PartId }

// A capture's position, from 0.
pub type Rank = u32

// The turn of something that no capture has kept.
pub const never_kept: Rank = u32.max_value()

// `heft` is how many references a trace from the part would follow, if it had no marks.
pub data Part { size: ByteCount, kept_at: Rank, heft: u32 }

pub type History {
  pub readonly bundled: read Bundles,
  pub readonly parts: List<Part>,
  outlined: read Outline,
}

// `kept_at` has the turn of each shared bundle.
pub fn History.new(bundled: Bundles, outlined: Outline, kept_at: [Rank]) -> History {
  from bundled, outlined

  var parts =
    parallel.map(outlined.parts.sizes, size => Part { size, kept_at: never_kept, heft: 0 })
  for bundle, turn in kept_at {
    if turn != never_kept { parts[outlined.part_of[bundle]].kept_at = turn }
  }

  for id in 0..parts.size {
    heft = outlined.parts.needs.successors(id).sum(needed => 1 + Int(parts[needed].heft))
    parts[id].heft = u32.of(heft) else u32.max_value()
  }

  History { bundled, parts, outlined }
}

pub inline fn History.needs_of(self, id: PartId) -> [PartId] {
  @outlined.parts.needs.successors(id)
}

// Calls `visit` with each part that the capture's own objects need, and that wasn't kept before it.
pub inline fn History.each_root(self, rank: Rank, visit: fn(PartId)) {
  for root in @bundled.roots(rank) {
    id = @outlined.part_of[root]
    if @parts[id].kept_at >= rank { visit(id) }
  }
}
