// The parts, and the turn at which each was kept. That's enough to work out what any capture would
// have added at its own turn, so rejected captures can be priced afterward, in any order.
import ./bundles { Bundles }
import ./objects { ByteCount }
import ./outline { Outline, PartId }

// A capture's position, from 0.
pub type Rank = u32

// The turn of something that no capture has kept.
pub const never_kept: Rank = u32.max_value()

pub data Part { size: ByteCount, kept_at: Rank, first_need: u32 }

// An empty part at the end says where the needs of the one before it stop.
pub type History {
  pub readonly bundled: read Bundles,
  pub readonly part_of: List<PartId>,
  pub readonly parts: List<Part>,
  needs: List<PartId>,
}

// `kept_at` has the turn of each shared bundle.
pub fn History.new(bundled: Bundles, kept_at: [Rank]) -> History {
  from bundled

  Outline { sizes, needs, part_of } = Outline.of(bundled.shared, bundled.root_flags())
  var parts = List.filled_by(sizes.size + 1, id => {
    Part { size: sizes.get(id) else 0, kept_at: never_kept, first_need: u32(needs.starts[id]) }
  })

  for bundle, turn in kept_at {
    if turn != never_kept { parts[part_of[bundle]].kept_at = turn }
  }

  History { bundled, part_of, parts, needs: needs.ids }
}

pub inline fn History.needs_of(self, id: Int) -> [PartId] {
  @needs[@parts[id].first_need..@parts[id + 1].first_need]
}

// Whether a capture of this rank would have had to pay for the part.
pub inline fn History.is_unkept(self, id: PartId, rank: Rank) -> Bool { @parts[id].kept_at >= rank }
