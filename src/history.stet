// The parts, and the turn at which each was kept. That's enough to work out what any capture would
// have added at its own turn, so rejected captures can be priced afterward, in any order.
import ./bundles { Bundles }
import ./demand { Demand }
import ./merging { has_node, part_at, size_of_part, stands_for }
import ./objects { ByteCount }
import ./outline { Outline, PartId, is_ordered, no_part }
import ./web { are_flagged, is_flagged }

part proofs/history

// A capture's position, from 0.
pub type Rank = u32

// The turn of something that no capture has kept.
pub const never_kept: Rank = u32.max_value()

pub data Part { size: ByteCount, kept_at: Rank, first_need: u32 }

// Whether `kept_at` can be the turn at which each node was kept: the capture whose turn that was
// needs the node, and left nothing that it needs for a later turn.
pub spec fn are_turns(demand: Demand, kept_at: [Rank]) -> Bool {
  kept_at.size == demand.web.sizes.size and every node, turn in kept_at {
    turn == never_kept
      or (demand.needs(turn, node) and every other, other_turn in kept_at {
        if demand.needs(turn, other) { other_turn <= turn }
      })
  }
}

// Whether each node has the turn of the first kept capture that needs it, and is flagged if it has
// one. `verdicts` says which captures were kept, of those that have had their turns.
pub spec fn tells_turns(
  demand: Demand,
  verdicts: [Bool],
  kept_at: [Rank],
  is_kept: [Bool],
) -> Bool {
  kept_at.size == demand.web.sizes.size
    and is_kept.size == kept_at.size
    and every node, turn in kept_at {
      is_kept[node] == (turn != never_kept)
        and (turn == never_kept or (is_flagged(turn, verdicts) and demand.needs(turn, node)))
        and every rank, verdict in verdicts {
          if verdict and demand.needs(rank, node) { turn <= rank and turn != never_kept }
        }
    }
}

// Whether the capture needs this node, and it wasn't kept before that capture's turn.
pub spec fn is_owed(demand: Demand, kept_at: [Rank], rank: Int, node: Int) -> Bool {
  demand.needs(rank, node) and 0 <= node < kept_at.size and kept_at[node] >= rank
}

pub spec fn owed_size(demand: Demand, kept_at: [Rank], rank: Int) -> Int {
  demand.web.size_where(node => is_owed(demand, kept_at, rank, node))
}

// An empty part at the end says where the needs of the one before it stop.
pub type History {
  pub readonly bundled: read Bundles,
  pub readonly part_of: List<PartId>,
  pub readonly parts: List<Part>,
  needs: List<PartId>,

  // The same, as claims see it.
  pub readonly demand: ProofOnly<Demand>,
  pub readonly kept_at: ProofOnly<List<Rank>>,
}
  claim @parts.size == @kept_at.size + 1 and @kept_at.size == @demand.web.sizes.size
  claim every id, turn in @kept_at {
    @parts[id].kept_at == turn and @parts[id].size == @demand.web.sizes[id]
  }
  claim every id, needs in @demand.web.needs {
    @parts[id].first_need <= @parts[id + 1].first_need <= @needs.size
      and needs == @needs[@parts[id].first_need..@parts[id + 1].first_need]
  }
  claim @demand.captures == roots_by_part(@bundled.demand().captures, @part_of)
  claim is_ordered(@demand.web) and keeps_needs_first(@demand, @kept_at)

pub spec fn roots_by_part(captures: [List<u32>], part_of: [PartId]) -> List<List<PartId>> {
  opaque

  claim result.size == captures.size
  claim every rank, roots in captures {
    result[rank].size == roots.size
      and every at, root in roots { result[rank][at] == part_at(part_of, root) }
  }

  captures.map(roots => roots.map(root => part_of.get(root) else no_part))
}

// Whether nothing that a capture needs was kept before something that it names.
spec fn keeps_needs_first(demand: Demand, kept_at: [Rank]) -> Bool {
  every rank in 0..demand.captures.size {
    every id, turn in kept_at {
      every below, below_turn in kept_at {
        if demand.needs(rank, id) and demand.web.names(id, below) { below_turn <= turn }
      }
    }
  }
}

// `kept_at` has the turn of each shared bundle.
pub fn History.new(bundled: Bundles, kept_at: [Rank]) -> History {
  from bundled
  proved require are_turns(bundled.demand(), kept_at)
  claim identical(result.bundled, bundled)

  // The parts give each capture the cost that the bundles do.
  claim every rank in 0..bundled.capture_count {
    result.cost(rank) == owed_size(bundled.demand(), kept_at, rank)
  }

  is_root = bundled.root_flags()
  outline = Outline.of(bundled.shared, is_root)
  var parts = List.filled_by(outline.sizes.size + 1, id => {
    Part {
      size: outline.sizes.get(id) else 0,
      kept_at: never_kept,
      first_need: u32(outline.needs.starts[id]),
    }
  })

  for bundle, turn in kept_at {
    if turn != never_kept { parts[outline.part_of[bundle]].kept_at = turn }
  }

  spec coarse = Demand {
    web: outline.web(),
    captures: roots_by_part(bundled.demand().captures, outline.part_of),
  }

  spec turns = parts[..parts.size - 1].map(part => part.kept_at)
  proof parts_keep_needs(coarse, bundled.demand(), outline.part_of, is_root)
  proof parts_keep_costs(coarse, bundled.demand(), outline.part_of, turns, kept_at)
  History {
    bundled,
    part_of: outline.part_of,
    parts,
    needs: outline.needs.ids,
    demand: proof_only(coarse),
    kept_at: proof_only(turns),
  }
}

// The size of the parts that the capture would have added at its turn.
pub spec fn History.cost(self, rank: Int) -> Int { owed_size(@demand, @kept_at, rank) }

// Whether each of these ranks is paired with its cost.
pub spec fn History.has_costs(self, costs: [(Rank, ByteCount)]) -> Bool {
  every priced in costs { priced.1 == @cost(priced.0) }
}

pub spec fn History.owes(self, rank: Int, id: Int) -> Bool { is_owed(@demand, @kept_at, rank, id) }

pub inline fn History.needs_of(self, id: Int) -> [PartId] {
  claim 0 <= id < @kept_at.size and result == @demand.web.needs[id]

  @needs[@parts[id].first_need..@parts[id + 1].first_need]
}

// Whether a capture of this rank would have had to pay for the part.
pub inline fn History.is_unkept(self, id: PartId, rank: Rank) -> Bool { @parts[id].kept_at >= rank }

// So a trace can stop at what was kept before its turn.
pub proof fn History.owes_by_way_of(self, rank: Int, id: Int) {
  require @owes(rank, id)
  claim (any root in @demand.captures[rank] { root == id })
    or any user in 0..id { @owes(rank, user) and @demand.web.names(user, id) }

  if @demand.captures[rank].first_where(root => @demand.web.reaches(root, id)) is some(root)
      and root != id {
    @demand.web.has_last_step(root, id)
  }
}

pub proof fn owes_extra_cost(
  demand: Demand,
  verdicts: [Bool],
  kept_at: [Rank],
  is_kept: [Bool],
  rank: Int,
) {
  require tells_turns(demand, verdicts, kept_at, is_kept),
    0 <= rank < demand.captures.size <= never_kept
  claim owed_size(demand, kept_at, rank) == demand.extra_cost(verdicts, rank)
  claim if rank >= verdicts.size {
    owed_size(demand, kept_at, rank) == demand.web.extra_cost(demand.captures[rank], is_kept)
  }
}
