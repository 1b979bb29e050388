// The words that claims use for ranked captures of a graph. None of this is built into the program.
import ./web { Web, is_flagged }

// Each capture is its roots. They're in order of rank, which counts from 0.
pub spec data Demand { web: Web, captures: List<List<u32>> }

// Whether the capture needs this node, however indirectly.
pub spec fn Demand.needs(self, rank: Int, node: Int) -> Bool {
  0 <= rank < @captures.size and @web.is_needed(@captures[rank], node)
}

// Whether the flagged nodes include everything that the capture needs.
pub spec fn Demand.is_whole(self, rank: Int, flags: [Bool]) -> Bool {
  every node in 0..@web.sizes.size {
    if @needs(rank, node) { is_flagged(node, flags) }
  }
}

// Whether a kept capture above this rank needs the node. `verdicts` says which captures were kept.
pub spec fn Demand.is_kept_before(self, verdicts: [Bool], rank: Int, node: Int) -> Bool {
  any higher in 0..rank { is_flagged(higher, verdicts) and @needs(higher, node) }
}

// The size of what the capture needs that no kept capture above it does.
pub spec fn Demand.extra_cost(self, verdicts: [Bool], rank: Int) -> Int {
  opaque

  claim result >= 0

  @web.size_where(node => @needs(rank, node) and not @is_kept_before(verdicts, rank, node))
}

// A capture's cost depends on nothing that's ranked below it.
pub proof fn ignores_lower_ranks(
  one: Demand,
  other: Demand,
  verdicts: [Bool],
  other_verdicts: [Bool],
  rank: Int,
) {
  require one.web == other.web, 0 <= rank < min(one.captures.size, other.captures.size)
  require every higher in 0..rank + 1 { one.captures[higher] == other.captures[higher] }
  require every higher in 0..rank {
    is_flagged(higher, verdicts) == is_flagged(higher, other_verdicts)
  }

  claim one.extra_cost(verdicts, rank) == other.extra_cost(other_verdicts, rank)

  prove every node in 0..one.web.sizes.size {
    one.needs(rank, node) == other.needs(rank, node)
      and one.is_kept_before(verdicts, rank, node)
        == other.is_kept_before(other_verdicts, rank, node)
  }
}
