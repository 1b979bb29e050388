// The words that claims use for ranked captures of a graph. None of this is built into the program.
import ./web { Web }

// Each capture is its roots. They're in order of rank, which counts from 0.
pub spec data Demand { web: Web, captures: List<List<u32>> }

// Whether the capture needs this node, however indirectly.
pub spec fn Demand.needs(self, rank: Int, node: Int) -> Bool {
  0 <= rank < @captures.size and @web.is_needed(@captures[rank], node)
}
