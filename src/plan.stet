// Works out all that the lists say, from an archive and a budget.
import ./bundles { Bundles }
import ./collector { Turn }
import ./history { History }
import ./memory { Memory }
import ./objects { ByteCount }
import ./outline { Outline }
import ./packed { PackedObjects, Rows }
import ./pricing

// A turn for each capture and its extra cost if it was rejected, and a flag for each object.
pub data Plan { turns: List<Turn>, rejected_costs: List<ByteCount>, is_kept: List<Bool> }

// The captures are in order of rank, with the highest first.
pub fn Plan.of(objects: PackedObjects, captures: Rows, budget: ByteCount) -> Plan {
  bundled = Bundles.of(objects, captures)
  choice = collector.choose(bundled, budget, Memory(bundled))
  is_kept = bundled.kept_objects(choice.turns.map(turn => turn.is_kept), choice.is_kept)
  outlined = Outline.of(bundled)
  past = History(bundled, outlined, choice.kept_at)
  rejected_costs =
    pricing.extra_costs(past, choice.turns.map(turn => not turn.is_kept), pricing.Tuning {})
  Plan { turns: choice.turns, rejected_costs, is_kept }
}

// What the capture added, or would have.
pub fn Plan.extra_cost(self, rank: Int) -> ByteCount {
  if @turns[rank].is_kept { @turns[rank].charge } else { @rejected_costs[rank] }
}
