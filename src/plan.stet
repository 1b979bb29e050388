// Works out all that the lists say, from an archive and a budget.
import ./bundles { Bundles }
import ./collector { Turn }
import ./history { History, Rank }
import ./memory { Memory }
import ./objects { ByteCount }
import ./packed { PackedObjects, Rows }
import ./pricing

// A turn for each capture, and a flag for each object.
pub type Plan {
  pub readonly turns: List<Turn>,
  pub readonly is_kept: List<Bool>,
  bundled: Bundles,
  kept_at: List<Rank>,
}

// The captures are in order of rank, with the highest first.
pub fn Plan.of(objects: PackedObjects, captures: Rows, budget: ByteCount) -> Plan {
  bundled = Bundles.of(objects, captures)
  choice = collector.choose(bundled, budget, Memory(bundled))
  is_kept = bundled.kept_objects(choice.turns.map(turn => turn.is_kept), choice.is_kept)
  Plan { turns: choice.turns, is_kept, bundled, kept_at: choice.kept_at }
}

// What each capture added, or would have. No decision depends on this, so it can be done later.
pub fn Plan.extra_costs(self) -> List<ByteCount> {
  past = History(@bundled, @kept_at)
  var costs = pricing.extra_costs(past, @turns.map(turn => not turn.is_kept), pricing.Tuning {})
  for rank, turn in @turns {
    if turn.is_kept { costs[rank] = turn.charge }
  }

  costs
}
