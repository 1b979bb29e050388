// Works out all that the lists say, from an archive and a budget.
import ./bundles { Bundles }
import ./collector { Turns }
import ./history { History, Rank, are_turns }
import ./memory { Memory }
import ./objects { ByteCount }
import ./packed { PackedObjects, Sizes }
import ./rows { Rows }
import ./pricing

// A turn for each capture, and a flag and a size for each object.
pub type Plan {
  pub readonly turns: Turns,
  pub readonly is_kept: List<Bool>,
  pub readonly sizes: Sizes,
  bundled: Bundles,
  kept_at: List<Rank>,
}
  claim are_turns(@bundled.demand(), @kept_at)

// The captures are in order of rank, with the highest first.
pub fn Plan.of(take objects: PackedObjects, take captures: Rows, budget: ByteCount) -> Plan {
  bundled = Bundles.of(objects, captures)
  sizes = objects.into_sizes()
  choice = collector.choose(bundled, budget, Memory(bundled))
  is_kept = bundled.kept_objects(choice.turns.is_kept, choice.is_kept)
  Plan { turns: choice.turns, is_kept, sizes, bundled, kept_at: choice.kept_at }
}

// What each capture added, or would have. No decision depends on this, so it can be done later.
pub fn Plan.extra_costs(self) -> List<ByteCount> {
  past = History(@bundled, @kept_at)
  var costs =
    pricing.extra_costs(past, @turns.is_kept.map(is_kept => not is_kept), pricing.Tuning {})
  for rank, is_kept in @turns.is_kept {
    if is_kept { costs[rank] = @turns.charge(rank) }
  }

  costs
}
