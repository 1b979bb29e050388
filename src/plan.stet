// Works out all that the lists say, from an archive and a budget.
//
// It avoids retracing in three ways:
// 1. An object that's named just once joins a *bundle* with whatever names it, so a gallery is
//    added up once, and is one step in any trace (bundles.stet).
// 2. Each capture in turn marks its bundles, and is rolled back as soon as it overflows
//    (collector.stet). What doesn't fit never will, so that's remembered (memory.stet).
// 3. The rejected captures' exact costs are worked out afterward, from the turn at which each
//    bundle was kept (history.stet). Those with the same large parts share one trace
//    (pricing.stet).
import ./bundles { Bundles }
import ./collector { Choice, Turns }
import ./demand { Demand }
import ./history { History, Rank, are_turns, never_kept, owed_size, tells_turns }
import ./memory { Memory }
import ./objects { ByteCount }
import ./packed { PackedObjects, Sizes }
import ./pricing
import ./rows { Rows }
import ./web { is_flagged, is_listed }

part proofs/plan

// A turn for each capture, and a flag and a size for each object. Its claims are about the objects
// and captures that it was made from, which `demand` gives.
pub type Plan {
  pub readonly budget: ByteCount,
  pub readonly turns: Turns,
  pub readonly is_kept: List<Bool>,
  pub readonly sizes: Sizes,
  pub readonly demand: ProofOnly<Demand>,
  pricer: Pricer,
}
  claim @turns.is_kept.size == @demand.captures.size
    and @turns.rooms.size == @turns.is_kept.size + 1
  claim @is_kept.size == @demand.web.sizes.size and @sizes.list() == @demand.web.sizes

  // A capture is kept just when all that it would add fits in what the higher-ranked ones left.
  claim @turns.rooms[0] == @budget and every rank in 0..@turns.is_kept.size {
    @turns.keeps_what_fits(rank, @demand.extra_cost(@turns.is_kept, rank))
  }

  // An object is kept just when a kept capture needs it, however indirectly.
  claim every object, is_kept in @is_kept {
    is_kept == @demand.is_kept_before(@turns.is_kept, @turns.is_kept.size, object)
  }

  // So no evicted object is named by a kept capture, or by a kept object.
  claim @demand.web.is_self_contained(@is_kept) and every rank, roots in @demand.captures {
    every object, is_kept in @is_kept {
      if @turns.is_kept[rank] and is_listed(object, roots) { is_kept }
    }
  }

  // The kept objects, each counted once, add up to what the room has lost, and are in budget.
  claim @demand.web.total_size(@is_kept) == @budget - @turns.rooms[@turns.is_kept.size]
  claim @demand.web.total_size(@is_kept) <= @budget

  // The bundles that costs are worked out from give the same costs as the objects.
  claim @pricer.serves(@demand, @turns.is_kept)

// What it takes to work out the rejected captures' costs.
type Pricer { bundled: Bundles, kept_at: List<Rank> }

// The captures are in order of rank, with the highest first.
pub fn Plan.of(take objects: PackedObjects, take captures: Rows, budget: ByteCount) -> Plan {
  claim result.is_for(objects, captures, budget)

  bundled = Bundles.of(objects, captures)
  spec demand = bundled.cut.demand
  sizes = objects.into_sizes()
  choice = collector.choose(bundled, budget, Memory(bundled))
  is_kept = bundled.kept_objects(choice.turns.is_kept, choice.is_kept)
  proof carries_over(bundled, choice)
  proof charges_add_up(demand, choice.turns, choice.turns.is_kept.size)
  proof leaves_nothing_out(demand, choice.turns.is_kept, is_kept)
  Plan {
    budget,
    turns: choice.turns,
    is_kept,
    sizes,
    demand: proof_only(demand),
    pricer: Pricer { bundled, kept_at: choice.kept_at },
  }
}

pub spec fn Plan.is_for(self, objects: PackedObjects, captures: Rows, budget: Int) -> Bool {
  @demand.web == objects.web() and @demand.captures == captures.lists() and @budget == budget
}

// Whether each cost is the size of what its capture needs that no kept capture above it does.
pub spec fn Plan.has_costs(self, costs: [Int]) -> Bool {
  costs.size == @demand.captures.size
    and every rank, cost in costs { cost == @demand.extra_cost(@turns.is_kept, rank) }
}

// What each capture added, or would have. No decision depends on this, so it can be done later.
pub fn Plan.extra_costs(self) -> List<ByteCount> {
  claim @has_costs(result)

  past = History(@pricer.bundled, @pricer.kept_at)
  var costs =
    pricing.extra_costs(past, @turns.is_kept.map(is_kept => not is_kept), pricing.Tuning {})
  for rank, is_kept in @turns.is_kept {
    if is_kept { costs[rank] = @turns.charge(rank) }
  }

  costs
}
