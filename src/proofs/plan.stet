// Why the collector's choice of bundles keeps the rules for objects.
part of plan

spec fn Pricer.serves(self, demand: Demand, verdicts: [Bool]) -> Bool {
  are_turns(@bundled.demand(), @kept_at)
    and @bundled.capture_count == verdicts.size
    and every rank in 0..verdicts.size {
      @bundled.own_size(rank) + owed_size(@bundled.demand(), @kept_at, rank)
        == demand.extra_cost(verdicts, rank)
    }
}

proof fn carries_over(bundled: Bundles, choice: Choice) {
  spec demand = bundled.cut.demand
  spec verdicts = choice.turns.is_kept

  require verdicts.size == bundled.capture_count <= never_kept
  require tells_turns(bundled.demand(), verdicts, choice.kept_at, choice.is_kept)

  claim every rank in 0..verdicts.size {
    bundled.extra_cost(verdicts, rank) == demand.extra_cost(verdicts, rank)
  }

  claim Pricer { bundled, kept_at: choice.kept_at }.serves(demand, verdicts)
  claim every object in 0..demand.web.sizes.size {
    bundled.cut.is_in_kept(choice.is_kept, verdicts, object)
      == demand.is_kept_before(verdicts, verdicts.size, object)
  }

  bundled.keeps_costs(verdicts)
  bundled.keeps_what_is_needed(verdicts, choice.is_kept)
  prove every rank in 0..verdicts.size {
    owed_size(bundled.demand(), choice.kept_at, rank) == bundled.demand().extra_cost(verdicts, rank)
  } by {
    history.owes_extra_cost(bundled.demand(), verdicts, choice.kept_at, choice.is_kept, rank)
  }
}

// After each turn, the room has lost the size of the objects that are kept so far.
proof fn charges_add_up(demand: Demand, turns: Turns, count: Int) {
  require 0 <= count < turns.rooms.size
  require every rank in 0..count {
    turns.keeps_what_fits(rank, demand.extra_cost(turns.is_kept, rank))
  }

  decreases count
  claim demand.web.size_where(object => demand.is_kept_before(turns.is_kept, count, object))
    == turns.rooms[0] - turns.rooms[count]

  if count > 0 {
    rank = count - 1
    charges_add_up(demand, turns, rank)
    prove demand.web.size_where(object => demand.is_kept_before(turns.is_kept, count, object))
      == demand.web.size_where(object => demand.is_kept_before(turns.is_kept, rank, object))
        + if is_flagged(rank, turns.is_kept) { demand.extra_cost(turns.is_kept, rank) } else { 0 }
  }
}

proof fn leaves_nothing_out(demand: Demand, verdicts: [Bool], is_kept: [Bool]) {
  require is_kept.size == demand.web.sizes.size, verdicts.size == demand.captures.size
  require every object, flag in is_kept {
    flag == demand.is_kept_before(verdicts, verdicts.size, object)
  }

  claim demand.web.is_self_contained(is_kept)
  claim every rank, roots in demand.captures {
    every object, flag in is_kept {
      if verdicts[rank] and is_listed(object, roots) { flag }
    }
  }
}
