// The proof that a lower-ranked capture never displaces a higher-ranked one. None of this is built
// into the program.
import ./demand { Demand }
import ./plan { Plan }
import ./web { Web, are_distinct, is_flagged, is_listed }

// If two plans have the same budget and begin with the same `count` captures, those get the same
// turns, whatever comes below them. The later plan may have more objects, and in another order:
// `places` has the new position of each of the earlier one's.
pub proof fn lower_ranks_displace_nothing(earlier: Plan, later: Plan, places: [u32], count: Size) {
  require earlier.budget == later.budget, begin_alike(earlier.demand, later.demand, places, count)
  decreases count
  claim earlier.turns.is_kept[..count] == later.turns.is_kept[..count]
  claim earlier.turns.rooms[..=count] == later.turns.rooms[..=count]
  claim every rank in 0..count {
    earlier.demand.extra_cost(earlier.turns.is_kept, rank)
      == later.demand.extra_cost(later.turns.is_kept, rank)
  }

  if count > 0 {
    rank = count - 1
    lower_ranks_displace_nothing(earlier, later, places, rank)
    costs_agree(
      earlier.demand, later.demand, places, earlier.turns.is_kept, later.turns.is_kept, rank,
    )
  }
}

spec fn begin_alike(earlier: Demand, later: Demand, places: [u32], count: Int) -> Bool {
  is_inside(earlier.web, later.web, places)
    and count <= min(earlier.captures.size, later.captures.size)
    and every rank in 0..count {
      are_moved(earlier.captures[rank], later.captures[rank], places)
    }
}

// Whether each object of `small` has a place of its own in `large`, with the same size and needs.
spec fn is_inside(small: Web, large: Web, places: [u32]) -> Bool {
  places.size == small.sizes.size and are_distinct(places) and every object, place in places {
    large.sizes.get(place) == small.sizes[object]
      and are_moved(small.needs[object], large.needs[place], places)
  }
}

spec fn are_moved(ids: [u32], moved: [u32], places: [u32]) -> Bool {
  ids.size == moved.size and every at, id in ids { places.get(id) == moved[at] }
}

proof fn costs_agree(
  earlier: Demand,
  later: Demand,
  places: [u32],
  verdicts: [Bool],
  later_verdicts: [Bool],
  rank: Int,
) {
  require rank >= 0, begin_alike(earlier, later, places, rank + 1)
  require every higher in 0..rank {
    is_flagged(higher, verdicts) == is_flagged(higher, later_verdicts)
  }

  claim earlier.extra_cost(verdicts, rank) == later.extra_cost(later_verdicts, rank)

  prove every higher in 0..rank + 1 {
    every object, place in places { earlier.needs(higher, object) == later.needs(higher, place) }
  } by {
    needs_agree(earlier, later, places, higher)
  }

  needs_agree(earlier, later, places, rank)
  is_new = range_list(0, later.web.sizes.size).map(
    place => later.needs(rank, place) and not later.is_kept_before(later_verdicts, rank, place)
  )
  prove every object, place in places {
    is_flagged(place, is_new)
      == (earlier.needs(rank, object) and not earlier.is_kept_before(verdicts, rank, object))
  }

  later.web.lists_each_once(places, is_new)
  prove later.extra_cost(later_verdicts, rank)
    == later.web.size_where(place => is_flagged(place, is_new) and is_listed(place, places))
  prove earlier.extra_cost(verdicts, rank)
    == places.sum(place => if is_flagged(place, is_new) { later.web.size_of(place) } else { 0 })
}

// A capture needs the same objects as it did, and none of the new ones.
proof fn needs_agree(earlier: Demand, later: Demand, places: [u32], rank: Int) {
  require rank >= 0, begin_alike(earlier, later, places, rank + 1)
  claim every object, place in places { earlier.needs(rank, object) == later.needs(rank, place) }
  claim every place in 0..later.web.sizes.size {
    is_listed(place, places) or not later.needs(rank, place)
  }

  prove every user, place in places {
    every used, used_place in places {
      earlier.web.names(user, used) == later.web.names(place, used_place)
    }
  }

  earlier.web.passes_down(object => places.get(object) is some(place) and later.needs(rank, place))
  later.web.passes_down(place => was_needed(earlier, places, rank, place))
}

spec fn was_needed(earlier: Demand, places: [u32], rank: Int, place: Int) -> Bool {
  any object, other in places { other == place and earlier.needs(rank, object) }
}
