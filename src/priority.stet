// The proof that a lower-ranked capture never displaces a higher-ranked one.
part of collector

// If two rankings begin with the same captures, those get the same turns, whatever comes below.
pub proof fn lower_ranks_displace_nothing(
  objects: Objects,
  budget: ByteCount,
  first: [Roots],
  second: [Roots],
  shared_count: Size,
) {
  require shared_count <= first.size, shared_count <= second.size
  require first[..shared_count] == second[..shared_count]
  claim if collect(objects, first, budget) returns one
      and collect(objects, second, budget) returns other {
    one.turns[..shared_count] == other.turns[..shared_count]
  }

  earlier_turns_stay(objects, first, budget, shared_count)
  earlier_turns_stay(objects, second, budget, shared_count)
}

proof fn earlier_turns_stay(objects: Objects, captures: [Roots], budget: ByteCount, count: Size) {
  require count <= captures.size
  claim if replayed(objects, captures, budget) is some(later) {
    replayed(objects, captures[..count], budget) is some(earlier)
      and earlier.turns.size == count
      and earlier.turns.is_prefix_of(later.turns)
  }

  if captures.size > 0 {
    earlier_turns_stay(
      objects,
      captures[..captures.size - 1],
      budget,
      min(count, captures.size - 1),
    )
  }
}

// The collector after these captures' turns, or none if one of the turns doesn't return.
spec fn replayed(objects: Objects, captures: [Roots], budget: ByteCount) -> Collector? {
  last = captures.last() else return before_any_turn(objects, budget)
  after_turn(try replayed(objects, captures[..captures.size - 1], budget), last)
}

fn before_any_turn(objects: Objects, budget: ByteCount) -> Collector? { Collector(objects, budget) }

fn after_turn(take collector: Collector, roots: Roots) -> Collector? {
  collector.take_turn(roots)
  collector
}
