import random

type Step = add_run | add_scattered | union | zero_weight | clear

// These are on each side of the sizes at which a trie gets taller.
const slot_counts = [1, 256, 257, 2048, 2049]

test "agrees with hash sets" (steps: List<Step>, seed: u64) {
  var rng = random.new(seed)
  count = slot_counts[rng.below(slot_counts.size)]
  var weights = List.filled_by(count, slot => slot + 1)
  var sets = Sets(weights), made: List<(SetId, Set<Slot>)> = [(empty, Set())]
  for step in steps {
    (first, first_slots) = copy made[rng.below(made.size)]
    (second, second_slots) = copy made[rng.below(made.size)]
    match step {
      :add_run | :add_scattered => {
        start = rng.below(count)
        stride = if step is :add_run { 1 } else { rng.below(count) }
        slots = List.filled_by(rng.below(40), at => u32((start + at * stride) % count))
        made.push((sets.set_of(slots), Set.of(slots)))
      }
      :union => made.push((sets.union(first, second), first_slots.union(second_slots)))
      :zero_weight => if rng.choice(first_slots.keys()) is some(slot) {
        sets.zero_weight(slot)
        weights[slot] = 0
      }
      :clear => {
        sets.clear()
        made.truncate(1)
      }
    }

    for (set, slots) in made {
      probe = u32(rng.below(count))
      expect sets.weight(set) == slots.keys().sum(slot => weights[slot])
      expect slots.all(slot => sets.has(set, slot)) and sets.has(set, probe) == slots.has(probe)
    }
  }
}

test "a small change to a large, scattered set only takes work along one path" {
  var sets = Sets(List.filled(30_000, 1))
  first = sets.set_of(List.filled_by(10_000, at => u32(3 * at)))
  second = sets.set_of(List.filled_by(10_000, at => u32(3 * at + 1)))
  both = sets.union(first, second)
  expect sets.weight(both) == 20_000

  before_zeroing = sets.steps
  sets.zero_weight(29_997)
  expect sets.weight(both) == 19_999 and sets.steps - before_zeroing == 4

  extra = sets.set_of([2])
  larger = sets.union(first, extra)
  before_union = sets.steps
  all = sets.union(larger, second)

  // The top is merged, and so are the children of each node on that path, mostly from the cache.
  expect sets.steps - before_union == 1 + 2 + 8 + 8 and sets.weight(all) == 20_000
}

test "a union from before a clear isn't mistaken for one after it" {
  var sets = Sets([1, 2, 4, 8])
  for (one, other, weight) in [(u32(0), u32(1), 3), (2, 3, 12)] {
    first = sets.set_of([one])
    second = sets.set_of([other])
    both = sets.union(first, second)
    expect sets.weight(both) == weight
    sets.clear()
  }
}
