import ./model { Answer, Sample }
import ./samples { objects_of }

fn captures_of(sample: Sample) -> List<Roots> {
  sample.captures.map(roots => roots.map(root => u32(root)))
}

fn answer_of(turns: [Turn], is_kept: [Bool]) -> Answer {
  Answer { turns: turns.map(turn => (turn.is_kept, turn.extra_cost, turn.room)), is_kept }
}

fn answer(sample: Sample) -> Answer {
  plan = collect(objects_of(sample.objects), captures_of(sample), sample.budget)
  answer_of(plan.turns, plan.is_kept)
}

test "a rejected capture's cost is the one at its turn, and later captures still get theirs" {
  // Pages 0 and 1 share the image 2. Page 0 is tried before and after the image is kept.
  sample = Sample {
    objects: [(50, [2]), (1, [2]), (10, [])],
    captures: [[0], [1], [0]],
    budget: 20,
  }

  expect answer(sample) == Answer {
    turns: [(false, 60, 20), (true, 11, 20), (false, 50, 9)],
    is_kept: [false, true, true],
  }
}

test "of two equal captures, the higher-ranked one gets the room" {
  sample = Sample { objects: [(5, []), (5, [])], captures: [[1], [0]], budget: 9 }
  expect answer(sample).is_kept == [false, true]
}

test "an empty archive has an empty plan" {
  expect answer(Sample { objects: [], captures: [], budget: 0 })
    == Answer { turns: [], is_kept: [] }
}

test "matches the model on any small graph" (seed: u64) {
  sample = samples.tangle(seed, 12)
  expect answer(sample) == model.answer(sample)
}

test "a capture added at any rank changes no turn above it" (seed: u64, position: u8, root: u8) {
  var sample = samples.tangle(seed, 12)
  before = answer(sample)
  rank = Int(position) % (sample.captures.size + 1)
  sample.captures.insert(rank, [Int(root) % sample.objects.size])
  expect answer(sample).turns[..rank] == before.turns[..rank]
}

test "matches the model on sites with large shared parts" (seed: u64) {
  sample = samples.site(seed)
  expect answer(sample) == model.answer(sample)
}

// Small limits make the memory fill up and overspend on small graphs.
test "no tuning of the memory changes an answer" (
  seed: u64,
  is_site: Bool,
  part_steps: u8,
  footprint: u8,
  free_steps: u16,
) {
  sample = if is_site { samples.site(seed) } else { samples.tangle(seed, 30) }
  objects = objects_of(sample.objects)
  tuning = Tuning { min_part_steps: part_steps % 16, max_footprint: footprint, free_steps }
  var collector = Collector {
    marker: Marker(objects, sample.budget),
    memory: Memory(objects, tuning),
  }

  for roots in captures_of(sample) { collector.take_turn(roots) }
  expect answer_of(collector.turns, collector.marker.is_kept) == model.answer(sample)
}

test "a remembered part isn't traced again, until a capture that needs it fits" {
  // Objects 0 to 99 are the images of the theme 100. The pages 101 and 102 both need it.
  var rows = List.filled(100, (1, List<Int>()))
  rows.append([(1, List.filled_by(100, image => image)), (50, [100]), (1, [100])])
  objects = objects_of(rows)
  var collector = Collector(objects, 102)
  for _ in 0..3 { collector.take_turn([101]) }
  expect collector.marker.trail == [101, 100]
  expect collector.turns[2] == Turn { is_kept: false, extra_cost: 151, room: 102 }

  collector.take_turn([102])
  expect collector.marker.trail.size == 102
  expect collector.turns[3] == Turn { is_kept: true, extra_cost: 102, room: 102 }
}

test "captures that each enter a chain lower down don't each retrace it" {
  objects = objects_of(List.filled_by(4000, link => (1, List.filled(min(link, 1), link - 1))))
  tuning = Tuning { ..Tuning.suited_to(objects), free_steps: 0, min_part_steps: 16 }
  var collector = Collector { marker: Marker(objects, 0), memory: Memory(objects, tuning) }
  var marked = 0
  for rank in 0..400 {
    collector.take_turn([u32(3999 - 10 * rank)])
    expect collector.turns[rank].extra_cost == 4000 - 10 * rank
    marked += collector.marker.trail.size
  }

  // Without a memory, it would be 802,000.
  expect marked < 80_000
}
