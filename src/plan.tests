import random
import ./model { Answer, Sample }
import ./samples

fn answer(sample: Sample) -> Answer {
  made = samples.plan_of(sample)
  costs = made.extra_costs()
  var turns = List<(Bool, Int, Int)>()
  for rank, is_kept in made.turns.is_kept {
    turns.push((is_kept, costs[rank], made.turns.rooms[rank]))
  }

  Answer { turns, is_kept: made.is_kept }
}

test "a rejected capture's cost is the one at its turn, and later captures still get theirs" {
  // Pages 0 and 1 share the image 2. Page 0 is tried before and after the image is kept.
  sample = Sample {
    objects: [(50, [2]), (1, [2]), (10, [])],
    captures: [[0], [1], [0]],
    budget: 20,
  }

  expect answer(sample) == Answer {
    turns: [(false, 60, 20), (true, 11, 20), (false, 50, 9)],
    is_kept: [false, true, true],
  }
}

test "of two equal captures, the higher-ranked one gets the room" {
  sample = Sample { objects: [(5, []), (5, [])], captures: [[1], [0]], budget: 9 }
  expect answer(sample).is_kept == [false, true]
}

test "an empty archive has an empty plan" {
  expect answer(Sample { objects: [], captures: [], budget: 0 })
    == Answer { turns: [], is_kept: [] }
}

test "matches the model on any small graph" (seed: u64) {
  sample = samples.tangle(seed, 12)
  expect answer(sample) == model.answer(sample)
}

test "a capture added at any rank changes no turn above it" (seed: u64, position: u8, root: u8) {
  var sample = samples.tangle(seed, 12)
  before = answer(sample)
  rank = Int(position) % (sample.captures.size + 1)
  sample.captures.insert(rank, [Int(root) % sample.objects.size])
  expect answer(sample).turns[..rank] == before.turns[..rank]
}

// These name old objects again, which splits their bundles, and give the memory more to screen.
test "new captures with objects of their own change no turn above them in a large graph" (
  seed: u64,
  is_site: Bool,
) {
  var sample = if is_site { samples.site(seed) } else { samples.sparse(seed, 400) }
  before = answer(sample)
  var rng = random.new(seed)
  for _ in 0..rng.between(1, 300) {
    needs = List.filled_by(rng.below(4), _ => rng.below(sample.objects.size))
    sample.captures.push([sample.objects.size])
    sample.objects.push((rng.below(6), needs))
  }

  after = answer(sample)
  expect after.turns[..before.turns.size] == before.turns
  expect every object, was_kept in before.is_kept { after.is_kept[object] or not was_kept }
}

test "matches the model on sites with large shared parts" (seed: u64) {
  sample = samples.site(seed)
  expect answer(sample) == model.answer(sample)
}

test "matches the model on long chains, with captures in several groups" (seed: u64) {
  sample = samples.sparse(seed, 400)
  expect answer(sample) == model.answer(sample)
}

test "sizes may add up to the largest that the input allows" {
  half = Int.max_value() / 2
  sample = Sample {
    objects: [(half, [1, 2]), (half, [2]), (1, [])],
    captures: [[0], [0, 1], [1], [2]],
    budget: each(0, half + 1, Int.max_value()),
  }

  expect answer(sample) == model.answer(sample)
}
