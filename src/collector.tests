import ./model { Answer, Sample }
import ./samples { objects_of }

fn answer(sample: Sample) -> Answer {
  captures = sample.captures.map(roots => roots.map(root => u32(root)))
  plan = collect(objects_of(sample.objects), captures, sample.budget)
  Answer {
    turns: plan.turns.map(turn => (turn.is_kept, turn.extra_cost, turn.room)),
    is_kept: plan.is_kept,
  }
}

test "a rejected capture's cost is the one at its turn, and later captures still get theirs" {
  // Pages 0 and 1 share the image 2. Page 0 is tried before and after the image is kept.
  sample = Sample {
    objects: [(50, [2]), (1, [2]), (10, [])],
    captures: [[0], [1], [0]],
    budget: 20,
  }

  expect answer(sample) == Answer {
    turns: [(false, 60, 20), (true, 11, 20), (false, 50, 9)],
    is_kept: [false, true, true],
  }
}

test "of two equal captures, the higher-ranked one gets the room" {
  sample = Sample { objects: [(5, []), (5, [])], captures: [[1], [0]], budget: 9 }
  expect answer(sample).is_kept == [false, true]
}

test "an empty archive has an empty plan" {
  expect answer(Sample { objects: [], captures: [], budget: 0 })
    == Answer { turns: [], is_kept: [] }
}

test "matches the model on any small graph" (seed: u64) {
  sample = samples.tangle(seed, 12)
  expect answer(sample) == model.answer(sample)
}

test "a capture added at any rank changes no turn above it" (seed: u64, position: u8, root: u8) {
  var sample = samples.tangle(seed, 12)
  before = answer(sample)
  rank = Int(position) % (sample.captures.size + 1)
  sample.captures.insert(rank, [Int(root) % sample.objects.size])
  expect answer(sample).turns[..rank] == before.turns[..rank]
}
