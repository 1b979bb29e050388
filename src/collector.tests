import ./model
import ./samples { bundles_of }

// A low threshold makes the memory screen the captures of a small graph, several times.
test "no tuning of the memory changes a turn" (seed: u64, shape: u8, threshold: u8) {
  sample = samples.of_shape(shape, seed)
  bundled = bundles_of(sample.objects, sample.captures)
  choice = choose(bundled, sample.budget, Memory.with_threshold(bundled, threshold))
  expected = model.answer(sample).turns
  expect choice.turns.is_kept == expected.map(turn => turn.0)
  for rank, (is_kept, cost, room) in expected {
    expect choice.turns.rooms[rank] == room
      and choice.turns.charge(rank) == if is_kept { cost } else { 0 }
  }

  expect choice.kept_at == samples.turns_of(bundled, sample.budget).0
}
