import ./model
import ./samples { packed_of, roots_of }

// A small limit makes the memory screen the captures of a small graph, several times.
test "no tuning of the memory changes a turn" (seed: u64, shape: u8, max_steps: u8) {
  sample = samples.of_shape(shape, seed)
  bundled = Bundles.of(packed_of(sample.objects), roots_of(sample.captures))
  choice = choose(bundled, sample.budget, Memory.with_max_steps(bundled, max_steps))
  expect choice.turns == model.answer(sample).turns.map(((is_kept, cost, room)) => {
    Turn { is_kept, charge: if is_kept { cost } else { 0 }, room }
  })

  expect choice.kept_at == samples.turns_of(bundled, sample.budget).0
}
