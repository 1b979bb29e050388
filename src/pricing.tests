import ./samples { bundles_of }

test "no tuning changes a cost" (seed: u64, shape: u8, drawn: [u8; 5]) {
  sample = samples.of_shape(shape, seed)
  bundled = bundles_of(sample.objects, sample.captures)
  (kept_at, expected) = samples.turns_of(bundled, sample.budget)
  tuning = Tuning {
    min_heft: drawn[0] % 16,
    limits: Limits { base_steps: drawn[1], min_sharers: drawn[2] % 4, min_layers: drawn[4] % 4 },
    job_count: 1 + drawn[3] % 4,
  }

  is_wanted = List.filled(expected.size, true)
  expect extra_costs(History(bundled, kept_at), is_wanted, tuning) == expected
}
