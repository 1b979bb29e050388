import ./model
import ./samples

test "an object is held only at its size, and a capture is live only with all that it needs" {
  // 0 and 1 need each other, and 1 needs 2. Nothing is listed for 4, though it's empty.
  objects = samples.objects_of([(5, [1]), (6, [0, 2]), (7, []), (8, []), (0, [3])])
  last_size = each(7, 70)
  survey = Survey.of(objects, samples.roots_of([[0], [3], [3, 2], [4]]), [
    Entry { object: 3, size: 8 },
    Entry { object: none, size: 0 },
    Entry { object: 0, size: 5 },
    Entry { object: 1, size: 6 },
    Entry { object: 2, size: last_size },
  ])

  is_whole = last_size == 7
  expect survey.is_held == [true, true, is_whole, true, false]
  expect survey.is_live == [is_whole, true, is_whole, false]
}

test "matches the model on any graph and mirror" (shape: u8, seed: u64) {
  sample = samples.of_shape(shape, seed)
  mirror = samples.mirror_for(sample, seed)
  survey = samples.survey_of(sample, mirror)
  expect survey.is_held == model.held(sample, mirror)
  expect survey.is_live == sample.captures.map(roots => model.is_whole(sample, mirror, roots))
}
