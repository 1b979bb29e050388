import ./model { Mirror, Row, Sample }
import ./samples { packed_of, roots_of }

fn rows_for(sample: Sample, mirror: Mirror) -> List<Row> {
  survey = samples.survey_of(sample, mirror)
  plan = Plan.of(packed_of(sample.objects), roots_of(sample.captures), sample.budget)
  steps_for(survey, plan).list.map(step => match step.action {
    :discard(position) => Row { verb: "delete", number: mirror[position].0, bytes: step.bytes }
    :delete(object) => Row { verb: "delete", number: object, bytes: step.bytes }
    :upload(object) => Row { verb: "copy", number: object, bytes: step.bytes }
    :withdraw(rank) => Row { verb: "withdraw", number: rank, bytes: step.bytes }
    :publish(rank) => Row { verb: "publish", number: rank, bytes: step.bytes }
  })
}

test "a mirror that's over budget shrinks first, and a shared object goes with its last user" {
  // The pages 1 and 2 share the font 0. Only the empty object 3 is kept.
  sample = Sample {
    objects: [(20, []), (10, [0]), (10, [0]), (0, [])],
    captures: [[1], [3], [2]],
    budget: 29,
  }

  expect model.steps_text(rows_for(sample, [(2, 10), (1, 10), (0, 20)]))
    == "withdraw\tc2\t40\ndelete\to2\t30\nwithdraw\tc0\t30\ndelete\to0\t10\ndelete\to1\t0\n"
      + "copy\to3\t0\npublish\tc1\t0\n"
}

test "matches the model on any small graph and mirror" (seed: u64) {
  sample = samples.tangle(seed, 12)
  mirror = samples.mirror_for(sample, seed)
  expect rows_for(sample, mirror) == model.update(sample, mirror).rows
}

test "matches the model on long chains and large shared parts" (shape: u8, seed: u64) {
  sample = samples.of_shape(shape, seed)
  mirror = samples.mirror_for(sample, seed)
  expect rows_for(sample, mirror) == model.update(sample, mirror).rows
}

test "the mirror's sizes and the objects' may each add up to the largest that's allowed" {
  most = Int.max_value()
  sample = Sample {
    objects: [(most - 1, []), (1, [])],
    captures: [[0], [1]],
    budget: each(0, most - 1, most),
  }

  mirror: Mirror = [(each(0, 2), most - 1), (1, 1)]
  expect rows_for(sample, mirror) == model.update(sample, mirror).rows
}
