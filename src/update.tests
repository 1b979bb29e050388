import ./model { Mirror, Row, Sample }
import ./samples

fn rows_for(sample: Sample, mirror: Mirror, copy_limit: ByteCount? = none) -> List<Row> {
  survey = samples.survey_of(sample, mirror)
  plan = samples.plan_of(sample)
  steps_for(survey, plan, copy_limit).list.map(step => match step.action {
    :discard(position) => Row { verb: "delete", number: mirror[position].0, bytes: step.bytes }
    :delete(object) => Row { verb: "delete", number: object, bytes: step.bytes }
    :upload(object) => Row { verb: "copy", number: object, bytes: step.bytes }
    :withdraw(rank) => Row { verb: "withdraw", number: rank, bytes: step.bytes }
    :publish(rank) => Row { verb: "publish", number: rank, bytes: step.bytes }
  })
}

test "a mirror that's over budget shrinks first, and a shared object goes with its last user" {
  // The pages 1 and 2 share the font 0. Only the empty object 3 is kept.
  sample = Sample {
    objects: [(20, []), (10, [0]), (10, [0]), (0, [])],
    captures: [[1], [3], [2]],
    budget: 29,
  }

  expect model.steps_text(rows_for(sample, [(2, 10), (1, 10), (0, 20)]))
    == "withdraw\tc2\t40\ndelete\to2\t30\nwithdraw\tc0\t30\ndelete\to0\t10\ndelete\to1\t0\n"
      + "copy\to3\t0\npublish\tc1\t0\n"
}

test "matches the model on any small graph and mirror" (seed: u64) {
  sample = samples.tangle(seed, 12)
  mirror = samples.mirror_for(sample, seed)
  expect rows_for(sample, mirror) == model.update(sample, mirror).rows
}

test "matches the model on long chains and large shared parts" (shape: u8, seed: u64) {
  sample = samples.of_shape(shape, seed)
  mirror = samples.mirror_for(sample, seed)
  expect rows_for(sample, mirror) == model.update(sample, mirror).rows
}

test "the mirror's sizes and the objects' may each add up to the largest that's allowed" {
  most = Int.max_value()
  sample = Sample {
    objects: [(most - 1, []), (1, [])],
    captures: [[0], [1]],
    budget: each(0, most - 1, most),
  }

  mirror: Mirror = [(each(0, 2), most - 1), (1, 1)]
  expect rows_for(sample, mirror) == model.update(sample, mirror).rows
}

test "matches the model under any limit" (seed: u64, is_long: Bool, limit: u8) {
  sample = if is_long { samples.sparse(seed, 60) } else { samples.tangle(seed, 12) }
  (mirror, copy_limit) = (samples.mirror_for(sample, seed), Int(limit % 20))
  night = model.update(sample, mirror, copy_limit)
  if night.stopped_at is some(object) and night.rows.all(row => row.verb != "copy") {
    expect rows_for(sample, mirror, copy_limit) fails OverLimit { object: named }
      and named == object
  } else {
    expect rows_for(sample, mirror, copy_limit) == night.rows
  }
}

// This carries the steps out as the mirror's owner would, with no thought for how they're chosen.
// `served` has the captures that readers can open, and lasts from one night to the next.
fn carry_out(row: Row, sample: Sample, edit mirror: Mirror, edit served: List<Int>) {
  match row.verb {
    "delete" => {
      _ = mirror.remove(mirror.find_where(entry => entry.0 == row.number) else panic("it's there"))
    }
    "copy" => {
      expect mirror.all(entry => entry.0 != row.number) and row.bytes <= sample.budget
      mirror.push((row.number, sample.objects[row.number].0))
    }
    "publish" => { _ = served.push_unique(row.number) }
    else => served.retain(rank => rank != row.number)
  }

  expect row.bytes == mirror.sum(entry => entry.1)
  expect served.all(rank => model.is_whole(sample, mirror, sample.captures[rank]))
}

test "a capture with a listed root is withdrawn before anything that it needs is deleted" (
  shape: u8,
  seed: u64,
) {
  sample = samples.of_shape(shape, seed)
  mirror = samples.mirror_for(sample, seed)
  rows = rows_for(sample, mirror)
  for rank, roots in sample.captures {
    if not mirror.any(entry => roots.has(entry.0)) { continue }
    is_needed = model.needed_by(sample, roots)
    for row in rows {
      if row.verb == "withdraw" and row.number == rank { break }
      expect not (row.verb == "delete" and is_needed.get(row.number) == true)
    }
  }
}

test "night after night, no reader finds a gap, and the mirror ends with just what's kept" (
  seed: u64,
  limit: u8,
) {
  sample = samples.sparse(seed, 40)
  copy_limit = 5 + Int(limit % 10)  // No object is larger than 5.
  model.Answer { turns, is_kept } = model.answer(sample)
  ranks = List.filled_by(turns.size, rank => rank)
  kept =
    List.filled_by(is_kept.size, id => (id, sample.objects[id].0)).filter(entry => is_kept[entry.0])

  var mirror = samples.mirror_for(sample, seed), copied: List<Int> = []
  var served = ranks.filter(rank => model.is_whole(sample, mirror, sample.captures[rank]))
  loop {
    copied.clear()
    for row in rows_for(sample, mirror, copy_limit) {
      before = kept.filter(entry => mirror.has(entry))
      carry_out(row, sample, edit mirror, edit served)
      expect before.all(entry => mirror.has(entry))
      if row.verb == "copy" { copied.push(sample.objects[row.number].0) }
    }

    expect copied.sum() <= copy_limit
    if kept.all(entry => mirror.has(entry)) { break }
    expect not copied.is_empty()
  }

  expect mirror.sorted() == kept
  expect served.sorted() == ranks.filter(rank => turns[rank].0)
}
