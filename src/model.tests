// The spec's words, done slowly. It works out all that each capture needs from scratch, has nothing
// to roll back or remember, and calls none of the program's code.

// Each object is its size and the objects that it needs. Each capture is its roots.
pub data Sample { objects: List<(Int, List<Int>)>, captures: List<List<Int>>, budget: Int }

// Each turn is whether the capture was kept, its extra cost, and the room before it.
pub data Answer { turns: List<(Bool, Int, Int)>, is_kept: List<Bool> }

pub fn answer(sample: Sample) -> Answer {
  var is_kept = List.filled(sample.objects.size, false), turns = List<(Bool, Int, Int)>()
  for roots in sample.captures {
    is_needed = needed_by(sample, roots)
    with_capture = List.filled_by(is_kept.size, object => is_kept[object] or is_needed[object])
    before = size_of(sample, is_kept)
    after = size_of(sample, with_capture)
    turns.push((after <= sample.budget, after - before, sample.budget - before))
    if after <= sample.budget { is_kept = with_capture }
  }

  Answer { turns, is_kept }
}

pub fn needed_by(sample: Sample, take pending: List<Int>) -> List<Bool> {
  var is_needed = List.filled(sample.objects.size, false)
  while pending.pop() is some(object) {
    if not is_needed[object] { pending.extend(sample.objects[object].1) }
    is_needed[object] = true
  }

  is_needed
}

fn size_of(sample: Sample, flags: [Bool]) -> Int {
  var total = 0
  for object, (size, _) in sample.objects {
    if flags[object] { total += size }
  }

  total
}

// The two input files.
pub fn texts(sample: Sample) -> (Text, Text) {
  var objects = "", captures = ""
  for id, (size, needs) in sample.objects { objects.add("o{id} {size} {object_names(needs)}\n") }
  for id, roots in sample.captures { captures.add("c{id} {object_names(roots)}\n") }
  (objects, captures)
}

fn object_names(ids: [Int]) -> Text { ids.map(id => "o{id}").join(" ") }

// Each list's file name and text.
pub fn lists(sample: Sample) -> Map<Text, Text> {
  Answer { turns, is_kept } = answer(sample)
  var expected = Map<Text, Text>()
  for list in ["keep-objects", "evict-objects", "keep-captures", "evict-captures"] {
    expected["{list}.tsv"] = ""
  }

  for id, (size, _) in sample.objects {
    expected[if is_kept[id] { "keep-objects.tsv" } else { "evict-objects.tsv" }].add(
      "o{id}\t{size}\n"
    )
  }

  for id, (fits, cost, room) in turns {
    expected[if fits { "keep-captures.tsv" } else { "evict-captures.tsv" }].add(
      "c{id}\t{id + 1}\t{cost}\t{room}\n"
    )
  }

  expected
}

// Each entry is a name's number and a size. A number past the last object's is an unknown name.
pub type Mirror = List<(Int, Int)>

pub fn held(sample: Sample, mirror: Mirror) -> List<Bool> {
  List.filled_by(sample.objects.size, object => mirror.has((object, sample.objects[object].0)))
}

// Whether the mirror holds everything that these roots need.
pub fn is_whole(sample: Sample, mirror: Mirror, roots: List<Int>) -> Bool {
  for object, is_needed in needed_by(sample, roots) {
    if is_needed and not mirror.has((object, sample.objects[object].0)) { return false }
  }

  true
}

// A step, with the number in its object's or its capture's name.
pub data Row { verb: Text, number: Int, bytes: Int }

// `serving` has the evicted live captures that aren't yet withdrawn, with the lowest-ranked last.
// `stopped_at` is the object whose copy would have gone over the limit.
pub data Night { rows: List<Row>, mirror: Mirror, serving: List<Int>, stopped_at: Int? = none }

pub fn update(sample: Sample, mirror: Mirror, copy_limit: Int? = none) -> Night {
  turns = answer(sample).turns
  ranks = List.filled_by(turns.size, rank => rank)
  kept = ranks.filter(rank => turns[rank].0)
  live = ranks.filter(rank => is_whole(sample, mirror, sample.captures[rank]))
  var night = Night { rows: [], mirror, serving: live.filter(rank => not kept.has(rank)) }

  for rank in ranks.reversed() {
    has_listed_root = mirror.any(entry => sample.captures[rank].has(entry.0))
    if has_listed_root and not live.has(rank) { night.note("withdraw", rank) }
  }

  is_held = held(sample, mirror)
  is_wanted = needed_by_any(sample, live + kept)
  for (number, _) in mirror {
    if not (number < is_held.size and is_held[number] and is_wanted[number]) {
      night.delete(number)
    }
  }

  while night.bytes() > sample.budget { night.retire(sample, kept) }
  for rank in kept {
    for object, is_needed in needed_by_any(sample, [rank]) {
      size = sample.objects[object].0
      if not is_needed or night.mirror.has((object, size)) { continue }
      copied =
        night.rows.sum(row => if row.verb == "copy" { sample.objects[row.number].0 } else { 0 })
      if copy_limit is some(limit) and copied + size > limit {
        return Night { ..night, stopped_at: object }
      }

      while night.bytes() + size > sample.budget { night.retire(sample, kept) }
      night.mirror.push((object, size))
      night.note("copy", object)
    }

    night.note("publish", rank)
  }

  while not night.serving.is_empty() { night.retire(sample, kept) }
  night
}

fn needed_by_any(sample: Sample, ranks: [Int]) -> List<Bool> {
  needed_by(sample, ranks.flat_map(rank => sample.captures[rank]))
}

fn Night.bytes(self) -> Int { @mirror.sum(entry => entry.1) }

fn Night.note(edit self, verb: Str, number: Int) {
  @rows.push(Row { verb, number, bytes: @bytes() })
}

fn Night.delete(edit self, number: Int) {
  @mirror.retain(entry => entry.0 != number)
  @note("delete", number)
}

fn Night.retire(edit self, sample: Sample, kept: [Int]) {
  rank = @serving.pop() else panic("there's a capture to retire")
  @note("withdraw", rank)
  is_needed = needed_by_any(sample, @serving + kept)
  for (object, _) in @mirror.sorted() {
    if not is_needed[object] { @delete(object) }
  }
}

pub fn steps_text(rows: [Row]) -> Text {
  rows
    .map(row => {
      letter = if row.verb is "copy" | "delete" { "o" } else { "c" }
      "{row.verb}\t{letter}{row.number}\t{row.bytes}\n"
    })
    .join("")
}

pub fn mirror_text(mirror: Mirror) -> Text {
  mirror.map(((number, size)) => "o{number}\t{size}\n").join("")
}
