// Object graphs for tests.
import graph { Graph }
import random
import ./bundles { Bundles }
import ./history { Rank, never_kept }
import ./model { Mirror, Sample }
import ./objects { ByteCount, Entry, Objects }
import ./packed { PackedObjects }
import ./plan { Plan }
import ./rows { Rows }
import ./survey { Survey }

// Each row is an object's size, and the objects that it needs.
pub fn objects_of(rows: [(Int, List<Int>)]) -> Objects {
  Objects { sizes: rows.map(row => ByteCount(row.0)), needs: roots_of(rows.map(row => row.1)) }
}

fn packed_of(rows: [(Int, List<Int>)]) -> PackedObjects {
  var objects = PackedObjects()
  for (size, needs) in rows {
    objects.add_objects([size], [needs.size], needs.map(id => u32(id)))
  }

  objects
}

pub fn roots_of(captures: [List<Int>]) -> Rows {
  lists = captures.map(roots => roots.map(root => u32(root)))
  Rows.of(lists.map(list => list[..]))
}

pub fn bundles_of(objects: [(Int, List<Int>)], captures: [List<Int>]) -> Bundles {
  Bundles.of(packed_of(objects), roots_of(captures))
}

pub fn plan_of(sample: Sample) -> Plan {
  Plan.of(packed_of(sample.objects), roots_of(sample.captures), sample.budget)
}

pub fn graph_of(rows: Rows) -> Graph {
  Graph.of_u32_lists(List.filled_by(rows.count(), row => copy rows.at(row)))
}

// Any object may need any other, so there are cycles, doubled needs and unneeded objects.
pub fn tangle(seed: u64, max_objects: Int) -> Sample {
  var rng = random.new(seed)
  count = rng.between(1, max_objects)
  max_needs = rng.between(1, 4)
  objects = List.filled_by(count, _ => (rng.below(6), some_below(edit rng, max_needs, count)))
  captures = List.filled_by(rng.below(20), _ => some_below(edit rng, 2, count) + [rng.below(count)])
  Sample { objects, captures, budget: rng.below(2 * count) }
}

// Objects need a few that come a little earlier, and rarely any other, so there are long chains,
// trees and a few cycles. There can be as many captures as objects, and most won't fit.
pub fn sparse(seed: u64, max_objects: Int) -> Sample {
  var rng = random.new(seed)
  count = rng.between(1, max_objects)
  (max_needs, reach) = (rng.between(1, 4), rng.between(1, 40))
  objects = List.filled_by(count, object => {
    needs = some_below(edit rng, max_needs, reach).map(back => max(object - 1 - back, 0))
    (rng.below(6), if rng.chance(0.02) { needs + [rng.below(count)] } else { needs })
  })

  captures =
    List.filled_by(rng.between(1, count), _ => some_below(edit rng, 2, count) + [rng.below(count)])
  Sample { objects, captures, budget: rng.below(2 * count) }
}

// Assets, then bundles that need assets and other bundles, and then pages that need a few of each.
// Most captures are of a page, and the rest are of an asset, which makes its bundles cheaper.
pub fn site(seed: u64) -> Sample {
  var rng = random.new(seed)
  assets = rng.between(1, 500)
  bundles = rng.between(1, 12)
  pages = 20
  var objects = List.filled_by(assets, _ => (rng.below(6), List<Int>()))
  for at in 0..bundles + pages {
    is_bundle = at < bundles
    own_assets = some_below(edit rng, if is_bundle { 120 } else { 4 }, assets)
    own_bundles = some_below(edit rng, if is_bundle { 1 } else { 3 }, bundles)
    objects.push((rng.below(6), own_assets + own_bundles.map(bundle => assets + bundle)))
  }

  captures = List.filled_by(40, _ => {
    root = if rng.chance(0.3) { rng.below(assets) } else { assets + bundles + rng.below(pages) }
    List.filled(1, root)
  })

  Sample { objects, captures, budget: rng.below(assets) }
}

fn some_below(edit rng: random.Rng, max_count: Int, limit: Int) -> List<Int> {
  count = rng.between(0, max_count)
  List.filled_by(count, _ => rng.below(limit))
}

// The turn at which each shared bundle is kept, and each capture's cost, from a full trace of each.
pub fn turns_of(bundled: Bundles, budget: Int) -> (List<Rank>, List<Int>) {
  var is_marked = List.filled(bundled.shared.sizes.size, false), room = budget
  var kept_at = List.filled(is_marked.size, never_kept), costs = List<Int>()
  needs = graph_of(bundled.shared.needs)
  for rank in 0..bundled.capture_count {
    roots = bundled.roots(rank).map(root => Int(root))
    added = needs.mark_reached(edit is_marked, roots, (_, _) => true)
    cost = bundled.own_bytes(rank) + added.sum(bundle => bundled.shared.sizes[bundle])
    for bundle in added {
      if cost <= room { kept_at[bundle] = u32(rank) } else { is_marked[bundle] = false }
    }

    if cost <= room { room -= cost }
    costs.push(cost)
  }

  (kept_at, costs)
}

pub fn of_shape(shape: u8, seed: u64) -> Sample {
  match shape % 3 {
    0 => tangle(seed, 30)
    1 => sparse(seed, 100)
    else => site(seed)
  }
}

// The objects input, as several crawls might list it. The objects first come up in order, and each
// of an object's needs is on at least one of its lines.
pub fn joined_text(sample: Sample, seed: u64) -> Text {
  var rng = random.new(seed ^ 2), lines = List<Text>()
  for id, (size, needs) in reverse sample.objects {
    var own = List.filled_by(rng.between(1, 3), _ => "o{id} {"0".repeat(rng.below(2))}{size}")
    for need in needs {
      for _ in 0..rng.between(1, 3) { own[rng.below(own.size)].add(" o{need}") }
    }

    for line in own[1..] { lines.insert(rng.between(0, lines.size), line + "\n") }
    lines.insert(0, own[0] + "\n")
  }

  lines.join("")
}

// A mirror that was filled for some of the captures, in any order. It may since have lost objects,
// and gained wrong sizes, stray objects and unknown names.
pub fn mirror_for(sample: Sample, seed: u64) -> Mirror {
  var rng = random.new(seed ^ 1), roots = List<Int>(), mirror = Mirror()
  (share, damage) = ([0.0, 0.2, 0.5, 1.0][rng.below(4)], [0.0, 0.01, 0.1][rng.below(3)])
  for capture in sample.captures {
    if rng.chance(share) { roots.extend(capture) }
  }

  for object, is_needed in model.needed_by(sample, roots) {
    size = if rng.chance(damage) { rng.below(9) } else { sample.objects[object].0 }
    if is_needed != rng.chance(damage) { mirror.push((object, size)) }
  }

  for unknown in 0..rng.below(3) { mirror.push((sample.objects.size + unknown, rng.below(9))) }
  rng.shuffle(edit mirror)
  mirror
}

pub fn survey_of(sample: Sample, mirror: Mirror) -> Survey {
  entries = mirror.map(((number, size)) => Entry {
    object: if number < sample.objects.size { u32(number) } else { none },
    size,
  })

  Survey.of(objects_of(sample.objects), roots_of(sample.captures), entries)
}
