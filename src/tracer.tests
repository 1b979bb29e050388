import random
import ./pricing { Tuning }
import ./requests { large_roots_by_rank, sorted_requests }
import ./samples { bundles_of }

// Objects 0 to 1,499 are images. The theme 1,500 has the first 1,000, and the theme 1,501 the last.
fn two_themes() -> List<(Int, List<Int>)> {
  var objects = List.filled(1500, (1, List<Int>()))
  for first in [0, 500] {
    objects.push((0, List.filled_by(1000, image => first + image)))
  }

  objects
}

// Traces them all in one job.
fn outcome_for(past: History, is_wanted: [Bool]) -> Outcome {
  large_roots = large_roots_by_rank(past, is_wanted, Tuning {}.min_heft)
  trace_each(past, sorted_requests(past, is_wanted, large_roots), Limits {})
}

fn outcome_of(captures: [List<Int>], budget: Int) -> Outcome {
  bundled = bundles_of(two_themes(), captures)
  past = History(bundled, samples.turns_of(bundled, budget).0)
  outcome_for(past, List.filled(captures.size, true))
}

test "two large parts are traced once for all their captures, and their overlap is counted once" {
  outcome = outcome_of(List.filled_by(100, _ => [1500, 1501] + List.filled_by(1, _ => 700)), 0)
  expect outcome.steps == 1000
  expect outcome.costs.size == 100 and outcome.costs.all(priced => priced.1 == 1500)
}

// Adds a library whose files each need the two before. Its last file is its root.
fn add_library(edit objects: List<(Int, List<Int>)>, file_count: Int) -> Int {
  first = objects.size
  for file in first..first + file_count {
    objects.push((1, [file - 1, file - 2].filter(needed => needed >= first)))
  }

  objects.size - 1
}

// Prices these with no room. Some other capture names each object, so each is a part of its own.
fn outcome_among_parts(objects: [(Int, List<Int>)], captures: List<List<Int>>) -> Outcome {
  everything = List.filled_by(objects.size, object => object)
  bundled = bundles_of(objects, captures + [everything])
  past = History(bundled, List.filled(bundled.shared.sizes.size, never_kept))
  is_wanted = List.filled_by(bundled.capture_count, rank => rank < captures.size)
  outcome_for(past, is_wanted)
}

test "however many large parts captures share, in any order, each is traced once for all of them" (
  seed: u64,
) {
  var rng = random.new(seed), objects = List.filled(400, (1, List<Int>()))
  var large = List<Int>()
  for _ in 0..rng.between(1, 20) {
    if rng.chance(0.5) {
      large.push(add_library(edit objects, rng.between(12, 100)))
    } else {
      large.push(objects.size)
      objects.push((1, List.filled_by(rng.between(100, 400), _ => rng.below(400))))
    }
  }

  // Each site needs some of the parts, and the sites' pages are mixed together in the ranking.
  sites = List.filled_by(rng.between(1, 3), _ => large.filter(_ => rng.chance(0.8)))
  var captures = List.filled_by(70 * sites.size, page => sites[page % sites.size] + [page])
  for edit roots in captures { rng.shuffle(edit roots) }

  outcome = outcome_among_parts(objects, captures)
  expect outcome.unfinished.is_empty()
  expect outcome.steps <= sites.size * objects.sum(object => object.1.size)
}

test "an index is traced once, though its pages differ in which small libraries they need" {
  var objects = List.filled(3000, (1, List<Int>()))
  objects.push((1, List.filled_by(3000, image => image)))
  libraries = List.filled_by(20, _ => add_library(edit objects, 50))
  captures =
    List<List<Int>>.filled_by(100, page => [3000, libraries[page % 10], libraries[10 + page / 10]])
  outcome = outcome_among_parts(objects, captures)
  expect outcome.unfinished.is_empty() and outcome.steps <= 3000 + 110 * 97
}

test "a remembered part gets cheaper as some of it is kept" {
  // Every other capture is of one image, which fits. The other images are in the theme's own part.
  captures = List.filled_by(600, rank => List.filled(1, if rank % 2 == 0 { 1500 } else { rank }))
  outcome = outcome_of(captures, 300)
  expect outcome.steps == 300 and outcome.costs.size == 600
  for (rank, cost) in outcome.costs {
    expect cost == if rank % 2 == 0 { 1000 - rank / 2 } else { 1 }
  }
}

test "a long trace that few captures share is left for the lanes" {
  expect outcome_of([[1500, 1501], [1501, 1500], [3]], 0).unfinished == [0, 1]
}

test "a large part that's already kept isn't traced again for each site that needs it" {
  // The first theme is kept. Then come ten sites that need it and don't fit, with 70 captures each.
  objects = two_themes() + List.filled(10, (1, List.filled(1, 1500)))
  captures = List.filled_by(702, rank => {
    List.filled(1, if rank < 2 { 1500 + rank } else { 1502 + rank % 10 })
  })

  bundled = bundles_of(objects, captures)
  past = History(bundled, samples.turns_of(bundled, 1000).0)
  is_wanted = List.filled_by(captures.size, rank => rank >= 2)
  outcome = outcome_for(past, is_wanted)
  expect outcome.costs.size == 700 and outcome.costs.all(priced => priced.1 == 1)
  expect outcome.steps == 10
}

test "a part is only traced and remembered if a capture that shares the trace has to pay for it" (
  seed: u64,
  shape: u8,
  drawn: [u8; 3],
) {
  sample = samples.of_shape(shape, seed)
  bundled = bundles_of(sample.objects, sample.captures)
  past = History(bundled, samples.turns_of(bundled, sample.budget).0)
  limits = Limits { base_steps: drawn[1], min_sharers: drawn[2] % 4 }
  is_wanted = List.filled(sample.captures.size, true)
  large_roots = large_roots_by_rank(past, is_wanted, min_heft: drawn[0] % 16)
  requests = sorted_requests(past, is_wanted, large_roots)
  roots = fetch_roots(past, requests)
  var tracer = Tracer { past, marks: Marks(past.parts.size - 1) }
  for at, request in requests {
    _ = tracer.cost(requests[at..], roots.at(at), limits)
    for depth, layer in tracer.layers {
      sharers = requests.filter(
        other => other.large_roots.first_items(depth + 1) == request.large_roots[..=depth]
      )
      for id in tracer.marks.trail[layer.trail_start..] {
        expect sharers.any(sharer => past.is_unkept(id, sharer.rank))
      }
    }
  }
}
