import ./samples { bundles_of }

// The ranks that the memory doesn't rule out, each of which is then traced.
fn traced_ranks(objects: [(Int, List<Int>)], captures: [List<Int>], budget: Int) -> List<Int> {
  bundled = bundles_of(objects, captures)
  kept_at = List.filled(bundled.shared.sizes.size, history.never_kept)
  var marker = Marker(bundled.shared, budget), remembered = Memory(bundled), traced = List<Int>()
  for rank in 0..captures.size {
    if remembered.rules_out(rank) { continue }
    traced.push(rank)
    if not marker.would_fit(bundled.roots(rank)) {
      remembered.note_rollback(rank, edit marker, kept_at)
    }
  }

  traced
}

test "a bundle that's too large by itself isn't traced again" {
  expect traced_ranks([(11, []), (10, [])], [[0], [1], [1, 0], [0], [1]], 10) == [0, 1, 4]
}

test "bundles that are only too large together are each still tried alone" {
  captures = List.filled_by(300, rank => List.filled_by(if rank < 298 { 20 } else { 1 }, at => at))
  traced = traced_ranks(List.filled(20, (1, List<Int>())), captures, 10)
  expect traced.size < 70 and traced.last_items(2) == [298, 299]
}

test "captures that each enter a chain lower down don't each retrace it" {
  chain = List.filled_by(4000, link => (1, List.filled(min(link, 1), link - 1)))
  captures = List.filled_by(400, rank => List.filled(1, 3999 - 5 * rank))
  expect traced_ranks(chain, captures, 1000).size < 10
}

test "a screen rules out the top of a chain, and ends soon after the first revision that fits" {
  length = 20_000
  chain = List.filled_by(length, link => (1, List.filled(min(link, 1), link - 1)))
  captures = List.filled_by(length, rank => List.filled(1, length - 1 - rank))
  bundled = bundles_of(chain, captures)
  kept_at = List.filled(bundled.shared.sizes.size, history.never_kept)
  rejected_count = each(10, 1000)
  var marker = Marker(bundled.shared, length - rejected_count), remembered = Memory(bundled)

  past = History(bundled, kept_at)
  is_open = List.filled_by(length, rank => rank > 0)
  end = sampling.end_of_screen(past, is_open, remembered.screen_threshold, edit marker)
  expect end is some(rank) and rejected_count <= rank < 1100

  remembered.screen(0, edit marker, kept_at)
  for lower in 1..length {
    expect remembered.rules_out(lower) == (lower < rejected_count)
  }
}
