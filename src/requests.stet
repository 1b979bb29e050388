// Sorts the captures that need a price by their *large roots*, so that those which share some are
// next to each other. A large root is a part that a capture starts from, that's slow to trace, and
// that wasn't kept before the capture's turn.
import parallel
import ./history { History, Rank }
import ./outline { PartId, no_part }
import ./rows { Rows }
import ./web { is_listed }

// A capture, with its large roots from the largest down. The first `common_count` of them are the
// same as in the request before.
pub data Request { large_roots: [PartId], rank: Rank, common_count: u32 = 0 }

// Whether each of these is a root of this capture.
pub spec fn are_roots(past: History, ids: [PartId], rank: Int) -> Bool {
  every id in ids { is_listed(id, past.demand.captures.get(rank) else []) }
}

// Whether each row has roots of a capture, from this rank on.
pub spec fn have_roots(past: History, rows: Rows, first: Int) -> Bool {
  every at, ids in rows.lists() { are_roots(past, ids, first + at) }
}

pub spec fn are_requests(past: History, requests: [Request]) -> Bool {
  every request in requests { are_roots(past, request.large_roots, request.rank) }
}

// Choosing the large roots

const ranks_per_job = 4096

// The large roots of each capture that's wanted, and none for the others.
pub fn large_roots_by_rank(past: History, is_wanted: [Bool], min_heft: Int) -> Rows {
  claim have_roots(past, result, 0)

  hefts = hefts_of(past)
  is_large = past.part_of.map(id => hefts[id] >= min_heft)
  jobs = parallel.filled_by(is_wanted.size.ceil_div(ranks_per_job), job => {
    large_roots_from(
      job * ranks_per_job,
      past,
      is_wanted.chunk_up_to(job, ranks_per_job),
      is_large,
      hefts,
    )
  })

  var all = Rows()
  for job, rows in jobs {
    invariant all.lists().size == min(job * ranks_per_job, is_wanted.size)
      and have_roots(past, all, 0)

    all.append(rows)
  }

  all
}

// A part's *heft* is how many references a trace from it would follow if it had no marks, but no
// more than all the references from there on. Without that, a small library whose files share each
// other would seem larger than any index.
fn hefts_of(past: History) -> List<u32> {
  var hefts = List.filled(past.parts.size - 1, u32(0)), references = 0
  for id in reverse 0..hefts.size {
    needs = past.needs_of(id)
    references += needs.size
    hefts[id] = u32(min(needs.sum(needed => 1 + Int(hefts[needed])), references))
  }

  hefts
}

// `is_wanted` begins at the rank `first`, and `is_large` has a flag for each bundle.
fn large_roots_from(
  first: Size,
  past: History,
  is_wanted: [Bool],
  is_large: [Bool],
  hefts: [u32],
) -> Rows {
  claim result.lists().size == is_wanted.size and have_roots(past, result, first)

  var rows = Rows(), large_roots = List<PartId>()
  for at, flag in is_wanted {
    large_roots.clear()
    if flag {
      find_large_roots(past, u32(first + at), is_large, hefts, edit large_roots)
    }

    rows.add_row(large_roots)
  }

  rows
}

inline fn find_large_roots(
  past: History,
  rank: Rank,
  is_large: [Bool],
  hefts: [u32],
  edit large_roots: List<PartId>,
) {
  proved require large_roots.is_empty()
  claim are_roots(past, large_roots, rank)

  for root in past.bundled.roots(rank) {
    invariant are_roots(past, large_roots, rank)

    if not is_large[root] { continue }
    id = past.part_of[root]
    if past.is_unkept(id, rank) { large_roots.push(id) }
  }

  if large_roots.size > 1 { large_roots.sort_by_int(id => sort_key(id, hefts[id])) }
  large_roots.dedup()
}

// The largest heft comes first. Of two parts with the same heft, the outer one does, which has the
// lower id. An id fits below bit 32, so one Int holds both, and those are the quickest to sort by.
inline fn sort_key(id: PartId, heft: u32) -> Int { Int(id) - (Int(heft) << 32) }

// Sorting the captures

// Sorts them by their large roots, with a counting sort for the first.
pub fn sorted_requests(past: History, is_wanted: [Bool], large_roots: Rows) -> List<Request> {
  from large_roots
  proved require have_roots(past, large_roots, 0)
  claim are_requests(past, result)

  var starts = List.filled(past.parts.size + 1, u32(0))
  for rank, flag in is_wanted {
    starts[(large_roots.at(rank).first() else no_part) + 1] += u32(flag)
  }

  for id in 0..past.parts.size { starts[id + 1] += starts[id] }

  var requests =
    List.filled(starts[past.parts.size], Request { large_roots: large_roots.ids[..0], rank: 0 })
  for rank, flag in is_wanted {
    if not flag { continue }
    edit start = starts[large_roots.at(rank).first() else no_part]
    requests[start] = Request { large_roots: large_roots.at(rank), rank: u32(rank) }
    start += 1
  }

  var start: u32 = 0
  for end in starts {
    invariant are_requests(past, requests)

    sort_run(past, edit requests[start..end])
    start = end
  }

  requests
}

// Sorts requests that have the same first large root, and fills in their `common_count`.
inline fn sort_run(past: History, edit run: [Request]) {
  proved require are_requests(past, run)
  claim are_requests(past, run)

  if run.any(request => request.large_roots.size > 1)
      and not run.is_sorted_by(request => request.large_roots) {
    run.sort_by(request => request.large_roots)
  }

  for at in 1..run.size {
    run[at].common_count = u32(common_count(run[at - 1].large_roots, run[at].large_roots))
  }
}

fn common_count(one: [PartId], other: [PartId]) -> Size {
  var count = 0
  while count < min(one.size, other.size) and one[count] == other[count] { count += 1 }
  count
}

// How many requests in a row share the first one's large roots up to this depth, and whose turn of
// theirs comes first.
pub fn sharers_of(upcoming: [Request], depth: Size) -> (Int, Rank) {
  require upcoming.size > 0
  claim result.1 <= upcoming[0].rank

  var count = 1, first_rank = upcoming[0].rank
  for request in upcoming[1..] {
    if request.common_count <= depth { break }
    count += 1
    first_rank = min(first_rank, request.rank)
  }

  (count, first_rank)
}
