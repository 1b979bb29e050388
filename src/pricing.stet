// Works out what rejected captures would have added, without retracing their large shared parts.
//
// requests.stet sorts the captures by the large parts that they need, and tracer.stet traces each
// of those once for all that share it. A capture that still takes long is left for lanes.stet.
import parallel
import ./history { History, Rank }
import ./lanes
import ./objects { ByteCount }
import ./requests { Request, are_requests, large_roots_by_rank, sorted_requests }
import ./tracer { Limits, Outcome, trace_each }

// These affect time, and never a result.
pub data Tuning {
  // A part with less heft than this is quicker to trace again than to sort by.
  min_heft: Int = 16,
  limits: Limits = Limits {},

  // The captures are split into this many jobs at most, for the cores to share.
  job_count: Size = 16,
}

// For each rank, what that capture would have added at its turn if it `is_wanted`, or else 0.
pub fn extra_costs(past: History, is_wanted: [Bool], tuning: Tuning) -> List<ByteCount> {
  claim result.size == is_wanted.size
  claim every rank, cost in result {
    cost == if is_wanted[rank] { past.bundled.own_size(rank) + past.cost(rank) } else { 0 }
  }

  large_roots = large_roots_by_rank(past, is_wanted, tuning.min_heft)
  outcomes = trace_all(past, sorted_requests(past, is_wanted, large_roots), tuning)
  var costs = List<ByteCount>.filled(is_wanted.size, 0), unfinished = List<Rank>()
  var is_priced = List.filled(is_wanted.size, false)
  for outcome in outcomes {
    fill_in(past, outcome.costs, edit costs, edit is_priced)
    unfinished.extend(outcome.unfinished)
  }

  fill_in(past, lanes.shared_costs(past, unfinished), edit costs, edit is_priced)
  if is_priced != is_wanted { panic("just the wanted captures have been priced") }
  costs.parallel_each((rank, edit cost) => {
    if is_wanted[rank] { cost += past.bundled.own_bytes(rank) }
  })

  costs
}

fn fill_in(
  past: History,
  found: [(Rank, ByteCount)],
  edit costs: [ByteCount],
  edit is_priced: [Bool],
) {
  proved require past.has_costs(found) and are_priced(past, costs, is_priced)
  claim are_priced(past, costs, is_priced)

  for (rank, bytes) in found { (costs[rank], is_priced[rank]) = (bytes, true) }
}

fn trace_all(past: History, requests: [Request], tuning: Tuning) -> List<Outcome> {
  proved require are_requests(past, requests)
  claim every outcome in result { past.has_costs(outcome.costs) }

  job_size = max(requests.size.ceil_div(tuning.job_count), 1)
  parallel.filled_by(requests.size.ceil_div(job_size), job => {
    trace_each(past, requests.chunk_up_to(job, job_size), tuning.limits)
  })
}

spec fn are_priced(past: History, costs: [ByteCount], is_priced: [Bool]) -> Bool {
  costs.size == is_priced.size and every rank, cost in costs {
    cost == if is_priced[rank] { past.cost(rank) } else { 0 }
  }
}
