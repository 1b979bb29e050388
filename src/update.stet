// Puts in order the steps that take a mirror in use to a plan. The claims on `Steps` say what holds
// after each one.
//
// It rests on two more traces, each of which visits an object at most once. survey.stet finds the
// live captures, and shares.stet gives each object to the one capture that copies or deletes it.
import ./objects { ByteCount, ObjectId }
import ./plan { Plan }
import ./replay { State, replay }
import ./shares { Shares, nobody }
import ./steps { Steps }
import ./survey { Survey, held_object, holds, is_stale }
import ./web { is_flagged }

part proofs/update

// The run's very first copy is larger than the limit, so no run could get further.
pub data OverLimit { object: ObjectId }

// Whether the steps reach the plan, or else make a copy and then meet the limit.
pub spec fn goes_far_enough(steps: Steps) -> Bool {
  steps.state().is_final(steps.plan)
    or (steps.copied.count > 0 and any object in 0..steps.is_held.size {
      steps.state().is_stopped_by(object, steps.plan, steps.copy_limit)
    })
}

pub fn steps_for(survey: Survey, plan: Plan, copy_limit: ByteCount? = none) -> Steps {
  proved require survey.demand() == plan.demand
  claim if succeeds {
    result.is_for(survey, plan, copy_limit) and goes_far_enough(result)
  }

  claim if fails OverLimit { object } { replay([], survey).is_stopped_by(object, plan, copy_limit) }

  verdicts = plan.turns.is_kept[..]
  shares = Shares.of(survey, verdicts)
  var update = Update {
    steps: delete_unneeded(withdraw_broken(Steps(survey, plan, copy_limit)), shares),
    retired_from: verdicts.size,
  }

  update.retire_down_to(plan.budget, shares)
  for rank, is_kept in verdicts {
    // Each kept capture above this one has been published.
    invariant update.is_under_way(shares) and update.has_brought_in(rank)
    invariant update.steps.is_for(survey, plan, copy_limit)

    if is_kept and update.bring_in(rank, shares) is some(object) {
      if update.steps.copied.count == 0 { fail OverLimit { object } }
      return update.steps
    }
  }

  while update.retired_from > 0 { update.retire_next(shares) }

  proof reaches_the_plan(update, shares)
  update.steps
}

// Visitors may still reach these captures, so they go before any of their objects does.
fn withdraw_broken(take steps: Steps) -> Steps {
  from steps
  proved require steps.list.is_empty()
  claim result.is_for(steps.survey, steps.plan, steps.copy_limit) and has_withdrawn_from(result, 0)

  survey = steps.survey
  for rank, is_broken in reverse survey.is_broken {
    invariant steps.is_for(old steps.survey, old steps.plan, old steps.copy_limit)
    invariant has_withdrawn_from(steps, rank)

    if is_broken { steps.add(:withdraw(u32(rank))) }
  }

  steps
}

fn delete_unneeded(take steps: Steps, shares: Shares) -> Steps {
  from steps
  proved require has_withdrawn_from(steps, 0) and fits(shares, steps)
  claim result.is_for(steps.survey, steps.plan, steps.copy_limit)
  claim has_cleared(result, steps.survey.entries.size, shares)

  survey = steps.survey
  for position, entry in survey.entries {
    invariant steps.is_for(old steps.survey, old steps.plan, old steps.copy_limit)
    invariant has_cleared(steps, position, shares)

    if held_object(entry, survey.objects) is some(object) {
      if shares.owners[object] != nobody { continue }
      if not steps.is_held[object] { panic("no name is listed twice") }
      steps.add(:delete(object))
    } else {
      steps.add(:discard(position))
    }
  }

  steps
}

// The evicted live captures from `retired_from` on have been withdrawn, and the others haven't.
type Update { steps: Steps, retired_from: Size }

// Copies what a kept capture lacks and publishes it, or returns the object that the limit stops.
fn Update.bring_in(edit self, rank: Size, shares: Shares) -> ObjectId? {
  proved require @is_under_way(shares) and @has_brought_in(rank)
  proved require is_flagged(rank, @steps.plan.turns.is_kept)
  claim @is_under_way(shares)
    and @steps.is_for(old @steps.survey, old @steps.plan, old @steps.copy_limit)
  claim if result is some(object) {
    @steps.state().is_stopped_by(object, @steps.plan, @steps.copy_limit)
  } else {
    @has_brought_in(rank + 1)
  }

  share = shares.by_rank.at(rank)
  for at, object in share {
    invariant @is_under_way(shares) and @has_brought_in(rank)
    invariant @steps.is_for(old @steps.survey, old @steps.plan, old @steps.copy_limit)
    invariant every done in share[..at] { is_flagged(done, @steps.is_held) }

    if @steps.is_held[object] { continue }
    size = @steps.survey.objects.sizes[object]
    if @steps.copy_limit is some(limit) and size > limit - @steps.copied.bytes { return object }
    @retire_down_to(@steps.plan.budget - size, shares)
    @steps.add(:upload(object))
  }

  proof is_ready_to_publish(self, rank, shares)
  @steps.add(:publish(u32(rank)))
  none
}

fn Update.retire_down_to(edit self, max_bytes: Int, shares: Shares) {
  proved require @is_under_way(shares)
  claim @is_under_way(shares) and only_retires(old @steps, @steps) and @steps.bytes <= max_bytes

  while @steps.bytes > max_bytes {
    if @retired_from == 0 {
      panic("only kept objects are left, and those fit the budget")
    }

    @retire_next(shares)
  }
}

// Moves up one rank, and retires that capture if it's evicted and live.
fn Update.retire_next(edit self, shares: Shares) {
  proved require @is_under_way(shares) and @retired_from > 0
  claim @is_under_way(shares) and only_retires(old @steps, @steps)

  @retired_from -= 1
  rank = @retired_from
  if @steps.plan.turns.is_kept[rank] or not @steps.survey.is_live[rank] { return }
  @steps.add(:withdraw(u32(rank)))
  share = shares.by_rank.at(rank)
  for at, object in share {
    // Only this capture is being retired, and those above it are still served.
    invariant @retired_from == rank and only_retires(old @steps, @steps)
    invariant serves_until(@steps, rank) and holds_until(@steps, rank + 1, shares)
    invariant every done in share[..at] { not is_flagged(done, @steps.is_held) }

    if not @steps.is_held[object] { panic("a share has each object once") }
    proof is_safe_to_delete(@steps, object, rank, shares)
    @steps.add(:delete(object))
  }
}
