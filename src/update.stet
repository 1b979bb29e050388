// Puts in order the steps that take a mirror in use to a plan.
import ./objects { ByteCount, ObjectId }
import ./plan { Plan }
import ./shares { Shares, nobody }
import ./steps { Steps }
import ./survey { Survey, held_object }

// The run's very first copy is larger than the limit, so no run could get further.
pub data OverLimit { object: ObjectId }

// The survey is of the archive that the plan is for.
pub fn steps_for(survey: Survey, plan: Plan, copy_limit: ByteCount? = none) -> Steps {
  verdicts = plan.turns.is_kept[..]
  var update = Update {
    verdicts,
    shares: Shares.of(survey, verdicts),
    steps: Steps(survey),
    retired_from: verdicts.size,
  }

  update.delete_unneeded()
  update.retire_down_to(plan.budget)
  for rank, is_kept in verdicts {
    if is_kept and update.bring_in(rank, plan.budget, copy_limit) is some(object) {
      if update.steps.copied.count == 0 { fail OverLimit { object } }
      return update.steps
    }
  }

  while update.retired_from > 0 { update.retire_next() }
  update.steps
}

// The evicted live captures from `retired_from` on have been withdrawn, and the others haven't.
type Update { verdicts: [Bool], shares: Shares, steps: Steps, retired_from: Size }

fn Update.delete_unneeded(edit self) {
  survey = @steps.survey
  for position, entry in survey.entries {
    if held_object(entry, survey.objects) is some(object) {
      if @shares.owners[object] == nobody { @steps.delete(object) }
    } else {
      @steps.discard(position)
    }
  }
}

// Copies what a kept capture lacks and publishes it, or returns the object that the limit stops.
fn Update.bring_in(edit self, rank: Size, budget: ByteCount, copy_limit: ByteCount?) -> ObjectId? {
  for object in copy @shares.by_rank.at(rank) {
    if @steps.is_held[object] { continue }
    size = @steps.survey.objects.sizes[object]
    if copy_limit is some(limit) and size > limit - @steps.copied.bytes { return object }
    @retire_down_to(budget - size)
    @steps.upload(object)
  }

  @steps.publish(u32(rank))
  none
}

fn Update.retire_down_to(edit self, max_bytes: Int) {
  while @steps.bytes > max_bytes {
    if @retired_from == 0 {
      panic("only kept objects are left, and those fit the budget")
    }

    @retire_next()
  }
}

// Moves up one rank, and retires that capture if it's evicted and live.
fn Update.retire_next(edit self) {
  @retired_from -= 1
  rank = @retired_from
  if @verdicts[rank] or not @steps.survey.is_live[rank] { return }
  @steps.withdraw(u32(rank))
  for object in @shares.by_rank.at(rank) { @steps.delete(object) }
}
