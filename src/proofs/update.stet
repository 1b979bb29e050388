// What's true of the mirror between the stages of an update.
part of update

spec fn fits(shares: Shares, steps: Steps) -> Bool {
  shares.are_for(steps.survey, steps.plan.turns.is_kept) and every object, owner in shares.owners {
    is_flagged(object, steps.plan.is_kept) == is_flagged(owner, steps.plan.turns.is_kept)
  }
}

// Whether just the broken captures from this rank on have been withdrawn, and nothing else is done.
spec fn has_withdrawn_from(steps: Steps, first: Int) -> Bool {
  start = replay([], steps.survey)
  state = steps.state()
  state == State { ..start, is_exposed: state.is_exposed } and every rank, was in start.is_exposed {
    is_flagged(rank, state.is_exposed)
      == (was and (rank < first or is_flagged(rank, start.is_served)))
  }
}

spec fn exposes_only_served(steps: Steps) -> Bool {
  every rank, is_exposed in steps.state().is_exposed {
    if is_exposed { is_flagged(rank, steps.state().is_served) }
  }
}

// Whether the first `count` entries have been dealt with since then, and nothing else.
spec fn has_cleared(steps: Steps, count: Int, shares: Shares) -> Bool {
  survey = steps.survey
  state = steps.state()
  state.is_served == survey.is_live
    and exposes_only_served(steps)
    and state.copied == 0
    and keeps_what_was_held(steps)
    and (every position, entry in survey.entries {
      is_flagged(position, state.has_stale)
        == (position >= count and is_stale(entry, survey.objects.web()))
    })
    and every object, owner in shares.owners {
      if owner == nobody and is_flagged(object, state.is_held) {
        any position in max(count, 0)..survey.entries.size {
          holds(survey.entries[position], object, survey.objects.web())
        }
      }
    }
}

spec fn keeps_what_was_held(steps: Steps) -> Bool {
  every object, is_kept in steps.plan.is_kept {
    if is_kept and is_flagged(object, steps.survey.is_held) { is_flagged(object, steps.is_held) }
  }
}

spec fn Update.is_under_way(self, shares: Shares) -> Bool {
  fits(shares, @steps)
    and @retired_from <= @steps.plan.turns.is_kept.size
    and keeps_what_was_held(@steps)
    and serves_until(@steps, @retired_from)
    and holds_until(@steps, @retired_from, shares)
}

// Whether the evicted captures that are served are just the live ones above this rank, and no
// broken one is exposed.
spec fn serves_until(steps: Steps, end: Int) -> Bool {
  exposes_only_served(steps) and every rank, is_kept in steps.plan.turns.is_kept {
    is_kept
      or is_flagged(rank, steps.state().is_served)
        == (rank < end and is_flagged(rank, steps.survey.is_live))
  }
}

// Whether all that's on the mirror is kept, or belongs to a capture above this rank.
spec fn holds_until(steps: Steps, end: Int, shares: Shares) -> Bool {
  not steps.state().has_stale.has(true) and every object, owner in shares.owners {
    if is_flagged(object, steps.is_held) {
      is_flagged(object, steps.plan.is_kept) or (owner != nobody and owner < end)
    }
  }
}

// Whether each kept capture above this rank is served.
spec fn Update.has_brought_in(self, end: Int) -> Bool {
  every rank, is_kept in @steps.plan.turns.is_kept {
    if is_kept and rank < end { is_flagged(rank, @steps.state().is_served) }
  }
}

// Whether nothing has changed for the kept captures and objects.
spec fn only_retires(before: Steps, after: Steps) -> Bool {
  after.is_for(before.survey, before.plan, before.copy_limit)
    and after.copied.bytes == before.copied.bytes
    and (every object, is_kept in before.plan.is_kept {
      if is_kept {
        is_flagged(object, after.is_held) == is_flagged(object, before.is_held)
      }
    })
    and every rank, is_kept in before.plan.turns.is_kept {
      if is_kept {
        is_flagged(rank, after.state().is_served) == is_flagged(rank, before.state().is_served)
      }
    }
}

// Whatever else a kept capture needs belongs to one above it, which is served.
proof fn is_ready_to_publish(update: Update, rank: Int, shares: Shares) {
  spec steps = update.steps

  require fits(shares, steps),
    update.has_brought_in(rank),
    is_flagged(rank, steps.plan.turns.is_kept)
  require every object in shares.by_rank.lists()[rank] { is_flagged(object, steps.is_held) }

  claim steps.state().has_no_gap(steps.plan) and steps.plan.demand.is_whole(rank, steps.is_held)

  prove steps.list[..steps.list.size] == steps.list
  prove steps.state().has_no_gap(steps.plan)
  prove every object, owner in shares.owners {
    if steps.plan.demand.needs(rank, object) {
      owner <= rank
        and is_flagged(owner, steps.plan.turns.is_kept)
        and steps.plan.demand.needs(owner, object)
    }
  }
}

// Any served capture that needed it would have taken it first.
proof fn is_safe_to_delete(steps: Steps, object: u32, rank: Int, shares: Shares) {
  require fits(shares, steps), serves_until(steps, rank)
  require object < shares.owners.size, shares.owners[object] == rank
  require is_flagged(rank, steps.survey.is_live), not is_flagged(rank, steps.plan.turns.is_kept)
  claim steps.state().after(:delete(object), steps.survey).has_no_gap(steps.plan)
  claim steps.state().spares_exposed(:delete(object), steps.survey)

  prove steps.state().has_no_gap(steps.plan)
}

proof fn reaches_the_plan(update: Update, shares: Shares) {
  require update.is_under_way(shares), update.retired_from == 0
  require update.has_brought_in(update.steps.plan.turns.is_kept.size)
  claim update.steps.state().is_final(update.steps.plan)
}
