// The words that claims use for a mirror whose owner carries out the steps. None of this is built
// into the program.
import ./plan { Plan }
import ./steps { Action, Step }
import ./survey { Survey, is_stale, lists_a_root }
import ./web { is_flagged }

// A capture is *served* if it's live or published, and isn't withdrawn. It's *exposed* if the
// mirror listed one of its roots and it has had no `withdraw`, so visitors may reach it even if
// it's damaged. `has_stale` flags the entries with an unknown name or a wrong size that are still
// there. `copied` is in bytes.
pub spec data State {
  is_held: List<Bool>,
  is_served: List<Bool>,
  is_exposed: List<Bool>,
  has_stale: List<Bool>,
  bytes: Int,
  copied: Int,
}

// The mirror after these steps.
pub spec fn replay(steps: [Step], survey: Survey) -> State {
  claim result.is_held.size == survey.is_held.size and result.is_served.size == survey.is_live.size
  claim result.is_exposed.size == survey.is_live.size
  claim result.has_stale.size == survey.entries.size

  last = steps.last() else return State {
    is_held: survey.is_held,
    is_served: survey.is_live,
    is_exposed: survey.captures.lists().map(roots => lists_a_root(survey.entries, roots)),
    has_stale: survey.entries.map(entry => is_stale(entry, survey.objects.web())),
    bytes: survey.entries.sum(entry => entry.size),
    copied: 0,
  }

  replay(steps[..steps.size - 1], survey).after(last.action, survey)
}

pub spec fn State.after(self, action: Action, survey: Survey) -> State {
  web = survey.objects.web()
  match action {
    :discard(position) => State {
      ..self,
      has_stale: with_flag(@has_stale, position, false),
      bytes: @bytes - (survey.entries.get(position)?.size else 0),
    }
    :delete(object) => State {
      ..self,
      is_held: with_flag(@is_held, object, false),
      bytes: @bytes - web.size_of(object),
    }
    :upload(object) => State {
      ..self,
      is_held: with_flag(@is_held, object, true),
      bytes: @bytes + web.size_of(object),
      copied: @copied + web.size_of(object),
    }
    :withdraw(rank) => State {
      ..self,
      is_served: with_flag(@is_served, rank, false),
      is_exposed: with_flag(@is_exposed, rank, false),
    }
    :publish(rank) => State { ..self, is_served: with_flag(@is_served, rank, true) }
  }
}

spec fn with_flag(flags: [Bool], at: Int, flag: Bool) -> List<Bool> {
  if 0 <= at < flags.size { flags.with_item_at(at, flag) } else { flags }
}

// Whether every served capture has everything it needs.
pub spec fn State.has_no_gap(self, plan: Plan) -> Bool {
  every rank, is_served in @is_served {
    if is_served { plan.demand.is_whole(rank, @is_held) }
  }
}

// Whether every exposed capture is left with all that it needs and has. Discarding an entry takes
// away its object, unless that's held all the same.
pub spec fn State.spares_exposed(self, action: Action, survey: Survey) -> Bool {
  match action {
    :discard(position) => if survey.entries.get(position)?.object is some(object) {
      is_flagged(object, @is_held) or not @is_needed_by_exposed(object, survey)
    } else {
      true
    }
    :delete(object) => not @is_needed_by_exposed(object, survey)
    :upload(_) | :withdraw(_) | :publish(_) => true
  }
}

spec fn State.is_needed_by_exposed(self, object: Int, survey: Survey) -> Bool {
  any rank, is_exposed in @is_exposed { is_exposed and survey.demand().needs(rank, object) }
}

// Whether the action changes what it says, works toward the plan, and keeps within both limits.
pub spec fn State.allows(self, action: Action, plan: Plan, copy_limit: Int?) -> Bool {
  match action {
    :discard(position) => is_flagged(position, @has_stale)
    :delete(object) => is_flagged(object, @is_held) and not is_flagged(object, plan.is_kept)
    :upload(object) => is_flagged(object, plan.is_kept)
      and not is_flagged(object, @is_held)
      and @bytes + plan.demand.web.size_of(object) <= plan.budget
      and not is_over(@copied + plan.demand.web.size_of(object), copy_limit)
    :withdraw(rank) => if is_flagged(rank, @is_served) {
      not is_flagged(rank, plan.turns.is_kept)
    } else {
      is_flagged(rank, @is_exposed)
    }
    :publish(rank) => is_flagged(rank, plan.turns.is_kept)
  }
}

pub spec fn is_over(bytes: Int, copy_limit: Int?) -> Bool {
  copy_limit is some(limit) and bytes > limit
}

// Whether it has just the kept objects, and serves just the kept captures.
pub spec fn State.is_final(self, plan: Plan) -> Bool {
  @is_held == plan.is_kept and @is_served == plan.turns.is_kept and not @has_stale.has(true)
}

// Whether this is a kept object that the mirror lacks, and that the limit has no room for.
pub spec fn State.is_stopped_by(self, object: Int, plan: Plan, copy_limit: Int?) -> Bool {
  is_flagged(object, plan.is_kept)
    and not is_flagged(object, @is_held)
    and is_over(@copied + plan.demand.web.size_of(object), copy_limit)
}
