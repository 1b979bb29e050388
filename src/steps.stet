// The steps of an update so far, and the mirror that they leave.
import ./history { Rank }
import ./objects { ByteCount, ObjectId }
import ./plan { Plan }
import ./replay { State, replay }
import ./survey { Survey }

// `discard` deletes an entry that isn't a held object, by its position in the mirror's listing.
pub type Action =
  | discard(Size)
  | delete(ObjectId)
  | upload(ObjectId)
  | withdraw(Rank)
  | publish(Rank)

// `bytes` is what's on the mirror after it.
pub data Step { action: Action, bytes: ByteCount }

pub data Total { count: Size = 0, bytes: ByteCount = 0 }

fn Total.add(edit self, size: ByteCount) {
  @count += 1
  @bytes += size
}

pub type Steps {
  pub readonly survey: read Survey,
  pub readonly plan: read Plan,
  pub readonly copy_limit: ByteCount?,
  pub readonly list: List<Step> = [],
  pub readonly is_held: List<Bool>,
  pub readonly bytes: ByteCount,
  pub readonly copied: Total = Total {},
  pub readonly deleted: Total = Total {},
}
  claim @survey.demand() == @plan.demand
  claim @is_held == replay(@list, @survey).is_held
    and @bytes == replay(@list, @survey).bytes
    and @copied.bytes == replay(@list, @survey).copied
    and @copied.count == @list.count(step => step.action is :upload(_))
    and (@copied.count > 0 or @copied.bytes == 0)

  // At the start and after every step, each served capture has everything it needs.
  claim every count in 0..@list.size + 1 { replay(@list[..count], @survey).has_no_gap(@plan) }

  // A capture with a root in the mirror's listing is withdrawn before anything it needs is deleted.
  claim every at, step in @list {
    replay(@list[..at], @survey).spares_exposed(step.action, @survey)
  }

  // No copy goes over the budget or the limit, and no held, kept object is deleted or copied.
  claim every at, step in @list {
    replay(@list[..at], @survey).allows(step.action, @plan, @copy_limit)
      and step.bytes == replay(@list[..at + 1], @survey).bytes
  }

pub spec fn Steps.state(self) -> State { replay(@list, @survey) }

pub spec fn Steps.is_for(self, survey: Survey, plan: Plan, copy_limit: Int?) -> Bool {
  identical(@survey, survey) and identical(@plan, plan) and @copy_limit == copy_limit
}

pub fn Steps.new(survey: Survey, plan: Plan, copy_limit: ByteCount?) -> Steps {
  proved require survey.demand() == plan.demand
  claim result.is_for(survey, plan, copy_limit) and result.list.is_empty()

  bytes = survey.entries.sum(entry => entry.size)
  Steps { survey, plan, copy_limit, is_held: survey.is_held, bytes }
}

pub inline fn Steps.add(edit self, action: Action) {
  proved require @state().allows(action, @plan, @copy_limit)
  proved require @state().after(action, @survey).has_no_gap(@plan)
  proved require @state().spares_exposed(action, @survey)
  claim @is_for(old @survey, old @plan, old @copy_limit)
  claim @state() == (old self).state().after(action, @survey)

  match action {
    :discard(position) => {
      @bytes -= @survey.entries[position].size
      @deleted.add(@survey.entries[position].size)
    }
    :delete(object) => {
      @is_held[object] = false
      @bytes -= @survey.objects.sizes[object]
      @deleted.add(@survey.objects.sizes[object])
    }
    :upload(object) => {
      @is_held[object] = true
      @bytes += @survey.objects.sizes[object]
      @copied.add(@survey.objects.sizes[object])
    }
    :withdraw(_) | :publish(_) => {}
  }

  spec before = @list
  @list.push(Step { action, bytes: @bytes })
  prove every count in 0..@list.size { @list[..count] == before[..count] }
}
