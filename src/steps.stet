// The steps of an update so far, and the mirror that they leave.
import ./history { Rank }
import ./objects { ByteCount, ObjectId }
import ./survey { Survey }

// `discard` deletes an entry that isn't a held object, by its position in the mirror's listing.
pub type Action =
  | discard(Size)
  | delete(ObjectId)
  | upload(ObjectId)
  | withdraw(Rank)
  | publish(Rank)

// `bytes` is what's on the mirror after it.
pub data Step { action: Action, bytes: ByteCount }

pub data Total { count: Size = 0, bytes: ByteCount = 0 }

fn Total.add(edit self, size: ByteCount) {
  @count += 1
  @bytes += size
}

pub type Steps {
  pub readonly survey: read Survey,
  pub readonly list: List<Step> = [],
  pub readonly is_held: List<Bool>,
  pub readonly bytes: ByteCount,
  pub readonly copied: Total = Total {},
  pub readonly deleted: Total = Total {},
}

pub fn Steps.new(survey: Survey) -> Steps {
  Steps { survey, is_held: survey.is_held, bytes: survey.entries.sum(entry => entry.size) }
}

pub fn Steps.discard(edit self, position: Size) {
  size = @survey.entries[position].size
  @bytes -= size
  @deleted.add(size)
  @list.push(Step { action: :discard(position), bytes: @bytes })
}

pub fn Steps.delete(edit self, object: ObjectId) {
  require @is_held[object]

  size = @survey.objects.sizes[object]
  @is_held[object] = false
  @bytes -= size
  @deleted.add(size)
  @list.push(Step { action: :delete(object), bytes: @bytes })
}

pub fn Steps.upload(edit self, object: ObjectId) {
  require not @is_held[object]

  size = @survey.objects.sizes[object]
  @is_held[object] = true
  @bytes += size
  @copied.add(size)
  @list.push(Step { action: :upload(object), bytes: @bytes })
}

pub fn Steps.withdraw(edit self, rank: Rank) {
  @list.push(Step { action: :withdraw(rank), bytes: @bytes })
}

pub fn Steps.publish(edit self, rank: Rank) {
  @list.push(Step { action: :publish(rank), bytes: @bytes })
}
