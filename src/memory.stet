// Remembers what's in the large parts that traces keep rolling back, so that a later trace can stop
// at a part's head and still get its exact cost.
//
// A part is remembered as a set and not as a cost, since parts overlap, and since a part gets
// cheaper whenever a capture keeps some of it. A kept object weighs nothing, so no set goes stale.
import ./objects { ByteCount, ObjectId, Objects }
import ./parts { Layout, no_part }
import ./sets { SetId, Sets }

// These affect time and memory, and never a result. A step is a visit to an object or a reference.
pub data Tuning {
  // A part that takes fewer steps than this is quicker to trace again than to look up.
  min_part_steps: Int,

  // Everything is forgotten once the sets' footprint is above this.
  max_footprint: Int,

  // The steps that may be spent on remembering before any rollback has paid for them.
  free_steps: Int,
}

pub fn Tuning.suited_to(objects: Objects) -> Tuning {
  graph_steps = objects.needs.node_count + objects.needs.targets.size
  Tuning {
    min_part_steps: 64,
    max_footprint: 100_000 + graph_steps / 4,
    free_steps: 4 * graph_steps,
  }
}

// Roughly how many steps of a trace take as long as one step of work on a set.
const set_step_cost = 16

// `set` is empty until the part is remembered. Then it has all of the part that isn't kept.
type Part { set: SetId = sets.empty, rollbacks: Int = 0, latest_rollback: Int = 0 }

pub type Memory {
  objects: read Objects,
  layout: Layout,
  parts: List<Part>,
  sets: Sets,
  max_footprint: Int,
  rollbacks: Int = 0,

  // Scratch space for `remember`, which is all false between calls.
  is_visited: List<Bool>,

  // Some graphs are too tangled for remembering to pay. So each rolled-back step earns one step of
  // work here, and the memory sits out while it has overspent.
  steps_earned: Int,
  steps_outside_sets: Int = 0,
}

pub fn Memory.new(objects: Objects, tuning: Tuning) -> Memory {
  layout = parts.lay_out(objects.needs, tuning.min_part_steps)
  var weights = List.filled(objects.sizes.size, 0)
  for object, slot in layout.slots { weights[slot] = objects.sizes[object] }

  Memory {
    objects,
    parts: List.filled(layout.part_count + 1, Part {}),
    layout,
    sets: Sets(weights),
    max_footprint: tuning.max_footprint,
    is_visited: List.filled(objects.sizes.size, false),
    steps_earned: tuning.free_steps,
  }
}

// Whether this object heads a remembered part.
pub fn Memory.knows(self, object: ObjectId) -> Bool { @part_at(object).set != sets.empty }

fn Memory.part_at(self, head: ObjectId) -> edit Part { @parts[@layout.part_headed_by[head]] }

fn Memory.steps_spent(self) -> Int { @steps_outside_sets + set_step_cost * @sets.steps }

fn Memory.can_learn(self) -> Bool { @steps_spent() <= @steps_earned }

// Answering gets the larger allowance. Otherwise learning could spend it all after every full
// trace, and what it learned would never be used.
pub fn Memory.can_answer(self) -> Bool { @steps_spent() <= 2 * @steps_earned and not @is_full() }

fn Memory.is_full(self) -> Bool { @sets.footprint() > @max_footprint }

// What a trace that stopped at the objects that this `knows` would have cost if it had gone on.
// Returns none if that takes more work than the memory can afford.
pub fn Memory.extra_cost(edit self, trail: [ObjectId]) -> ByteCount? {
  if not @can_answer() { return none }
  known = try @known_below(trail)
  var bytes = @sets.weight(known)
  for object in trail {
    if not @sets.has(known, @layout.slots[object]) { bytes += @objects.sizes[object] }
  }

  bytes
}

// The union of the remembered parts whose heads are on the trail, or none if there's no space.
fn Memory.known_below(edit self, trail: [ObjectId]) -> SetId? {
  @steps_outside_sets += trail.size
  var known = sets.empty
  for object in trail {
    // A head that's in the union already has brought all of its part with it.
    if not @knows(object) or @sets.has(known, @layout.slots[object]) { continue }
    if @is_full() { return none }
    known = @sets.union(known, @part_at(object).set)
  }

  known
}

// This has to be told of every trace that's kept.
pub fn Memory.note_kept(edit self, trail: [ObjectId]) {
  for object in trail { @sets.zero_weight(@layout.slots[object]) }
}

// Remembers some of the parts on this trail that have been rolled back before.
pub fn Memory.note_rollback(edit self, trail: [ObjectId], is_kept: [Bool]) {
  @rollbacks += 1
  var retraced = List<ObjectId>()
  for object in trail {
    if @knows(object) { continue }
    @steps_earned += @steps_to_scan(object)
    if @layout.part_headed_by[object] == no_part { continue }

    // Every object of a cycle heads the same part, which should only be counted once.
    edit part = @parts[@layout.part_headed_by[object]]
    if part.latest_rollback == @rollbacks { continue }
    part.latest_rollback = @rollbacks
    part.rollbacks += 1
    if part.rollbacks > 1 { retraced.push(object) }
  }

  if @is_full() { @forget_all() }

  // This is only asked once, or the inner parts could use up the outer ones' steps every time.
  if not @can_learn() { return }
  for head in @choose(retraced) { @remember(head, is_kept) }
}

// Remembering every part of a deep trace would cost too much, and remembering only the outermost
// wouldn't help a capture that enters below it. So this splits them into bands of 1, 2, 4 and so on
// from the outermost, and picks each band's most retraced. It returns the innermost first, so that
// the others can share its set.
fn Memory.choose(edit self, take heads: List<ObjectId>) -> List<ObjectId> {
  @steps_outside_sets += set_step_cost * heads.size
  heads.sort_by_int(head => -Int(@layout.part_headed_by[head]))
  var chosen = List<ObjectId>(), start = 0
  while heads[start..].first_items(start + 1).min_by(head => -@part_at(head).rollbacks)
      is some(head) {
    chosen.push(head)
    start = min(2 * start + 1, heads.size)
  }

  chosen.reverse()
  chosen
}

fn Memory.remember(edit self, head: ObjectId, is_kept: [Bool]) {
  found = @survey(head, is_kept)
  known = @known_below(found) else return
  direct = @sets.set_of(found.map(object => @layout.slots[object]))
  @part_at(head).set = @sets.union(known, direct)
}

// The head and what it needs that isn't kept, as far as the heads of remembered parts.
fn Memory.survey(edit self, head: ObjectId, is_kept: [Bool]) -> List<ObjectId> {
  var found: List<ObjectId> = [head], scanned = 0
  @is_visited[head] = true
  while scanned < found.size {
    object = found[scanned]
    scanned += 1
    if @knows(object) { continue }
    @steps_outside_sets += @steps_to_scan(object)
    for needed in @objects.needs.successors(object) {
      if is_kept[needed] or @is_visited[needed] { continue }
      @is_visited[needed] = true
      found.push(needed)
    }
  }

  for object in found { @is_visited[object] = false }
  found
}

fn Memory.forget_all(edit self) {
  @sets.clear()
  for edit part in @parts { part.set = sets.empty }
}

fn Memory.steps_to_scan(self, object: ObjectId) -> Int {
  1 + @objects.needs.successors(object).size
}
