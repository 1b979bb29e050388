// Gives each capture its turn at the budget, in order of rank.
import ./marker { Attempt, Marker }
import ./memory { Memory, Tuning }
import ./objects { ByteCount, ObjectId, Objects, are_flagged }

part priority

// The objects that a capture starts from, such as its page.
pub type Roots = List<ObjectId>

// `extra_cost` is what the capture added, or would have, and `room` is what was left before it.
pub data Turn { is_kept: Bool, extra_cost: ByteCount, room: ByteCount }

// A turn for each capture, and a flag for each object.
pub data Plan { turns: List<Turn>, is_kept: List<Bool> }

// The captures are in order of rank, with the highest first.
pub fn collect(objects: Objects, captures: [Roots], budget: ByteCount) -> Plan {
  claim result.turns.size == captures.size

  // A capture that's kept has its roots, and everything that they need.
  claim has_kept_roots(captures, result.turns, result.is_kept)
  claim objects.is_self_contained(result.is_kept)

  // The charges add up to the size of the kept objects, each counted once, and that's in budget.
  claim charged(result.turns) == objects.total_size(result.is_kept)
  claim objects.total_size(result.is_kept) <= budget

  // A capture is kept just when its stated cost fits in what the higher-ranked ones left.
  claim keeps_what_fits(result.turns, budget)

  // No room is wasted on an object that only rejected captures need.
  claim has_only_needed(objects, captures, result.turns, result.is_kept)

  // Each turn is decided before any lower-ranked capture is looked at.
  claim replayed(objects, captures, budget) is some(replay) and replay.turns == result.turns

  var collector = Collector(objects, budget)
  for done, roots in captures {
    invariant identical(collector.marker.objects, objects) and collector.marker.budget == budget
    invariant collector.turns.size == done
      and collector.marker.room == budget - charged(collector.turns)
    invariant has_kept_roots(captures, collector.turns, collector.marker.is_kept)
    invariant keeps_what_fits(collector.turns, budget)
    invariant has_only_needed(objects, captures, collector.turns, collector.marker.is_kept)
    invariant replayed(objects, captures[..done], budget) is some(replay)
      and identical(replay, collector)

    collector.take_turn(roots)
  }

  Plan { turns: collector.turns, is_kept: collector.marker.is_kept }
}

type Collector { marker: Marker, memory: Memory, turns: List<Turn> = [] }

fn Collector.new(objects: Objects, budget: ByteCount) -> Collector {
  Collector { marker: Marker(objects, budget), memory: Memory(objects, Tuning.suited_to(objects)) }
}

fn Collector.take_turn(edit self, roots: Roots) {
  room = @marker.room
  attempt = @attempt_with_memory(roots)
    else @marker.try_to_keep(roots, _ => false)
    else panic("a trace with no stops always finishes")

  if attempt.is_kept {
    @memory.note_kept(@marker.trail)
  } else {
    @memory.note_rollback(@marker.trail, @marker.is_kept)
  }

  @turns.push(Turn { is_kept: attempt.is_kept, extra_cost: attempt.bytes, room })
}

// Traces as far as the remembered parts, and returns none if it takes a full trace to finish the
// turn. The memory can only reject a capture, so what's kept is always marked and charged in full.
fn Collector.attempt_with_memory(edit self, roots: Roots) -> Attempt? {
  if not @memory.can_answer() { return none }
  if @marker.try_to_keep(roots, object => @memory.knows(object)) is some(attempt) { return attempt }

  bytes = try @memory.extra_cost(@marker.trail)
  if bytes > @marker.room { Attempt { is_kept: false, bytes } } else { none }
}

spec fn charged(turns: [Turn]) -> Int {
  turns.sum(turn => if turn.is_kept { turn.extra_cost } else { 0 })
}

spec fn has_kept_roots(captures: [Roots], turns: [Turn], is_kept: [Bool]) -> Bool {
  turns.size <= captures.size and every rank, turn in turns {
    if turn.is_kept { are_flagged(captures[rank], is_kept) }
  }
}

spec fn keeps_what_fits(turns: [Turn], budget: Int) -> Bool {
  every rank, turn in turns {
    turn.room == budget - charged(turns[..rank]) and turn.is_kept == (turn.extra_cost <= turn.room)
  }
}

spec fn has_only_needed(
  objects: Objects,
  captures: [Roots],
  turns: [Turn],
  is_kept: [Bool],
) -> Bool {
  turns.size <= captures.size and every object in 0..is_kept.size {
    if is_kept[object] {
      any rank in 0..turns.size {
        turns[rank].is_kept and objects.is_needed(captures[rank], object)
      }
    }
  }
}
