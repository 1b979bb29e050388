// Divides the objects among the captures, with one trace of each object.
//
// The kept captures take theirs first, and then the evicted live ones, each by rank. An object's
// *owner* is the first that needs it. So a kept capture's share is what it's the first to need, and
// an evicted one's is what it's the last to need, as those are withdrawn from the lowest rank up.
import ./collector { note_turn }
import ./history { Rank }
import ./marker { Marker }
import ./rows { Rows }
import ./survey { Survey }
import ./web { is_flagged, is_listed }

// The owner of an object that no kept or live capture needs.
pub const nobody: Rank = u32.max_value()

// `by_rank` has each capture's share, in the objects' order.
pub data Shares { owners: List<Rank>, by_rank: Rows }

// When a capture takes its share. One that's neither kept nor live gets no turn below `turn_count`.
pub spec fn turn_of(rank: Int, survey: Survey, verdicts: [Bool]) -> Int {
  if is_flagged(rank, verdicts) {
    rank
  } else if is_flagged(rank, survey.is_live) {
    verdicts.size + rank
  } else {
    turn_count(verdicts)
  }
}

pub spec fn turn_count(verdicts: [Bool]) -> Int { 2 * verdicts.size }

// Whether each object has the first capture that needs it, of those whose turns are before `end`.
pub spec fn are_owners(owners: [Rank], end: Int, survey: Survey, verdicts: [Bool]) -> Bool {
  owners.size == survey.objects.sizes.size and every object, owner in owners {
    (owner == nobody
        or (turn_of(owner, survey, verdicts) < end and survey.demand().needs(owner, object)))
      and every rank in 0..verdicts.size {
        if turn_of(rank, survey, verdicts) < end and survey.demand().needs(rank, object) {
          owner != nobody and turn_of(owner, survey, verdicts) <= turn_of(rank, survey, verdicts)
        }
      }
  }
}

pub spec fn Shares.are_for(self, survey: Survey, verdicts: [Bool]) -> Bool {
  verdicts.size == survey.is_live.size
    and verdicts.size <= nobody
    and are_owners(@owners, turn_count(verdicts), survey, verdicts)
    and @by_rank.lists().size == verdicts.size
    and (every rank, share in @by_rank.lists() {
      every object in share { object < @owners.size and @owners[object] == rank }
    })
    and every object, owner in @owners {
      owner == nobody or is_listed(object, @by_rank.lists()[owner])
    }
}

// `verdicts` says which captures are kept.
pub fn Shares.of(survey: Survey, verdicts: [Bool]) -> Shares {
  require verdicts.size == survey.is_live.size and verdicts.size <= nobody
  claim result.are_for(survey, verdicts)

  owners = find_owners(survey, verdicts)
  var pairs = List<(u32, u32)>()
  for object, owner in owners {
    invariant every pair in pairs {
      pair.1 < object and owners[pair.1] == pair.0 and pair.0 != nobody
    }

    invariant every done in 0..object {
      owners[done] == nobody or any pair in pairs { pair.0 == owners[done] and pair.1 == done }
    }

    if owner != nobody { pairs.push((owner, u32(object))) }
  }

  Shares { owners, by_rank: Rows.of_pairs(verdicts.size, pairs) }
}

// Each capture marks what it needs in turn, with no budget, and owns what wasn't marked before.
fn find_owners(survey: Survey, verdicts: [Bool]) -> List<Rank> {
  proved require verdicts.size == survey.is_live.size and verdicts.size <= nobody
  claim are_owners(result, turn_count(verdicts), survey, verdicts)

  var marker = Marker.unlimited(survey.objects)
  var owners = List.filled(survey.objects.sizes.size, nobody)
  for rank, is_kept in verdicts {
    invariant has_marked(marker, owners, survey) and are_owners(owners, rank, survey, verdicts)

    if is_kept { take_share(survey, rank, edit marker, edit owners) }
  }

  for rank, is_kept in verdicts {
    invariant are_owners(owners, verdicts.size + rank, survey, verdicts)

    if not is_kept and survey.is_live[rank] { take_share(survey, rank, edit marker, edit owners) }
  }

  owners
}

spec fn has_marked(marker: Marker, owners: [Rank], survey: Survey) -> Bool {
  identical(marker.objects, survey.objects)
    and owners.size == marker.is_kept.size
    and every object, owner in owners { marker.is_kept[object] == (owner != nobody) }
}

fn take_share(survey: Survey, rank: Size, edit marker: Marker, edit owners: [Rank]) {
  proved require rank < nobody and has_marked(marker, owners, survey)
  claim has_marked(marker, owners, survey)
  claim every object, was in old owners {
    owners[object] == if was == nobody and survey.demand().needs(rank, object) { rank } else { was }
  }

  marker.keep(survey.captures.at(rank))
  note_turn(edit owners, marker.trail, u32(rank))
}
