// Divides the objects among the captures, with one trace of each object.
//
// The kept captures take theirs first, and then the evicted live ones, each by rank. An object's
// *owner* is the first that needs it. So a kept capture's share is what it's the first to need, and
// an evicted one's is what it's the last to need, as those are withdrawn from the lowest rank up.
import ./history { Rank }
import ./marker { Marker }
import ./rows { Rows }
import ./survey { Survey }

// The owner of an object that no kept or live capture needs.
pub const nobody: Rank = u32.max_value()

// `by_rank` has each capture's share, in the objects' order.
pub data Shares { owners: List<Rank>, by_rank: Rows }

// `verdicts` says which captures are kept.
pub fn Shares.of(survey: Survey, verdicts: [Bool]) -> Shares {
  owners = find_owners(survey, verdicts)
  var pairs = List<(u32, u32)>()
  for object, owner in owners {
    if owner != nobody { pairs.push((owner, u32(object))) }
  }

  Shares { owners, by_rank: Rows.of_pairs(verdicts.size, pairs) }
}

fn find_owners(survey: Survey, verdicts: [Bool]) -> List<Rank> {
  var marker = Marker(survey.objects, Int.max_value())
  var owners = List.filled(survey.objects.sizes.size, nobody)
  for rank, is_kept in verdicts {
    if is_kept { take_share(survey, rank, edit marker, edit owners) }
  }

  for rank, is_kept in verdicts {
    if not is_kept and survey.is_live[rank] { take_share(survey, rank, edit marker, edit owners) }
  }

  owners
}

fn take_share(survey: Survey, rank: Size, edit marker: Marker, edit owners: [Rank]) {
  if not marker.try_to_keep(survey.captures.at(rank), 0) { panic("the sizes add up to an Int") }
  for object in marker.trail { owners[object] = u32(rank) }
}
