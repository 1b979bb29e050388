// Reads the inputs with the quick reader. If that meets a mistake, the plain reader says which one
// comes first.
import ./archive { Archive }
import ./plain_reader { InvalidInput }
import ./quick_reader { Doubt, Tuning }
import ./source { Changed, Sources }

pub type Mistake = in_objects(InvalidInput) | in_captures(InvalidInput) | in_mirror(InvalidInput)

// An input that changes is refused and not read again, since there's no telling when its writer has
// finished, and half of a ranking would evict what the other half needs.
pub fn read(take sources: Sources, tuning: Tuning) -> Archive {
  quick_reader.read(sources, tuning) catch Doubt(_) {
    if sources.have_changed() { fail Changed {} }
    objects = (take sources.objects).into_bytes()
    captures = (take sources.captures).into_bytes()
    mirror = if take sources.mirror is some(listing) { listing.into_bytes() } else { none }
    check(objects, captures, mirror)

    // There's no mistake, so either a change left no trace or the quick reader has a bug.
    _ = quick_reader.read(Sources.in_memory(objects, captures, mirror), tuning) catch Doubt(_) {
      panic("the two readers accept the same inputs")
    }

    fail Changed {}
  }
}

fn check(objects: [u8], captures: [u8], mirror: List<u8>?) {
  catalog = plain_reader.parse_catalog(objects) catch e { fail Mistake.in_objects(e) }
  _ = plain_reader.parse_ranking(captures, catalog) catch e { fail Mistake.in_captures(e) }
  if mirror is some(listing) {
    _ = plain_reader.parse_listing(listing, catalog) catch e { fail Mistake.in_mirror(e) }
  }
}
