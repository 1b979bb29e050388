// Reads the inputs with the quick reader. If that meets a mistake, the plain reader says which one
// comes first.
import ./archive { Archive }
import ./plain_reader { InvalidInput }
import ./quick_reader { Doubt, Tuning }
import ./source { Changed, Source }

pub type Mistake = in_objects(InvalidInput) | in_captures(InvalidInput) | in_mirror(InvalidInput)

// An input that changes is refused and not read again, since there's no telling when its writer has
// finished, and half of a ranking would evict what the other half needs.
pub fn read(
  take objects: Source,
  take captures: Source,
  tuning: Tuning,
  take mirror: Source? = none,
) -> Archive {
  quick_reader.read(objects, captures, tuning, mirror) catch Doubt(_) {
    if source.has_any_changed(objects, captures, mirror) { fail Changed {} }
    objects_text = objects.into_bytes()
    captures_text = captures.into_bytes()
    mirror_text = if take mirror is some(listing) { listing.into_bytes() } else { [] }
    check(objects_text, captures_text, mirror_text)

    // There's no mistake, so either a change left no trace or the quick reader has a bug.
    _ = quick_reader.read(
      :memory(objects_text),
      :memory(captures_text),
      tuning,
      Source.memory(mirror_text),
    ) catch Doubt(_) {
      panic("the two readers accept the same inputs")
    }

    fail Changed {}
  }
}

fn check(objects: [u8], captures: [u8], mirror: [u8]) {
  catalog = plain_reader.parse_catalog(objects) catch e { fail Mistake.in_objects(e) }
  _ = plain_reader.parse_ranking(captures, catalog) catch e { fail Mistake.in_captures(e) }
  _ = plain_reader.parse_listing(mirror, catalog) catch e { fail Mistake.in_mirror(e) }
}
