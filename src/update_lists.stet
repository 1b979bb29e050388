// Formats the two files that an update adds to the lists, and its line of the summary.
import ./archive { Names }
import ./lists
import ./names/pages { Page, all_names }
import ./steps { Steps, Total }

// The steps may delete names that only the mirror's listing has, so those come with them.
pub data NamedSteps { steps: Steps, mirror_names: [Page] }

const steps_per_write = 1 << 14

// A row for each step: its action, its name, and the bytes on the mirror after it.
pub fn write_steps<E>(update: NamedSteps, named: Names, write: fn([u8]) fails E) {
  objects = all_names(named.objects)
  captures = all_names(named.captures)
  listed = all_names(update.mirror_names)
  var rows = List<u8>()
  for batch in update.steps.list.chunks(steps_per_write) {
    rows.clear()
    for step in batch {
      (verb, name) = match step.action {
        :discard(position) => ("delete\t", listed[position])
        :delete(object) => ("delete\t", objects[object])
        :upload(object) => ("copy\t", objects[object])
        :withdraw(rank) => ("withdraw\t", captures[rank])
        :publish(rank) => ("publish\t", captures[rank])
      }

      rows.extend(verb)
      rows.extend(name)
      rows.push('\t')
      lists.add_number(edit rows, step.bytes, '\n')
    }

    write(rows)
  }
}

// A row for each object that's held after the last step.
pub fn write_mirror<E>(steps: Steps, named: Names, write: fn([u8]) fails E) {
  var first = 0
  for page in named.objects {
    write(lists.object_rows_where(page, first, steps.is_held, true, steps.plan))
    first += page.count()
  }
}

pub fn summary(steps: Steps) -> Text {
  var left = 0
  for object, is_kept in steps.plan.is_kept {
    if is_kept and not steps.is_held[object] { left += steps.plan.sizes.at(object) }
  }

  "copy {described(steps.copied)} and delete {described(steps.deleted)},"
    + " leaving {left.with_noun("byte", "bytes")} to copy"
}

fn described(total: Total) -> Text {
  "{total.count.with_noun("object", "objects")} ({total.bytes.with_noun("byte", "bytes")})"
}
