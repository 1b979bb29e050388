// Writes a plan as four lists. Each is tab-separated, with no header, in the order of its input.
import ./plan { Plan }
import ./archive { Archive }

pub type Subject = captures | objects

pub table Listing | file_name: Str       | subject: Subject | is_kept: Bool {
  keep_captures   | "keep-captures.tsv"  | :captures        | true
  evict_captures  | "evict-captures.tsv" | :captures        | false
  keep_objects    | "keep-objects.tsv"   | :objects         | true
  evict_objects   | "evict-objects.tsv"  | :objects         | false
}

pub fn Listing.write<E>(self, given: Archive, plan: Plan, add: fn([u8]) fails E) {
  var rows = List<u8>(), first = 0
  pages = if @subject is :captures { given.capture_names[..] } else { given.object_names[..] }
  for page in pages {
    rows.clear()
    page.each_with_tab((index, name) => {
      at = first + index
      match @subject {
        :captures => {
          turn = plan.turns[at]
          if turn.is_kept == @is_kept {
            add_row(edit rows, name, [at + 1, plan.extra_cost(at), turn.room])
          }
        }
        :objects => if plan.is_kept[at] == @is_kept {
          add_row(edit rows, name, [given.objects.size_of(at)])
        }
      }
    })

    add(rows)
    first += page.count()
  }
}

inline fn add_row(edit rows: List<u8>, name_and_tab: [u8], numbers: [Int]) {
  rows.extend(name_and_tab)
  for column, number in numbers {
    rows.extend_number(number, 10)
    rows.push(if column + 1 < numbers.size { '\t' } else { '\n' })
  }
}

pub fn summary(plan: Plan, budget: Int) -> Text {
  captures = plan.turns.count(turn => turn.is_kept)
  objects = plan.is_kept.count(is_kept => is_kept)
  bytes = plan.turns.sum(turn => turn.charge)
  "kept {captures.with_commas()} of {plan.turns.size.with_noun("capture", "captures")}"
    + " and {objects.with_commas()} of {plan.is_kept.size.with_noun("object", "objects")},"
    + " in {bytes.with_commas()} of {budget.with_noun("byte", "bytes")}"
}
