// Formats a plan's lists, a page of names at a time. Each list is tab-separated, with no header, in
// the order of its input.
import ./names { Page }
import ./objects { ByteCount }
import ./packed { PackedObjects }
import ./plan { Plan }

pub table Verdict | is_kept: Bool {
  evict           | false
  keep            | true
}

// `first` is the position of the page's first name.
pub fn Verdict.object_rows(
  self,
  page: Page,
  first: Int,
  objects: PackedObjects,
  plan: Plan,
) -> List<u8> {
  var rows = List<u8>()
  is_kept = plan.is_kept[first..first + page.count()]
  page.each_with_tab(
    index => is_kept[index] == @is_kept,
    (index, name) => { add_row(edit rows, name, [objects.size_of(first + index)]) },
  )

  rows
}

pub fn Verdict.capture_rows(
  self,
  page: Page,
  first: Int,
  costs: [ByteCount],
  plan: Plan,
) -> List<u8> {
  var rows = List<u8>()
  page.each_with_tab(
    index => plan.turns[first + index].is_kept == @is_kept,
    (index, name) => {
      rank = first + index
      add_row(edit rows, name, [rank + 1, costs[rank], plan.turns[rank].room])
    },
  )

  rows
}

inline fn add_row(edit rows: List<u8>, name_and_tab: [u8], numbers: [Int]) {
  rows.extend(name_and_tab)
  for column, number in numbers {
    rows.extend_number(number, 10)
    rows.push(if column + 1 < numbers.size { '\t' } else { '\n' })
  }
}

pub fn summary(plan: Plan, budget: Int) -> Text {
  captures = plan.turns.count(turn => turn.is_kept)
  objects = plan.is_kept.count(is_kept => is_kept)
  bytes = plan.turns.sum(turn => turn.charge)
  "kept {captures.with_commas()} of {plan.turns.size.with_noun("capture", "captures")}"
    + " and {objects.with_commas()} of {plan.is_kept.size.with_noun("object", "objects")},"
    + " in {bytes.with_commas()} of {budget.with_noun("byte", "bytes")}"
}
