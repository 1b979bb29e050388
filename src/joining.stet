// Joins the lines that list the same object, as the lists of several crawls do.
import ./objects { ObjectId, Objects }
import ./rows { Rows }

// `lines` has a size and needs for each line, and `object_of` says which object that line lists.
// Objects are numbered in the order of their first lines. Returns none if one has two sizes.
//
// An object needs all that any of its lines names. If a later line's needs were skipped, a capture
// could be kept without them.
pub fn join(lines: Objects, object_of: [Int]) -> Objects? {
  require object_of.size == lines.sizes.size

  var first_lines = List<Int>(), later_needs = List<(ObjectId, ObjectId)>()
  for line, object in object_of {
    if object == first_lines.size {
      first_lines.push(line)
    } else if lines.sizes[line] != lines.sizes[first_lines[object]] {
      return none
    } else if lines.needs.at(line) != lines.needs.at(first_lines[object]) {
      for need in lines.needs.at(line) { later_needs.push((u32(object), need)) }
    }
  }

  later = Rows.of_pairs(first_lines.size, later_needs)
  var needs = Rows()
  for object, line in first_lines {
    if later.at(object).is_empty() {
      needs.add_row(lines.needs.at(line))
    } else {
      needs.add_row(with_new(lines.needs.at(line), later.at(object)))
    }
  }

  Objects { sizes: first_lines.map(line => lines.sizes[line]), needs }
}

// A need that's already there isn't added, so it doesn't count toward the limit on references.
fn with_new(first: [ObjectId], later: [ObjectId]) -> List<ObjectId> {
  var all = copy first, known = Set.of(first)
  for need in later {
    if known.add(need) { all.push(need) }
  }

  all
}
