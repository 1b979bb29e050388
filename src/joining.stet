// Joins the lines that list the same object, as the lists of several crawls do.
import ./objects { ObjectId, Objects }
import ./rows { Rows }

// `lines` has a size and needs for each line, and `object_of` says which object that line lists.
// Objects are numbered in the order of their first lines. Returns none if one has two sizes.
//
// An object needs all that any of its lines names. If a later line's needs were skipped, a capture
// could be kept without them.
pub fn join(lines: Objects, object_of: [Int]) -> Objects? {
  require object_of.size == lines.sizes.size
  claim (result is none) == any one in 0..object_of.size {
    any other in 0..one {
      object_of[one] == object_of[other] and lines.sizes[one] != lines.sizes[other]
    }
  }

  // There's an object for each line, with the line's size and all of its needs.
  claim if result is some(joined) {
    every line, object in object_of {
      joined.sizes.get(object) == lines.sizes[line]
        and every need in lines.needs.lists()[line] { joined.needs.lists()[object].has(need) }
    }
  }

  // There's no other object, and no other need.
  claim if result is some(joined) {
    every object, needs in joined.needs.lists() {
      object_of.has(object) and every need in needs { is_named(need, object, lines, object_of) }
    }
  }

  var first_lines = List<Int>(), later_needs = List<(ObjectId, ObjectId)>()
  spec named = lines.needs.lists()
  for line, object in object_of {
    invariant every listed, first in first_lines {
      0 <= first < line and object_of[first] == listed
    }

    invariant every done in 0..line {
      0 <= object_of[done] < first_lines.size
        and lines.sizes[done] == lines.sizes[first_lines[object_of[done]]]
    }

    // So far, each line's needs are on its object's first line or in `later_needs`.
    invariant every done in 0..line {
      every need in named[done] {
        named[first_lines[object_of[done]]].has(need)
          or any pair in later_needs { pair.0 == object_of[done] and pair.1 == need }
      }
    }

    invariant every pair in later_needs { is_named(pair.1, pair.0, lines, object_of) }

    if object == first_lines.size {
      first_lines.push(line)
    } else if lines.sizes[line] != lines.sizes[first_lines[object]] {
      return none
    } else if lines.needs.at(line) != lines.needs.at(first_lines[object]) {
      for need in lines.needs.at(line) { later_needs.push((u32(object), need)) }
    }
  }

  later = Rows.of_pairs(first_lines.size, later_needs)
  var needs = Rows()
  for object, line in first_lines {
    invariant needs.lists().size == object
    invariant every done in 0..object {
      every need: ObjectId {
        needs.lists()[done].has(need)
          == (named[first_lines[done]].has(need) or later.lists()[done].has(need))
      }
    }

    if later.at(object).is_empty() {
      needs.add_row(lines.needs.at(line))
    } else {
      needs.add_row(with_new(lines.needs.at(line), later.at(object)))
    }
  }

  Objects { sizes: first_lines.map(line => lines.sizes[line]), needs }
}

// Whether any of the object's lines names this need.
spec fn is_named(need: ObjectId, object: Int, lines: Objects, object_of: [Int]) -> Bool {
  any line, needs in lines.needs.lists() { object_of.get(line) == object and needs.has(need) }
}

// A need that's already there isn't added, so it doesn't count toward the limit on references.
fn with_new(first: [ObjectId], later: [ObjectId]) -> List<ObjectId> {
  claim every need: ObjectId { result.has(need) == (first.has(need) or later.has(need)) }

  var all = copy first, known = Set.of(first)
  for need in later {
    if known.add(need) { all.push(need) }
  }

  all
}
