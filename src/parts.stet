// Finds the places in the object graph that are large enough to be worth remembering. A part is an
// object, or a cycle of them, called its head, along with everything that the head needs.
import graph { Graph }
import ./sets { Slot }

// Parts are numbered from 1, and each has a higher number than the parts inside it.
pub type PartId = u32
pub const no_part: PartId = 0

pub data Layout {
  part_count: Size,

  // For each object, the part that it heads, or `no_part`.
  part_headed_by: List<PartId>,

  // For each object, its place in a depth-first order. That keeps most of a part together however
  // the input was sorted, which makes its set small.
  slots: List<Slot>,
}

// An object heads a part if a trace from it could take `min_steps` without entering another part,
// where a step is an object or a reference. So a trace that stops at parts is short.
pub fn lay_out(needs: Graph, min_steps: Int) -> Layout {
  components = needs.strongly_connected_components()
  var part_count = 0, part_headed_by = List.filled(needs.node_count, no_part)

  // A component comes after those that it needs. Its entry stays 0 if it heads a part.
  var steps_from = List.filled(components.count, u32(0))
  for component in 0..components.count {
    var steps = 0
    for object in components.members(component) {
      steps += 1
      for needed in needs.successors(object) {
        steps += 1 + Int(steps_from[components.labels[needed]])
      }
    }

    if steps < min_steps {
      steps_from[component] = u32(steps)
    } else {
      part_count += 1
      for object in components.members(component) { part_headed_by[object] = u32(part_count) }
    }
  }

  Layout { part_count, part_headed_by, slots: depth_first_slots(needs, components.order) }
}

fn depth_first_slots(needs: Graph, bottom_up: [u32]) -> List<Slot> {
  var top_down = bottom_up.map(object => Int(object))
  top_down.reverse()

  var slots = List.filled(needs.node_count, u32(0))

  // allow(slow-guard): this runs once, and the search takes longer than the check.
  for slot, object in needs.postorder(top_down) { slots[object] = u32(slot) }
  slots
}
