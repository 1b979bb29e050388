// The shared bundles that captures need, as a graph of *parts* that has no cycles.
//
// Bundles that need each other are one part. A bundle that only one part needs joins that part, so
// a library is one part however its files are linked. All of a part is kept at the same turn.
import graph { Graph }
import ./bundles { BundleId, Bundles }
import ./objects { ByteCount, Objects }
import ./tally { Tally }

// A part has a higher number than those that it needs.
pub type PartId = u32

// This part is empty, and stands for every bundle that no capture needs.
pub const no_part: PartId = 0

pub data Outline { parts: Objects, part_of: List<PartId> }

pub fn Outline.of(bundled: Bundles) -> Outline {
  job_size = 1024
  roots = Tally.of(
    bundled.shared.sizes.size,
    bundled.capture_count.ceil_div(job_size),
    (edit tally, job) => {
      for rank in job * job_size..min((job + 1) * job_size, bundled.capture_count) {
        for root in bundled.roots(rank) { tally.add(root) }
      }
    },
  )

  merge_cycles(bundled.shared, roots).merge_unshared(roots)
}

// A bundle that the search is inside, how many of its needs are done, and the lowest label that
// those lead to among the bundles that are waiting.
type Frame { bundle: BundleId, done: u32, lowest: u32 }

// While a bundle waits for its part, its label is this plus its place among those that wait.
const waiting: u32 = 1 << 31

// Tarjan's search for strongly connected components. Unlike the graph library's, it never looks at
// what the roots don't need, and it builds the smaller graph as it goes.
fn merge_cycles(shared: Objects, roots: Tally) -> Outline {
  var labels = List.filled(shared.sizes.size, no_part)
  var frames = List<Frame>()
  var open = List<BundleId>()
  var sizes: List<ByteCount> = [0], needs = Graph()
  needs.end_node()
  for root in 0..labels.size {
    if not roots.has(root) or labels[root] != no_part { continue }
    var frame = enter(u32(root), shared, edit labels, edit open)
    loop {
      needed = shared.needs.successors(frame.bundle)
      while frame.done < needed.size and labels[needed[frame.done]] != no_part {
        label = labels[needed[frame.done]]
        if label >= waiting { frame.lowest = min(frame.lowest, label) }
        frame.done += 1
      }

      if frame.done < needed.size {
        frames.push(frame)
        frame = enter(needed[frame.done], shared, edit labels, edit open)
        continue
      }

      if frame.lowest == labels[frame.bundle] {
        first = frame.lowest - waiting
        add_part(open[first..], shared, edit labels, edit sizes, edit needs)
        open.truncate(first)
      }

      parent = frames.pop() else break
      frame = Frame { ..parent, lowest: min(parent.lowest, frame.lowest) }
    }
  }

  Outline { parts: Objects { sizes, needs }, part_of: labels }
}

inline fn enter(
  bundle: BundleId,
  shared: Objects,
  edit labels: [u32],
  edit open: List<BundleId>,
) -> Frame {
  shared.sizes.prefetch(bundle)
  for needed in shared.needs.successors(bundle) { shared.needs.successors(needed).prefetch(0) }
  labels[bundle] = waiting + u32(open.size)
  open.push(bundle)
  Frame { bundle, done: 0, lowest: labels[bundle] }
}

inline fn add_part(
  members: [BundleId],
  shared: Objects,
  edit labels: [u32],
  edit sizes: List<ByteCount>,
  edit needs: Graph,
) {
  id = u32(sizes.size)
  for member in members { labels[member] = id }
  for member in members {
    for needed in shared.needs.successors(member) {
      if labels[needed] != id { needs.add(labels[needed]) }
    }
  }

  sizes.push(members.sum(member => shared.sizes[member]))
  needs.end_node()
}

// For each part, the one that it should join. That's itself if a capture or two others need it.
fn Outline.owners(self, roots: Tally) -> List<PartId> {
  var owners = List.filled(@parts.sizes.size, no_part)
  for bundle, id in @part_of {
    if roots.has(bundle) { owners[id] = id }
  }

  for id in reverse 0..owners.size {
    owner = owners[id]
    for needed in @parts.needs.successors(id) {
      owners[needed] = if (owners[needed] == no_part) | (owners[needed] == owner) {
        owner
      } else {
        needed
      }
    }
  }

  owners
}

fn Outline.merge_unshared(take self, roots: Tally) -> Outline {
  owners = @owners(roots)

  // Each owner starts a linked list of the parts that join it.
  var next = List.filled(owners.size, no_part)
  for id, owner in owners {
    if owner != id { next[id] = replace(edit next[owner], u32(id)) }
  }

  var new_ids = List.filled(owners.size, no_part), latest_user = List.filled(owners.size, no_part)
  var sizes: List<ByteCount> = [0], needs = Graph()
  needs.end_node()
  for head in 1..owners.size {
    if owners[head] != head { continue }
    var member = u32(head), bytes = 0
    while member != no_part {
      new_ids[member] = u32(sizes.size)
      bytes += @parts.sizes[member]
      for needed in @parts.needs.successors(member) {
        if owners[needed] != needed or latest_user[needed] == head { continue }
        latest_user[needed] = u32(head)
        needs.add(new_ids[needed])
      }

      member = next[member]
    }

    sizes.push(bytes)
    needs.end_node()
  }

  for edit id in @part_of { id = new_ids[id] }
  Outline { parts: Objects { sizes, needs }, part_of: @part_of }
}
