// Immutable sets of weighted slots, whose total weight stays cheap to ask for as weights drop to 0.
//
// A set is a trie in an arena. A leaf is a bitmap of 256 slots, and a branch has 8 children. Sets
// share nodes, and unions and weights are cached for each node, so a set that differs a little from
// an earlier one only takes work where it differs.

pub type Slot = u32

// The position of a trie's top node. Node 0 is the empty trie at every height.
pub type SetId = u32
pub const empty: SetId = 0

const fan_out_bits = 3
const fan_out = 1 << fan_out_bits
const word_bits = 5

// A leaf has height 0, and a trie of height 8 covers every Slot.
type Height = Int where 0 <= it <= 8

// `entries` are a leaf's bitmap words, or a branch's children. `weight` is as of `weighed_at`.
type Node { entries: [u32; fan_out], weight: Int = 0, weighed_at: Int = -1 }

pub type Sets {
  height: Height,
  nodes: List<Node> = [Node { entries: [empty; fan_out] }],
  unions: Map<(SetId, SetId), SetId> = Map(),
  weights: List<Int>,

  // The clock ticks whenever a weight changes. For each height, `changed_at` has the time of the
  // latest change in each range of slots that a node of that height can cover.
  clock: Int = 0,
  changed_at: List<List<Int>>,

  // How many times a node has been built, merged or weighed, as a measure of the work done.
  pub readonly steps: Int = 0,
}

// One entry of a node covers 2 to this power of slots, and the whole node 2 to `node_bits`.
fn entry_bits(height: Height) -> Int { word_bits + fan_out_bits * height }
fn node_bits(height: Height) -> Int { entry_bits(height) + fan_out_bits }

fn entry_for(slot: Slot, height: Height) -> Int { (Int(slot) >> entry_bits(height)) % fan_out }
fn bit_for(slot: Slot) -> u32 { u32(1) << (slot % (1 << word_bits)) }

pub fn Sets.new(take weights: List<Int>) -> Sets {
  var height: Height = 0
  while weights.size > 1 << node_bits(height) { height += 1 }
  changed_at = List.filled_by(
    height + 1,
    level => List.filled(weights.size.ceil_div(1 << node_bits(level)), 0),
  )
  Sets { height, weights, changed_at }
}

// The number of nodes and cached unions.
pub fn Sets.footprint(self) -> Int { @nodes.size + @unions.size }

// Frees every set but `empty`. The weights stay as they are.
pub fn Sets.clear(edit self) {
  @nodes.truncate(1)
  @unions.clear()
}

pub fn Sets.set_of(edit self, take slots: List<Slot>) -> SetId {
  if slots.is_empty() { return empty }
  slots.sort_by_int(slot => slot)
  @build(slots, @height)
}

fn Sets.build(edit self, sorted_slots: [Slot], height: Height) -> SetId {
  @steps += 1
  var entries = [empty; fan_out]
  if height == 0 {
    for slot in sorted_slots { entries[entry_for(slot, 0)] |= bit_for(slot) }
  } else {
    var rest = sorted_slots
    while rest.first() is some(first) {
      entry = entry_for(first, height)
      end = rest.partition_point(slot => entry_for(slot, height) == entry)
      entries[entry] = @build(rest[..end], height - 1)
      rest = rest[end..]
    }
  }

  @add_node(entries)
}

fn Sets.add_node(edit self, entries: [u32; fan_out]) -> SetId {
  @nodes.push(Node { entries })
  u32(@nodes.size - 1)
}

pub fn Sets.has(self, set: SetId, slot: Slot) -> Bool {
  var node = set
  for height in reverse 1..=@height { node = @nodes[node].entries[entry_for(slot, height)] }
  (@nodes[node].entries[entry_for(slot, 0)] & bit_for(slot)) != 0
}

pub fn Sets.union(edit self, first: SetId, second: SetId) -> SetId {
  @merge(first, second, @height)
}

fn Sets.merge(edit self, first: SetId, second: SetId, height: Height) -> SetId {
  if first == empty or first == second { return second }
  if second == empty { return first }

  @steps += 1
  pair = (min(first, second), max(first, second))
  if @unions.get(pair) is some(known) { return known }

  left = @nodes[first].entries
  right = @nodes[second].entries
  var entries = [empty; fan_out]
  for entry in 0..fan_out {
    entries[entry] = if height == 0 {
      left[entry] | right[entry]
    } else {
      @merge(left[entry], right[entry], height - 1)
    }
  }

  // Reusing a node keeps its cached weight and unions.
  merged = if entries == left {
    first
  } else if entries == right {
    second
  } else {
    @add_node(entries)
  }

  @unions[pair] = merged
  merged
}

// Makes a slot weigh nothing, in every set.
pub fn Sets.zero_weight(edit self, slot: Slot) {
  @weights[slot] = 0
  @clock += 1
  for height in 0..=@height { @changed_at[height][Int(slot) >> node_bits(height)] = @clock }
}

pub fn Sets.weight(edit self, set: SetId) -> Int { @weigh(set, @height, 0) }

fn Sets.weigh(edit self, set: SetId, height: Height, first_slot: Int) -> Int {
  if set == empty { return 0 }
  node = @nodes[set]
  if node.weighed_at >= @changed_at[height][first_slot >> node_bits(height)] { return node.weight }

  @steps += 1
  var weight = 0
  for position, entry in node.entries {
    start = first_slot + (position << entry_bits(height))
    weight += if height == 0 { @weigh_word(entry, start) } else { @weigh(entry, height - 1, start) }
  }

  @nodes[set] = Node { ..node, weight, weighed_at: @clock }
  weight
}

fn Sets.weigh_word(self, word: u32, first_slot: Int) -> Int {
  var weight = 0, bits = word
  while bits != 0 {
    weight += @weights[first_slot + bits.trailing_zeros()]
    bits &= bits - 1
  }

  weight
}
