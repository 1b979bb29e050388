test "finds the ids that come up once, and those that come up again" (
  one: List<u8>,
  other: List<u8>,
) {
  tally = Tally.of(256, one.map(id => u32(id)), other.map(id => u32(id)))
  all = one + other
  found = tally.shared_ids()
  for id in 0..256 {
    count = all.count(listed => listed == id)
    expect tally.has(id) == (count > 0) and found.ids.has(u32(id)) == (count > 1)
    expect found.position(u32(id)).map(at => Int(at)) == found.ids.find(u32(id))
  }
}
