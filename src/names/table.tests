import random
import ./hashing { max_page_size }
import ./packer { are_words, packed }
import ./repeats { expect_distinct }

pub fn register_of(listed: [Text], page_size: Int, seed: u64) -> Register {
  require are_words(listed)

  var register = Register()
  for page in packed(listed, page_size, seed) { register.add_page(page) }
  register
}

// The position of each wanted name, or none if one is missing or a listed name is repeated.
fn look_up(listed: [Text], page_size: Int, wanted: [Text], seed: u64) -> List<u32>? {
  require are_words(listed)

  table = try Table.of(register_of(listed, page_size, seed), seed)
  var positions = List<u32>()
  if table.find_all(wanted.map(name => name.bytes), edit positions) { positions } else { none }
}

// These differ only in their size or in one byte.
pub fn similar_name(edit rng: random.Rng) -> Text {
  longest = if rng.chance(0.2) { 300 } else { 20 }
  "a".repeat(rng.below(longest)) + ["a", "b", "\0"][rng.below(3)] + "a".repeat(rng.below(longest))
}

test "agrees with a Set" (seed: u64) {
  var rng = random.new(seed)
  drawn = List.filled_by(rng.below(100), _ => similar_name(edit rng))
  distinct = Set.of(drawn)
  page_size = rng.between(1, 1000)
  expect (look_up(drawn, page_size, [], seed) is none) == (distinct.size < drawn.size)
  expect look_up(distinct.keys(), page_size, drawn, seed)
    == drawn.filter_map(name => distinct.position(name).map(position => u32(position)))

  other = similar_name(edit rng)
  expect (look_up(distinct.keys(), page_size, [other], seed) is not none) == distinct.has(other)
}

test "names with the same hash are told apart, even when they overflow their buckets" {
  // With this seed, every name that has 16 bytes and begins this way has the hash 0.
  seed = "same-key".bytes.load_le64(0) ^ 0x9e37_79b9_7f4a_7c15
  listed = List.filled_by(50, number => "same-key{number.zero_pad(8)}")
  expect listed.all(name => hash_of(name, seed) == 0)
  expect look_up(listed, 120, listed, seed) == List.filled_by(50, position => u32(position))
  expect look_up(listed, 120, ["same-key00000050"], seed) is none
  expect look_up(listed + [listed[30]], 120, [], seed) is none
  expect_distinct(listed[20..] + listed + listed.reversed(), 120, seed)
}

test "a shard's last bucket overflows into its first" {
  var listed = List<Text>(), number = 0
  while listed.size < 11 {
    hash = hash_of("{number}", 0)
    if shard_of(hash) == 5 and home_of(hash, 2) == 1 { listed.push("{number}") }
    number += 1
  }

  expect look_up(listed[..10], 20, listed[..10], 0) == List.filled_by(10, position => u32(position))
  expect look_up(listed[..10], 20, listed[10..], 0) is none
}

test "a name may be larger than a page, or end just at a page's end" {
  listed: List<Text> = ["a", "b".repeat(max_page_size + each(-5..=1)), "c", "d"]
  expect look_up(listed, max_page_size, listed, 0) == [0, 1, 2, 3]
  expect_distinct([listed[0]] + listed + listed, max_page_size, 0)
}
