import random
import ./packer { are_words }
import ./table { register_of, similar_name }

// The table has to have the names that a Set would, in its order.
pub fn expect_distinct(listed: [Text], page_size: Int, seed: u64) {
  require are_words(listed)

  distinct = Set.of(listed)
  expected = listed.filter_map(name => distinct.position(name))
  (table, positions) = distinct_table(register_of(listed, page_size, seed), seed)
  expect positions == if distinct.size < listed.size { expected } else { none }
  expect table.pages.sum(page => page.count()) == distinct.size
  var found = List<u32>()
  expect table.find_all(listed.map(name => name.bytes), edit found)
  expect found.map(position => Int(position)) == expected
}

test "a repeated name takes the position of its first appearance" (seed: u64) {
  var rng = random.new(seed)
  choices = List.filled_by(rng.between(1, 60), _ => similar_name(edit rng))
  drawn = List.filled_by(rng.below(100), _ => copy choices[rng.below(choices.size)])
  expect_distinct(drawn, rng.between(1, 1000), seed)
}
