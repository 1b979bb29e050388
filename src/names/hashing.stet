// Hashes a name, and makes its *locator*, which has the hash and where the name is in its page. A
// hash only says where to look: every match is confirmed byte for byte.
import ./pages { start_of }

// A page's names all start in its first `max_page_size` bytes, and each takes at least two.
const offset_bits = 18
const index_bits = offset_bits - 1
internal const place_bits = offset_bits + index_bits
pub const max_page_size = 1 << offset_bits

// The table is built in shards, each of which should fit in one core's cache.
const shard_bits = 7
internal const shard_count = 1 << shard_bits

// From the top, a locator has part of a name's hash, and then its index and offset in its page.
internal type Locator = u64

// Whether the locator or slot has the index and the offset of one of these names.
internal spec fn points_into(names: [List<u8>], locator: u64) -> Bool {
  opaque
  index_of(locator) < names.size and offset_of(locator) == start_of(index_of(locator), names)
}

inline fn mix(first: u64, second: u64) -> u64 { (first *% second) ^ first.mul_high(second) }

// Names come from the web, so the seed should be random, or a site could make its URLs collide.
internal inline fn hash_of(name: [u8], seed: u64) -> u64 {
  key = seed ^ 0x9e37_79b9_7f4a_7c15
  var hash = mix(key, 0xd6e8_feb8_6659_fd93)
  if name.size < 16 {
    hash = mix(name.load_le64_padded() ^ key, name.last_items(8).load_le64_padded() ^ hash)
  } else {
    last = name.size - 16
    for at in 0..last by 16 {
      hash = mix(name.load_le64(at) ^ key, name.load_le64(at + 8) ^ hash)
    }

    hash = mix(name.load_le64(last) ^ key, name.load_le64(last + 8) ^ hash)
  }

  mix(hash, 0xa076_1d64_78bd_642f ^ u64(name.size))
}

internal inline fn shard_of(hash: u64) -> Int { Int(hash % shard_count) }
internal inline fn hash_part(locator: Locator) -> u64 { locator & ~u64((1 << place_bits) - 1) }
internal inline fn offset_of(word: u64) -> Int { Int(word % (1 << offset_bits)) }
internal inline fn index_of(word: u64) -> Int { Int((word >> offset_bits) % (1 << index_bits)) }

internal inline fn locator_for(hash: u64, index: Int, offset: Int) -> Locator {
  proved require 0 <= index < 1 << index_bits and 0 <= offset < max_page_size
  claim index_of(result) == index and offset_of(result) == offset

  hash_part(hash) | (u64(index) << offset_bits) | u64(offset)
}
