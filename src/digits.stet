// Reads and writes short numbers with no branches, as a word that has a digit in each byte.

part proofs/digits

// The value of these `size` bytes, if they're all digits.
pub inline fn read(text: [u8], start: Int, size: Int) -> Int? {
  require 0 <= start and start + 8 <= text.size and 1 <= size <= 8
  claim result == text[start..start + size].parse_digits(10)

  digits = digits_of(text.load_le64(start), size)
  proof reads_bytes(text, start)
  proof pads_with_zeros(text[start..start + size], digits)
  if are_digits(digits) { value_of(digits) } else { none }
}

// The first `size` bytes as digits' values, after enough zeros to make eight.
inline fn digits_of(word: u64, size: Int) -> u64 {
  require 1 <= size <= 8
  claim every at in 0..8 {
    byte_of(result, at) == if at < 8 - size { 0 } else { byte_of(word, at + size - 8) ^ '0' }
  }

  (word ^ 0x3030_3030_3030_3030) <<% (64 - 8 * size)
}

inline fn are_digits(digits: u64) -> Bool {
  claim result == every at in 0..8 { byte_of(digits, at) < 10 } by bits

  (digits | (digits +% 0x7676_7676_7676_7676)) & 0x8080_8080_8080_8080 == 0
}

inline fn value_of(digits: u64) -> Int {
  proved require every at in 0..8 { byte_of(digits, at) < 10 }
  claim result == 10_000 * four_digits(digits, 0) + four_digits(digits, 4)

  pairs = (digits *% 10 +% (digits >> 8)) & 0x00ff_00ff_00ff_00ff
  fours = (pairs *% 100 +% (pairs >> 16)) & 0x0000_ffff_0000_ffff
  Int(fours & 0xffff) * 10_000 + Int(fours >> 32)
}

// Adds a number of up to seven digits, and then the ending.
pub inline fn add(edit text: List<u8>, number: Int, ending: u8) {
  require 0 <= number < 10_000_000
  claim text == old text + signed_decimal(number) + [ending]

  // Ten times the number has a 0 where the ending goes.
  digits = split(u64(number) * 10)
  zeros = leading_zeros(digits)
  word = as_text(digits, zeros, ending)
  text.put_le64(word)
  text.truncate(text.size - zeros)
  proof spells(text[old text.size..text.size - 1], digits, number)
}

// Each step splits every group of digits in two.
inline fn split(number: u64) -> u64 {
  require number < 100_000_000
  claim every at in 0..8 { byte_of(result, at) < 10 }
  claim 10_000 * four_digits(result, 0) + four_digits(result, 4) == number

  split_pairs(split_fours(number / 10_000, number % 10_000))
}

inline fn split_fours(high: u64, low: u64) -> u64 {
  require high < 10_000 and low < 10_000
  claim every at in 0..4 { quarter_of(result, at) < 100 } by bits
  claim 100 * quarter_of(result, 0) + quarter_of(result, 1) == high by bits
  claim 100 * quarter_of(result, 2) + quarter_of(result, 3) == low by bits

  fours = high + (low << 32)
  high_pairs = ((fours * 10_486) >> 20) & 0x7f_0000_007f
  high_pairs + ((fours - 100 * high_pairs) << 16)
}

inline fn split_pairs(pairs: u64) -> u64 {
  proved require every at in 0..4 { quarter_of(pairs, at) < 100 }
  claim every at in 0..8 { byte_of(result, at) < 10 } by bits
  claim every at in 0..4 { two_digits(result, 2 * at) == quarter_of(pairs, at) } by bits

  high_digits = ((pairs * 103) >> 10) & 0x000f_000f_000f_000f
  high_digits + ((pairs - 10 * high_digits) << 8)
}

// Among the first seven digits, but leaving one.
inline fn leading_zeros(digits: u64) -> Int {
  claim 0 <= result <= 6 and (result == 6 or byte_of(digits, result) != 0)
  claim every at in 0..6 { at >= result or byte_of(digits, at) == 0 }

  (digits | (1 << 48)).trailing_zeros() / 8
}

inline fn as_text(digits: u64, zeros: Int, ending: u8) -> u64 {
  require 0 <= zeros <= 6
  proved require byte_of(digits, 7) == 0 and every at in 0..8 { byte_of(digits, at) < 10 }
  claim every at in 0..7 {
    at + zeros >= 7 or byte_of(result, at) == '0' + byte_of(digits, at + zeros)
  }

  claim byte_of(result, 7 - zeros) == ending

  (digits | 0x30_3030_3030_3030 | (u64(ending) << 56)) >> (8 * zeros)
}
