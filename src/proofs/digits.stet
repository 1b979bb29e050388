// Why eight digits can be read or written at once.
part of digits

spec fn byte_of(word: u64, at: Int) -> u8 {
  require 0 <= at < 8

  u8.wrap(word >> (8 * at))
}

spec fn two_digits(digits: u64, at: Int) -> Int {
  require 0 <= at < 7

  10 * Int(byte_of(digits, at)) + byte_of(digits, at + 1)
}

spec fn four_digits(digits: u64, at: Int) -> Int {
  require 0 <= at < 5

  100 * two_digits(digits, at) + two_digits(digits, at + 2)
}

proof fn reads_bytes(text: [u8], start: Int) {
  require 0 <= start, start + 8 <= text.size
  claim every at in 0..8 { byte_of(text.load_le64(start), at) == text[start + at] }
}

proof fn pads_with_zeros(word: [u8], digits: u64) {
  require 1 <= word.size <= 8
  require every at in 0..8 {
    byte_of(digits, at) == if at < 8 - word.size { 0 } else { word[at + word.size - 8] ^ '0' }
  }

  claim word.parse_digits(10)
    == if every at in 0..8 { byte_of(digits, at) < 10 } {
      some(10_000 * four_digits(digits, 0) + four_digits(digits, 4))
    } else {
      none
    }

  prove every byte: u8 {
    (byte ^ '0' < 10) == (digit_of(byte) < 10)
      and (digit_of(byte) >= 10 or byte ^ '0' == digit_of(byte))
  }

  prove every at, byte in word { byte_of(digits, at + 8 - word.size) == byte ^ '0' }
  prove if every at in 0..8 { byte_of(digits, at) < 10 } {
    value_of_digits(word, 10) == 10_000 * four_digits(digits, 0) + four_digits(digits, 4)
  } by {
    unfold value_of_digits(word, 10) 9
  }
}

spec fn quarter_of(word: u64, at: Int) -> Int {
  require 0 <= at < 4

  (word >> (16 * at)) & 0xffff
}

proof fn spells(word: [u8], digits: u64, number: Int) {
  spec zeros = 7 - word.size

  require 0 <= zeros <= 6, zeros == 6 or byte_of(digits, zeros) != 0
  require every at in 0..8 {
    byte_of(digits, at) < 10 and (at >= zeros or byte_of(digits, at) == 0)
  }

  require every at, byte in word { byte == '0' + byte_of(digits, at + zeros) }
  require 10_000 * four_digits(digits, 0) + four_digits(digits, 4) == 10 * number

  claim word == signed_decimal(number)

  prove value_of_digits(word, 10) == number

  one_decimal(word)
}
