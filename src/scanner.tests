test "a number of any length is read as the library reads it, with any byte in any place" {
  for size in 1..=10 {
    for place in 0..size {
      for byte in 0..256 {
        var text = copy "x 9081726354 tail".bytes
        text[2 + place] = u8(byte)
        expect number_at(text, 2, 2 + size) == text[2..2 + size].parse_digits(10)
      }
    }
  }
}
