test "a number of any length is written as the library writes it" {
  number = each(1, 5, 9) * 10.pow(each(0..=18)) - each(0, 1)
  var rows: List<u8> = ['x']
  add_number(edit rows, number, '\t')
  expect rows == "x{number}\t".bytes
}

test "every group of four digits is split correctly" {
  var rows = List<u8>(), expected = ""
  for group in 0..10_000 {
    add_number(edit rows, 1000 * group + group % 1000, '\n')
    expected.add("{1000 * group + group % 1000}\n")
  }

  expect rows == expected.bytes
}
