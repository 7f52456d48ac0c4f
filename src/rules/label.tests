test "a label has no space at its ends, and no control character" {
  expect is_label(each("A", "Tank 4, north", "Süd-1"))
  expect not is_label(each("", " A", "A ", "A\u{a0}", "A\nB", "A\u{1b}"))
}
