// The two halves are worked on apart, so this tries every value that either can have.
test "every group of four digits is spread into its bytes" {
  for group in 0..10_000 {
    value = group * 10_000 + (9999 - group)
    expect (spread(value) | ascii_zeros).le_bytes()[..] == value.zero_pad(8).bytes
  }
}

test "zeros at the end aren't counted" (value: Value) {
  expect significant_count(spread(value)) == value.zero_pad(8).trim_end_chars("0").size
}
