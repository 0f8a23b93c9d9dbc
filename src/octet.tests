// The two halves are worked on apart, so this tries every value that either can have.
test "every group of four digits is spread into its bytes, and gathered again" {
  for group in 0..10_000 {
    value = group * 10_000 + (9999 - group)
    expect (spread(value) | ascii_zeros).le_bytes()[..] == value.zero_pad(8).bytes
    expect gather(spread(value)) == value
  }
}

test "zeros at the end aren't counted" (value: Value) {
  expect significant_count(value) == value.zero_pad(8).trim_end_chars("0").size
}

test "a run of digits ends at any other byte" {
  for at in 0..8 {
    for code in 0..256 {
      var text = copy "90817263".bytes
      text[at] = u8(code)
      count = if text[at].is_digit() { 8 } else { at }
      digits = text[..count].map(byte => byte - '0').load_le64_padded()
      expect leading_run(text.load_le64(0)) == Run { digits, count }
    }
  }
}
