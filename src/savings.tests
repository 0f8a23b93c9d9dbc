fn summary(bytes_in: Int, bytes_out: Int) -> Text { Savings { bytes_in, bytes_out }.summary() }

test summary {
  3000, 1000 => "3,000 -> 1,000 bytes, saved 2,000 (66.6%)"
  0, 0       => "0 -> 0 bytes, saved nothing"
  1, 0       => "1 -> 0 bytes, saved 1 (100.0%)"
  8, 10      => "8 -> 10 bytes, grew by 2 (25.0%)"
}
