pub data Savings { bytes_in: Int = 0, bytes_out: Int = 0 }

pub fn Savings.add(edit self, other: Savings) {
  @bytes_in += other.bytes_in
  @bytes_out += other.bytes_out
}

pub fn Savings.summary(self) -> Text {
  sizes = "{@bytes_in.with_commas()} -> {@bytes_out.with_commas()} bytes"
  saved = @bytes_in - @bytes_out
  if saved == 0 { return "{sizes}, saved nothing" }

  // The share is rounded down, so that it never overstates what was saved.
  tenths = Int(i128(saved.abs()) * 1000 / @bytes_in)
  change = if saved > 0 { "saved" } else { "grew by" }
  "{sizes}, {change} {saved.abs().with_commas()} ({tenths / 10}.{tenths % 10}%)"
}
