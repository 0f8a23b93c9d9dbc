pub data Savings {
  bytes_in: Int = 0,
  bytes_out: Int = 0,
  joined_arcs_in: Int = 0,  // arcs whose flags run together, which only --space-flags counts
  joined_arcs_out: Int = 0,
}

pub fn Savings.add(edit self, other: Savings) {
  @bytes_in += other.bytes_in
  @bytes_out += other.bytes_out
  @add_arcs(other)
}

pub fn Savings.add_arcs(edit self, other: Savings) {
  @joined_arcs_in += other.joined_arcs_in
  @joined_arcs_out += other.joined_arcs_out
}

pub fn Savings.is_worth_saving(self) -> Bool {
  @bytes_out < @bytes_in or (@bytes_out == @bytes_in and @joined_arcs_out < @joined_arcs_in)
}

// What to report if the input is left as it was.
pub fn Savings.forgone(self) -> Savings {
  Savings { ..self, bytes_out: @bytes_in, joined_arcs_out: @joined_arcs_in }
}

pub fn Savings.summary(self) -> Text {
  if @joined_arcs_out == 0 { return @size_summary() }
  "{@size_summary()}; too little saved to space the flags of {@joined_arcs_out.with_noun("arc", "arcs")}"
}

fn Savings.size_summary(self) -> Text {
  sizes = "{@bytes_in.with_commas()} -> {@bytes_out.with_commas()} bytes"
  saved = @bytes_in - @bytes_out
  if saved == 0 { return "{sizes}, saved nothing" }

  // The share is rounded down, so that it never overstates what was saved.
  tenths = Int(i128(saved.abs()) * 1000 / @bytes_in)

  // No input is known to grow, but that's only tested. If a bug ever makes one, this has to say so,
  // and not call it a saving.
  change = if saved > 0 { "saved" } else { "grew by" }
  "{sizes}, {change} {saved.abs().with_commas()} ({tenths / 10}.{tenths % 10}%)"
}
