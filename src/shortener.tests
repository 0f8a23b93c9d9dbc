fn shorten_in_chunks(input: [u8], chunk_size: Int) -> Text {
  var stream = Shortener.new(), output = List<u8>()
  for chunk in input.chunks(chunk_size) {
    stream.feed(chunk)
    stream.drain(bytes => output.extend(bytes))
  }

  stream.finish()
  stream.drain(bytes => output.extend(bytes))
  expect stream.savings == Savings { bytes_in: input.size, bytes_out: output.size }
  output.utf8_lossy()
}

fn shorten(input: Str) -> Text { shorten_in_chunks(input, each(1, 5, 1000)) }

test "each line is a path of its own" {
  expect shorten("M 50 50 L 51 51\nm 1 1 l 1 1\n") == "m50 50 1 1\nm1 1 1 1\n"
}

test "blank lines stay, and no newline is added" {
  (input, output) = each(("", ""), (" ", ""), ("\n \r\nM 1 1\r\nM 2 2", "\n\nM1 1\nM2 2"))
  expect shorten(input) == output
}

test "a refusal has its line and column" {
  expect shorten("M0 0\n\nM1 1 L2 x\n") fails Refusal { line: 3, column: 9, .. }
}

test "input that stops in the middle of a command is refused" {
  expect shorten("M0 0L1") fails Refusal { line: 1, column: 7, reason: "expected a number" }
}

test "a long path is passed on before it ends" {
  var stream = Shortener.new(), passed_on = 0
  chunk = "h1.2345678v1.2345678".repeat(500)
  stream.feed("M100 100")
  for _ in 0..20 {
    stream.feed(chunk)
    stream.drain(bytes => passed_on += bytes.size)
    expect stream.writer.bytes().size <= max_held_bytes
  }

  expect passed_on > 100_000
}
