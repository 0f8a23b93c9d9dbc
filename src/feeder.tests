// Helps tests to feed either kind of input to the program's streams, as main does.

import ./savings { Savings }
import ./stream { Stream }

pub table Mode | is_svg: Bool | space_flags: Bool {
  paths        | false        | false
  spaced_paths | false        | true
  document     | true         | false
}

// `output` is all that the stream has passed on.
pub data Feeder { stream: Stream, output: List<u8> = [] }

pub fn Feeder.new(mode: Mode) -> Feeder {
  Feeder { stream: Stream.new(mode.is_svg, mode.space_flags) }
}

// Collects the output that's ready, even if the chunk is refused.
pub fn Feeder.feed(edit self, chunk: [u8]) {
  @stream.feed(chunk) catch refusal {
    @drain()
    fail refusal
  }

  @drain()
}

pub fn Feeder.feed_in_chunks(edit self, input: [u8], chunk_size: Int) {
  for chunk in input.chunks(chunk_size) { @feed(chunk) }
}

pub fn Feeder.finish(edit self) {
  @stream.finish()
  @drain()
}

fn Feeder.drain(edit self) { @stream.drain(bytes => @output.extend(bytes)) }

// Returns the whole output, and checks the savings against it.
pub fn shorten_in_chunks(mode: Mode, input: [u8], chunk_size: Int) -> List<u8> {
  var feeder = Feeder.new(mode)
  feeder.feed_in_chunks(input, chunk_size)
  feeder.finish()

  savings = feeder.stream.savings()
  arcs = if mode.space_flags { savings } else { Savings {} }
  expect savings == Savings { ..arcs, bytes_in: input.size, bytes_out: feeder.output.size }
  feeder.output
}

// The same for bare paths, whose output is always text.
pub fn shorten_paths(input: [u8], chunk_size: Int, mode: Mode = :paths) -> Text {
  shorten_in_chunks(mode, input, chunk_size).utf8_lossy()
}
