// Shortens the paths in an SVG document and copies the rest, in constant memory.

import ./markup { Place }
import ./savings { Savings }
import ./shortener { Refusal, Shortener }

pub type Document {
  pub readonly savings: Savings = Savings {},
  place: Place = markup.start,
  path: Shortener = Shortener.new(),  // each path has a new one, as if it were alone on a line
  bytes: List<u8> = [],
  ready_size: Size = 0,  // how many of those bytes can be passed on
  line: Int = 1,
  line_start: Int = 0,  // this and the next two are offsets in the input
  path_start: Int = 0,
  reference_start: Int = 0,
  pub readonly input: ProofOnly<List<u8>> = proof_only([]),
}

pub fn Document.new() -> Document { Document {} }

// Takes the next chunk of input. After a refusal, only `drain` may be called.
pub fn Document.feed(edit self, chunk: [u8]) fails Refusal {
  var at: Size = 0
  while at < chunk.size {
    size = @place.run_size(chunk[at..])
    if size == 0 { @take_byte(chunk[at]) } else { @take_run(chunk[at..at + size]) }
    at += max(size, 1)
  }

  @collect_path()

  // Output is held back up to this size, so that a short document is never partly written.
  if @bytes.size > shortener.max_held_bytes { @ready_size = @bytes.size }
}

fn Document.take_run(edit self, run: [u8]) {
  if @place.is_in_path() { @feed_path(run) } else { @bytes.extend(run) }
  @savings.bytes_in += run.size
  @input = proof_only(@input + run)
}

fn Document.take_byte(edit self, byte: u8) {
  offset = @savings.bytes_in
  next = @place.then(byte)
  if next is :refused(mistake) {
    fail @refusal(
      if mistake is :bad_reference { @reference_start } else { offset },
      mistake.message,
    )
  }

  if not @place.is_in_path() {
    @bytes.push(byte)
    @path_start = offset + 1
  } else if next.is_in_path() {
    // Every byte of a reference becomes a space, so that the path's columns match the input's.
    @feed_path([if @place is :path(_) and byte is not '\n' | '&' { byte } else { ' ' }])
    if byte == '&' { @reference_start = offset }
  } else {
    @end_path()
    @bytes.push(byte)
  }

  @place = next
  @savings.bytes_in += 1
  @input = proof_only(@input + [byte])
  if byte == '\n' { (@line, @line_start) = (@line + 1, offset + 1) }
}

fn Document.feed_path(edit self, text: [u8]) {
  @path.feed(text) catch refusal { fail @refusal_of_path(refusal) }
}

fn Document.end_path(edit self) {
  @path.finish() catch refusal { fail @refusal_of_path(refusal) }
  @collect_path()
  @path = Shortener.new()
}

fn Document.collect_path(edit self) { @path.drain(ready => @bytes.extend(ready)) }

// A run never holds a line break, so the path was refused on the current line.
fn Document.refusal_of_path(self, refusal: Refusal) -> Refusal {
  @refusal(@path_start + refusal.column - 1, refusal.reason)
}

fn Document.refusal(self, offset: Int, reason: Str) -> Refusal {
  Refusal { line: @line, column: offset - @line_start + 1, reason }
}

// Ends the input.
pub fn Document.finish(edit self) fails Refusal {
  if @place.mistake_at_end() is some(mistake) { fail @refusal(@savings.bytes_in, mistake.message) }
  @ready_size = @bytes.size
}

// Passes on the output that's ready.
pub fn Document.drain<E>(edit self, emit: fn([u8]) fails E) fails E {
  emit(@bytes[..@ready_size])
  @savings.bytes_out += @ready_size
  @bytes.remove_range(0, @ready_size)
  @ready_size = 0
}
