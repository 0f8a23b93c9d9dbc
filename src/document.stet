// Shortens the paths in an SVG document and copies the rest, in constant memory.

part proofs/document

import ./draft
import ./drawing
import ./markup { Progress }
import ./picture { Reader }
import ./savings { Savings }
import ./shortener { Refusal, Shortener }

pub type Document {
  pub readonly savings: Savings = Savings {},
  progress: Progress = Progress.new(),
  path: Shortener,  // each path has a new one, as if it were alone on a line
  bytes: List<u8> = [],
  ready_size: Size = 0,  // how many of those bytes can be passed on
  line: Int = 1,
  line_start: Int = 0,  // this and the next two are offsets in the input
  path_start: Int = 0,
  reference_start: Int = 0,
  pub readonly input: ProofOnly<List<u8>> = proof_only([]),
  pub readonly passed_on: ProofOnly<List<u8>> = proof_only([]),
  // the output, up to the path that's being read
  before_path: ProofOnly<List<u8>> = proof_only([]),
}

// All the output that's ready, including what has been passed on.
pub spec fn Document.output(self) -> [u8] { @passed_on + @bytes.first_items(@ready_size) }

pub spec fn Document.has_real_savings(self) -> Bool {
  @savings.bytes_in == @input.size and @savings.bytes_out == @passed_on.size
}

// This holds until a refusal, or the end of the input.
pub spec fn Document.is_in_step(self) -> Bool {
  picture.so_far(@input) is some(reader)
    and @agrees_with(reader)
    and @has_real_savings()
    and @ready_size <= @bytes.size
}

pub fn Document.new(space_flags: Bool = false) -> Document {
  claim result.is_in_step(), result.input == []

  Document { path: Shortener.new(space_flags) }
}

// Takes the next chunk of input. After a refusal, only `drain` may be called.
pub fn Document.feed(edit self, chunk: [u8]) fails Refusal {
  proved require @is_in_step()
  claim if succeeds { @is_in_step() and @input == old @input + chunk }

  // It refuses the input as soon as it has bad markup or a bad path, and never otherwise.
  claim fails == (picture.so_far(old @input + chunk) is none)

  // No input makes it loop forever, or hold back more and more.
  claim terminates
  claim if succeeds { @bytes.size - @ready_size <= 65_536 }

  // Before the end, output is only made ready more than 64 KB at a time, and never by a refusal.
  claim @ready_size == old @ready_size or (succeeds and @ready_size > 65_536)

  var at: Size = 0
  while at < chunk.size {
    decreases chunk.size - at

    // The document has taken in just the start of the chunk, and is still in step.
    invariant at <= chunk.size, @is_in_step(), @input == old @input + chunk[..at]

    size = @progress.place.run_size(chunk[at..])
    spec end = at + max(size, 1)
    proof picture.read_join(Reader {}, @input + chunk[at..end], chunk[end..])
    if size == 0 { @take_byte(chunk[at]) } else { @take_run(chunk[at..at + size]) }
    at += max(size, 1)
  }

  @collect_path()

  // Output is held back up to this size, so that a short document is never partly written.
  if @bytes.size > draft.max_held_bytes { @ready_size = @bytes.size }
}

fn Document.take_run(edit self, run: [u8]) {
  proved require @is_in_step(),
    @progress.place.is_kept_by(run),
    @progress.place is not :reference(_, _)
  claim if succeeds { @is_in_step() and @input == old @input + run }
  claim fails == (picture.so_far(old @input + run) is none)

  spec reader = picture.so_far(@input) else Reader {}
  if @progress.place.is_in_path() {
    proof picture.read_inside_path(reader, run)
    @feed_path(run)
  } else {
    proof picture.read_outside_path(reader, run)
    proof picture.read_join(Reader {}, @before_path, run)
    @bytes.extend(run)
    @before_path = proof_only(@before_path + run)
  }

  @savings.bytes_in += run.size
  @input = proof_only(@input + run)
}

fn Document.take_byte(edit self, byte: u8) {
  proved require @is_in_step()
  claim if succeeds { @is_in_step() and @input == old @input + [byte] }
  claim fails == (picture.so_far(old @input + [byte]) is none)

  spec reader = picture.so_far(@input) else Reader {}
  prove picture.so_far(@input + [byte]) == reader.then(byte)
  offset = @savings.bytes_in
  next = @progress.then(byte)
  if next.place is :refused(mistake) {
    fail @refusal(
      if mistake is :bad_reference { @reference_start } else { offset },
      mistake.message,
    )
  }

  if not @progress.place.is_in_path() {
    @bytes.push(byte)
    @path_start = offset + 1
    prove picture.so_far(@before_path + [byte]) == reader.then(byte)
    @before_path = proof_only(@before_path + [byte])
  } else if next.place.is_in_path() {
    // Every byte of a reference becomes a space, so that the path's columns match the input's.
    @feed_path([if @progress.place is :path(_) and byte is not '\n' | '&' { byte } else { ' ' }])
    if byte == '&' { @reference_start = offset }
  } else {
    @end_path()
    prove picture.so_far(@passed_on + @bytes + [byte]) == reader.then(byte)
    @bytes.push(byte)
    @before_path = proof_only(@passed_on + @bytes)
  }

  @progress = next
  @savings.bytes_in += 1
  @input = proof_only(@input + [byte])
  if byte == '\n' { (@line, @line_start) = (@line + 1, offset + 1) }
}

fn Document.feed_path(edit self, text: [u8]) {
  proved require @path.is_in_step()

  @path.feed(text) catch refusal { fail @refusal_of_path(refusal) }
}

fn Document.end_path(edit self) {
  proved require @is_in_step(), @progress.place is :path(_)

  spec reader = picture.so_far(old @input) else Reader {}
  claim fails == (drawing.of(reader.path) is none)
  claim if succeeds {
    picture.so_far(@passed_on + @bytes) is some(written)
      and written.place == reader.place
      and written.open_svgs == reader.open_svgs
      and written.parts == reader.parts
      and drawing.of(written.path) == drawing.of(reader.path)
      and @path.is_in_step()
      and @path.input == []
      and @path.output() == []
      and @bytes.size >= old @bytes.size
  }

  @path.finish() catch refusal { fail @refusal_of_path(refusal) }
  @collect_path()
  proof picture.read_join(Reader {}, @before_path, @path.passed_on())
  proof picture.read_in_its_place(Reader { ..reader, path: [] }, reader.path, @path.passed_on())
  @savings.add_arcs(@path.savings())
  @path = Shortener.new(@path.spaces_flags())
}

fn Document.collect_path(edit self) {
  claim @path.passed_on() == (old @path).output(), @path.output() == (old @path).output()
  claim @bytes == old @bytes + (old @path).output()[(old @path).passed_on().size..]
  claim @path.input == old @path.input, if (old @path).is_in_step() { @path.is_in_step() }

  @path.drain(ready => @bytes.extend(ready))
}

// A run never holds a line break, so the path was refused on the current line.
fn Document.refusal_of_path(self, refusal: Refusal) -> Refusal {
  @refusal(@path_start + refusal.column - 1, refusal.reason)
}

fn Document.refusal(self, offset: Int, reason: Str) -> Refusal {
  Refusal { line: @line, column: offset - @line_start + 1, reason }
}

// Ends the input.
pub fn Document.finish(edit self) fails Refusal {
  proved require @is_in_step()

  // The output has the input's bytes outside the paths, and each path draws exactly what it did.
  // Only a bad input is refused.
  claim fails == (picture.of(@input) is none)
  claim if succeeds { picture.of(@output()) == picture.of(@input) }
  claim @input == old @input, @has_real_savings(), succeeds or @ready_size == old @ready_size

  if @progress.mistake_at_end() is some(mistake) {
    fail @refusal(@savings.bytes_in, mistake.message)
  }

  @ready_size = @bytes.size
}

// Passes on the output that's ready.
pub fn Document.drain<E>(edit self, emit: fn([u8]) fails E) fails E {
  claim if succeeds { @passed_on == (old self).output() and @input == old @input }
  claim if succeeds and (old self).has_real_savings() { @has_real_savings() }
  claim if succeeds and (old self).is_in_step() { @is_in_step() }

  emit(@bytes[..@ready_size])
  @passed_on = proof_only(@passed_on + @bytes[..@ready_size])
  @savings.bytes_out += @ready_size
  @bytes.remove_range(0, @ready_size)
  @ready_size = 0
}
