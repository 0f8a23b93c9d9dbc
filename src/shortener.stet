// Shortens a stream of paths, one on each line, in constant memory.

part proofs/shortener

import ./draft { Draft, max_held_bytes }
import ./drawing { Drawing }
import ./notation { Item, Reader }
import ./number
import ./pen { Pen }
import ./savings { Savings }
import ./scanner { Scanner }
import ./spacer { Spacer }

// The column counts bytes from 1, and is where the problem showed, which may be just after it.
pub data Refusal { line: Int, column: Int, reason: Text }

pub type Shortener {
  scanner: Scanner = Scanner.new(),
  pen: Pen = Pen.new(),
  draft: Draft = Draft {},
  spacer: Spacer,
  line: Int = 1,
  line_start: Size = 0,  // this and the next are offsets in the input
  chunk_start: Size = 0,
  ready_end: Size = 0,  // the offset in the output up to which it can be passed on
  pub readonly input: ProofOnly<List<u8>> = proof_only([]),
}

// All the output that's ready, including what has been passed on.
pub spec fn Shortener.output(self) -> [u8] { @draft.writer.text().first_items(@ready_end) }

pub spec fn Shortener.passed_on(self) -> [u8] { @draft.writer.discarded }

pub spec fn Shortener.has_real_savings(self) -> Bool {
  @savings().bytes_in == @input.size and @savings().bytes_out == @passed_on().size
}

// This holds until a refusal, or the end of the input.
pub spec fn Shortener.is_in_step(self) -> Bool {
  @has_kept_all()
    and Reader {}.read(@input) == @scanner.reader
    and @has_real_savings()
    and 0 <= @line_start <= @input.size
    and ends_a_line(@input[..@line_start])
}

pub fn Shortener.new(space_flags: Bool = false) -> Shortener {
  claim result.is_in_step(), result.input == [], result.output() == []

  Shortener { spacer: Spacer.new(space_flags) }
}

pub fn Shortener.spaces_flags(self) -> Bool { @spacer.space_flags }

pub fn Shortener.savings(self) -> Savings {
  Savings {
    bytes_in: @chunk_start,
    bytes_out: @draft.writer.discarded_size,
    joined_arcs_in: @spacer.joined_arcs_in,
    joined_arcs_out: @spacer.joined_arcs_out,
  }
}

// Takes the next chunk of input. After a refusal, only `drain` may be called.
pub fn Shortener.feed(edit self, chunk: [u8]) fails Refusal {
  proved require @is_in_step()
  claim if succeeds { @is_in_step() and @input == old @input + chunk }
  claim @passed_on() == (old self).passed_on()

  // It refuses the input as soon as it's malformed or past a limit, and never otherwise.
  claim fails == (drawing.so_far(old @input + chunk) is none)

  // No input makes it loop forever, or hold back more and more.
  claim terminates
  claim if succeeds {
    @draft.chooser.waiting().size < 16 and @draft.writer.text().size - @output().size <= 65_536
  }

  proof notation.read_join(Reader {}, @input, chunk)
  var at: Size = 0
  @shorten(chunk, edit at) catch problem {
    reason = match problem {
      scanner.Mistake(mistake) => mistake.message
      number.Unrepresentable(:too_large) => "the number is too large"
      number.Unrepresentable(:too_precise) => "the number has more than 40 decimal places"
      pen.OutOfRange(_) => "a point is 10 billion or more from the origin"
    }

    fail Refusal { line: @line, column: @chunk_start + at - @line_start + 1, reason }
  }

  @chunk_start += chunk.size
  @input = proof_only(@input + chunk)
  if @draft.writer.text_size() - @ready_end > max_held_bytes {
    @ready_end = @spacer.final_size(@draft)
  }
}

fn Shortener.shorten(edit self, chunk: [u8], edit at: Size) {
  proved require @is_in_step(), at == 0

  spec at_the_end = (old self).scanner.reader.read(chunk)
  claim if fails {
    at_the_end is none or (at_the_end is some(end) and drawing.draw(end.items) is none)
  }

  claim if succeeds { @has_kept_all() and @scanner.reader == at_the_end }
  claim @passed_on() == (old self).passed_on()
  claim 0 <= @line_start <= @input.size + chunk.size, ends_a_line((@input + chunk)[..@line_start])

  spec var before = @scanner.reader.items
  while @scanner.next(chunk, edit at) is some(event) {
    decreases @scanner.work_left(chunk, at)
    invariant @has_kept_all(), before == @scanner.reader.items

    spec so_far = drawing.draw(before) else Drawing {}
    prove @scanner.reader.items[..before.size] == before
    line_size = @chunk_start + at - @line_start  // as far as it has been read
    match event {
      :command => {
        spec start = @pen
        proof pen.refuses_as_drawn(start, so_far, @scanner.letter, @scanner.operands)
        proof if drawing.draw(@scanner.reader.items) is none {
          drawing.stays_refused(@scanner.reader, chunk[at..])
        }

        move = @pen.trace(@scanner.letter, @scanner.operands)
        proof pen.moves_as_drawn(start, so_far, @scanner.letter, @scanner.operands, move, @pen)
        @spacer.add(
          move,
          @scanner.letter,
          @scanner.operands.has_joined_flags,
          line_size,
          edit @draft,
          proof_only(@scanner.reader.items),
        )
      }
      :end_of_path => {
        @spacer.end_path(line_size, edit @draft, proof_only(before))
        @pen = Pen.new()
        @line += 1
        @line_start = @chunk_start + at
        @ready_end = @draft.writer.text_size()
        prove @has_kept_all()
      }
    }

    spec before = @scanner.reader.items
  }
}

// Ends the input. If its last line has no newline, then nor does the output's.
pub fn Shortener.finish(edit self) fails Refusal {
  proved require @is_in_step()

  // The output draws exactly what the input does, and only a bad input is refused.
  claim fails == (drawing.of(old @input) is none)
  claim if succeeds { drawing.of(@output()) == drawing.of(old @input) }
  claim if succeeds { @input == old @input and @has_real_savings() }
  claim @passed_on() == (old self).passed_on()

  spec whole = @input
  if @line_start == @chunk_start {
    proof line_is_ended(whole, @scanner.reader)
    proof same_after_a_newline(
      whole,
      @draft.writer.text(),
      @scanner.reader.items,
      @draft.writer.items,
    )
    return
  }

  // The newline that ends the path is neither counted nor passed on.
  @feed("\n")
  proof line_is_ended(@input, @scanner.reader)
  @chunk_start -= 1
  @ready_end -= 1
  @input = proof_only(whole)
  prove @output() + ['\n'] == @draft.writer.text()
}

// Passes on the output that's ready.
pub fn Shortener.drain<E>(edit self, emit: fn([u8]) fails E) fails E {
  claim if succeeds { @passed_on() == (old self).output() and @input == old @input }
  claim if succeeds and (old self).has_real_savings() { @has_real_savings() }
  claim if succeeds and (old self).is_in_step() { @is_in_step() }

  size = @ready_end - @draft.writer.discarded_size
  emit(@draft.writer.bytes()[..size])
  @draft.writer.discard(size)
}
