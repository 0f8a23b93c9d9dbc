// Shortens a stream of paths, one on each line, in constant memory.

import ./chooser { Chooser }
import ./notation
import ./number
import ./pen { Pen }
import ./savings { Savings }
import ./scanner { Scanner }
import ./writer { Writer }

// The column counts bytes from 1, and is where the problem showed, which may be just after it.
pub data Refusal { line: Int, column: Int, reason: Text }

// An unfinished path is held back up to this size, so that a short one is never partly written.
const max_held_bytes = 1 << 16

pub type Shortener {
  pub readonly savings: Savings = Savings {},
  scanner: Scanner = Scanner.new(),
  pen: Pen = Pen.new(),
  chooser: Chooser = Chooser.new(),
  writer: Writer = Writer.new(),
  line: Int = 1,
  line_start: Int = 0,
  ready_size: Size = 0,  // how many of the writer's bytes can be passed on
}

// This holds until a refusal.
pub spec fn Shortener.is_in_step(self) -> Bool {
  @scanner.is_in_step()
    and @chooser.can_write_to(@writer)
    and (notation.is_path_start(@scanner.reader.items)
      or @chooser.waiting().size > 0
      or not notation.is_path_start(@writer.items))
}

pub fn Shortener.new() -> Shortener {
  claim result.is_in_step()

  Shortener {}
}

// Takes the next chunk of input. After a refusal, only `drain` may be called.
pub fn Shortener.feed(edit self, chunk: [u8]) fails Refusal {
  proved require @is_in_step()
  claim if succeeds { @is_in_step() }

  var at: Size = 0
  @shorten(chunk, edit at) catch problem {
    reason = match problem {
      scanner.Mistake(mistake) => mistake.message
      number.Unrepresentable(:too_large) => "the number is too large"
      number.Unrepresentable(:too_precise) => "the number has more than 24 decimal places"
      pen.OutOfRange(_) => "a point is 10 billion or more from the origin"
    }

    fail Refusal { line: @line, column: @savings.bytes_in + at - @line_start + 1, reason }
  }

  @savings.bytes_in += chunk.size
  if @writer.bytes().size - @ready_size > max_held_bytes { @ready_size = @writer.bytes().size }
}

fn Shortener.shorten(edit self, chunk: [u8], edit at: Size) {
  proved require @is_in_step(), at <= chunk.size
  claim if succeeds { @is_in_step() }

  while @scanner.next(chunk, edit at) is some(event) {
    invariant @is_in_step(), at <= chunk.size

    match event {
      :command => {
        move = @pen.trace(@scanner.letter, @scanner.operands)
        @chooser.add(move, @scanner.letter, edit @writer)
      }
      :end_of_path => {
        @chooser.end_path(edit @writer)
        @pen = Pen.new()
        @line += 1
        @line_start = @savings.bytes_in + at
        @ready_size = @writer.bytes().size
      }
    }
  }
}

// Ends the input. If its last line has no newline, then nor does the output's.
pub fn Shortener.finish(edit self) fails Refusal {
  proved require @is_in_step()

  if @line_start == @savings.bytes_in { return }

  // The newline that ends the path is neither counted nor passed on.
  @feed("\n")
  @savings.bytes_in -= 1
  @ready_size -= 1
}

// Passes on the output that's ready.
pub fn Shortener.drain<E>(edit self, emit: fn([u8]) fails E) fails E {
  emit(@writer.bytes()[..@ready_size])
  @savings.bytes_out += @ready_size
  @writer.discard(@ready_size)
  @ready_size = 0
}
