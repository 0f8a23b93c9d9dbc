// Either kind of input, so that one loop can read both.

import ./document { Document }
import ./drawing
import ./savings { Savings }
import ./shortener { Refusal, Shortener }

pub type Stream = lines(Shortener) | document(Document)

pub spec fn Stream.input(self) -> [u8] {
  match self {
    :lines(lines) => lines.input
    :document(svg) => svg.input
  }
}

pub spec fn Stream.is_in_step(self) -> Bool {
  if self is :lines(lines) { lines.is_in_step() } else { true }
}

// What's passed on draws exactly what was fed in, and the savings count those bytes.
pub spec fn Stream.has_passed_on_all(self) -> Bool {
  :lines(lines) = self else return true
  drawing.of(lines.input) is not none
    and drawing.of(lines.passed_on()) == drawing.of(lines.input)
    and lines.has_real_savings()
}

pub fn Stream.new(is_svg: Bool) -> Stream {
  if is_svg { :document(Document.new()) } else { :lines(Shortener.new()) }
}

pub fn Stream.savings(self) -> Savings {
  match self {
    :lines(lines) => lines.savings
    :document(svg) => svg.savings
  }
}

pub fn Stream.feed(edit self, chunk: [u8]) fails Refusal {
  proved require @is_in_step()

  match edit self {
    :lines(lines) => lines.feed(chunk)
    :document(svg) => svg.feed(chunk)
  }
}

pub fn Stream.finish(edit self) fails Refusal {
  proved require @is_in_step()

  match edit self {
    :lines(lines) => lines.finish()
    :document(svg) => svg.finish()
  }
}

pub fn Stream.drain<E>(edit self, emit: fn([u8]) fails E) fails E {
  match edit self {
    :lines(lines) => lines.drain(emit)
    :document(svg) => svg.drain(emit)
  }
}
