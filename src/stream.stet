// Either kind of input, so that one loop can read both.

import ./document { Document }
import ./drawing
import ./picture
import ./savings { Savings }
import ./shortener { Refusal, Shortener }

pub type Stream = lines(Shortener) | document(Document)

pub spec fn Stream.is_svg(self) -> Bool { self is :document(_) }

pub spec fn Stream.input(self) -> [u8] {
  match self {
    :lines(lines) => lines.input
    :document(svg) => svg.input
  }
}

pub spec fn Stream.is_in_step(self) -> Bool {
  opaque

  match self {
    :lines(lines) => lines.is_in_step()
    :document(svg) => svg.is_in_step()
  }
}

pub spec fn Stream.is_finished(self) -> Bool {
  match self {
    :lines(lines) => drawing.of(lines.input) is not none
      and drawing.of(lines.output()) == drawing.of(lines.input)
      and lines.has_real_savings()
    :document(svg) => picture.of(svg.input) is not none
      and picture.of(svg.output()) == picture.of(svg.input)
      and svg.has_real_savings()
  }
}

// What's passed on draws exactly what was fed in, and the savings count those bytes. A document
// also has the same bytes around its paths.
pub spec fn Stream.has_passed_on_all(self) -> Bool {
  match self {
    :lines(lines) => drawing.of(lines.input) is not none
      and drawing.of(lines.passed_on()) == drawing.of(lines.input)
      and lines.has_real_savings()
    :document(svg) => picture.of(svg.input) is not none
      and picture.of(svg.passed_on) == picture.of(svg.input)
      and svg.has_real_savings()
  }
}

pub fn Stream.new(is_svg: Bool, space_flags: Bool) -> Stream {
  claim result.is_in_step(), result.input() == [], result.is_svg() == is_svg

  if is_svg { :document(Document.new(space_flags)) } else { :lines(Shortener.new(space_flags)) }
}

pub fn Stream.savings(self) -> Savings {
  match self {
    :lines(lines) => lines.savings()
    :document(svg) => svg.savings
  }
}

pub fn Stream.feed(edit self, chunk: [u8]) fails Refusal {
  proved require @is_in_step()
  claim if succeeds { @is_in_step() and @input() == (old self).input() + chunk }
  claim @is_svg() == (old self).is_svg()

  match edit self {
    :lines(lines) => lines.feed(chunk)
    :document(svg) => svg.feed(chunk)
  }
}

pub fn Stream.finish(edit self) fails Refusal {
  proved require @is_in_step()
  claim if succeeds { @is_finished() and @input() == (old self).input() }
  claim @is_svg() == (old self).is_svg()

  match edit self {
    :lines(lines) => lines.finish()
    :document(svg) => svg.finish()
  }
}

pub fn Stream.drain<E>(edit self, emit: fn([u8]) fails E) fails E {
  claim if succeeds { @input() == (old self).input() }
  claim if succeeds and (old self).is_in_step() { @is_in_step() }
  claim if succeeds and (old self).is_finished() { @has_passed_on_all() }
  claim @is_svg() == (old self).is_svg()

  match edit self {
    :lines(lines) => lines.drain(emit)
    :document(svg) => svg.drain(emit)
  }
}
