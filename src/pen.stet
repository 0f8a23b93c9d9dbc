// Follows the pen along a path, and works out the other ways to write each command.

import ./command { Letter, Operands, Verb, endpoint, first_control, last_control }
import ./number { Coordinate, Number }

pub type OutOfRange {}

// One command, ready to be written either way.
pub data Move {
  verb: Verb,      // the shortest verb that draws it
  is_still: Bool,  // a line of no length, which V draws as well as H
  absolute: Operands,
  relative: Operands,
}

pub fn Move.operands(self, letter: Letter) -> read Operands {
  if letter.is_relative { @relative } else { @absolute }
}

// An x and a y, so that a slot's axis is `slot % 2`.
type Point = [Coordinate; 2]

const origin: Point = [number.zero; 2]

pub type Pen {
  position: Point = origin,
  subpath_start: Point = origin,
  last_verb: Verb = :move,  // in its long form
  control: Point = origin,  // the last control point, if `last_verb` is a curve
}

pub fn Pen.new() -> Pen { Pen {} }

// Moves the pen by one command. It fails if any point, even an implied one, is out of range.
pub fn Pen.trace(edit self, letter: Letter, operands: Operands) -> Move fails OutOfRange {
  verb = command.long_form(letter.verb)
  var move = Move { verb, is_still: false, absolute: operands, relative: operands }
  var end = @subpath_start
  if verb is not :close { end = @trace_point(letter, endpoint, edit move) }

  match verb {
    :move => @subpath_start = end
    :line => {
      is_level = end[1] == @position[1]
      is_upright = end[0] == @position[0]
      move.verb = if is_level { :horizontal } else if is_upright { :vertical } else { :line }
      move.is_still = is_level and is_upright
    }
    :cubic => {
      _ = @trace_point(letter, first_control, edit move)
      if @is_implied(verb, first_control, move) { move.verb = :smooth_cubic }
      @control = @trace_point(letter, last_control, edit move)
    }
    :quadratic => {
      control = @trace_point(letter, last_control, edit move)
      if @is_implied(verb, last_control, move) { move.verb = :smooth_quadratic }
      @control = control
    }
    else => {}
  }

  @position = end
  @last_verb = verb
  move
}

inline fn Pen.trace_point(self, letter: Letter, x_slot: Int, edit move: Move) -> Point {
  [@trace_slot(letter, x_slot, edit move), @trace_slot(letter, x_slot + 1, edit move)]
}

// Fills in both forms of one coordinate, whether the command gave it or left it out.
inline fn Pen.trace_slot(self, letter: Letter, slot: Int, edit move: Move) -> Coordinate {
  from = @position[slot % 2]
  if not (letter.verb.first_slot <= slot < letter.verb.end_slot) {
    move.relative.slots[slot] = @implied_offset(command.long_form(letter.verb), slot)
  } else if not letter.is_relative {
    given = Coordinate.of(move.absolute.slots[slot]) else fail OutOfRange {}
    move.relative.slots[slot] = number.offset_between(from, given)
    return given
  }

  to = number.offset_by(from, move.relative.slots[slot]) else fail OutOfRange {}
  move.absolute.slots[slot] = to
  to
}

// A shorthand curve mirrors the last control point of the curve before it, if that's of the same
// kind. Anything else that's left out stays where the pen is.
inline fn Pen.implied_offset(self, verb: Verb, slot: Int) -> Number {
  if verb is :line or verb != @last_verb { return number.zero }
  number.offset_between(@control[slot % 2], @position[slot % 2])
}

inline fn Pen.is_implied(self, verb: Verb, x_slot: Int, move: Move) -> Bool {
  move.relative.slots[x_slot] == @implied_offset(verb, x_slot)
    and move.relative.slots[x_slot + 1] == @implied_offset(verb, x_slot + 1)
}
