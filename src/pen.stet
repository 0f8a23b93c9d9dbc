// Follows the pen along a path, and works out the other ways to write each command.

part proofs/pen

import ./command { Letter, Operands, Verb, endpoint, first_control, last_control }
import ./drawing { Drawing }
import ./notation { Item }
import ./number { Coordinate, Number }

pub type OutOfRange {}

// One command, ready to be written either way.
pub data Move {
  verb: Verb,      // the shortest verb that draws it
  is_still: Bool,  // a line of no length, which V draws as well as H
  absolute: Operands,
  relative: Operands,
}

pub fn Move.operands(self, letter: Letter) -> read Operands {
  if letter.is_relative { @relative } else { @absolute }
}

pub spec fn Move.offers(self, letter: Letter) -> Bool {
  letter.verb == @verb or (@is_still and letter.verb is :vertical)
}

// A path starts with M or m.
pub spec fn Move.can_follow(self, items: [Item]) -> Bool {
  (@verb is :move and not @is_still) or not notation.is_path_start(items)
}

// Whether the item is one of the forms that this move offers.
pub spec fn Move.has_form(self, item: Item) -> Bool {
  item is :command(form)
    and @offers(form.letter)
    and form == form.letter.with_operands(@operands(form.letter))
}

// Whether every form that it offers takes the drawing from `before` to `after`.
pub spec fn Move.draws(self, before: Drawing, after: Drawing) -> Bool {
  every form: Letter {
    if @offers(form) {
      before.then(:command(form.with_operands(@operands(form)))) == after
    }
  }
}

// An x and a y, so that a slot's axis is `slot % 2`.
type Point = [Coordinate; 2]

const origin: Point = [number.zero; 2]

pub type Pen {
  position: Point = origin,
  subpath_start: Point = origin,
  last_verb: Verb = :move,  // in its long form
  control: Point = origin,  // the last control point, if `last_verb` is a curve
}

pub fn Pen.new() -> Pen { Pen {} }

// Whether it's where this drawing has left it.
pub spec fn Pen.is_at(self, so_far: Drawing) -> Bool {
  exact(@position) == so_far.pen
    and exact(@subpath_start) == so_far.start
    and match so_far.strokes.last() {
      some(:cubic(_, control, _)) => @last_verb is :cubic and exact(@control) == control
      some(:quadratic(control, _)) => @last_verb is :quadratic and exact(@control) == control
      else => @last_verb is not :cubic | :quadratic
    }
}

// What a command means: the exact, absolute value of one slot of its long form.
spec fn Pen.meaning(self, letter: Letter, operands: Operands, slot: Int) -> Int {
  require 0 <= slot < command.slot_count

  verb = letter.verb
  here = @position[slot % 2].units()
  if verb.first_slot <= slot < verb.end_slot {
    is_offset = letter.is_relative and (verb is not :arc or slot >= endpoint)
    return operands.slots[slot].units() + if is_offset { here } else { 0 }
  }

  match (verb, @last_verb) {
    (:close, _) => @subpath_start[slot % 2].units()
    (:smooth_cubic, :cubic) | (:smooth_quadratic, :quadratic) =>
      2 * here - @control[slot % 2].units()
    else => here
  }
}

spec fn Pen.draws_same(self, a: Letter, of_a: Operands, b: Letter, of_b: Operands) -> Bool {
  verb = command.long_form(a.verb)
  command.long_form(b.verb) == verb
    and of_a.is_large_arc == of_b.is_large_arc
    and of_a.is_clockwise == of_b.is_clockwise
    and every slot in verb.first_slot..verb.end_slot {
      @meaning(a, of_a, slot) == @meaning(b, of_b, slot)
    }
}

// Whether `after` is where the command leaves this pen.
spec fn Pen.leads_to(self, letter: Letter, operands: Operands, after: Pen) -> Bool {
  verb = command.long_form(letter.verb)
  after.last_verb == verb
    and after.subpath_start == (if verb is :move { after.position } else { @subpath_start })
    and every axis in 0..2 {
      after.position[axis].units() == @meaning(letter, operands, endpoint + axis)
        and (verb is not :cubic | :quadratic
          or after.control[axis].units() == @meaning(letter, operands, last_control + axis))
    }
}

spec fn Pen.stays_in_range(self, letter: Letter, operands: Operands) -> Bool {
  verb = command.long_form(letter.verb)
  (verb is :close or @has_point_in_range(letter, operands, endpoint))
    and (verb is not :cubic | :quadratic or @has_point_in_range(letter, operands, last_control))
    and (verb is not :cubic or @has_point_in_range(letter, operands, first_control))
}

spec fn Pen.has_point_in_range(self, letter: Letter, operands: Operands, x_slot: Int) -> Bool {
  require 0 <= x_slot <= endpoint

  number.is_in_range(@meaning(letter, operands, x_slot))
    and number.is_in_range(@meaning(letter, operands, x_slot + 1))
}

// Moves the pen by one command. It fails if any point, even an implied one, is out of range.
pub fn Pen.trace(edit self, letter: Letter, operands: Operands) -> Move fails OutOfRange {
  // Every form keeps each endpoint and control point exactly, including those that it only implies.
  claim if succeeds {
    every form: Letter {
      if result.offers(form) {
        (old self).draws_same(letter, operands, form, result.operands(form))
      }
    }
  }

  claim if succeeds and letter.verb is :move { result.can_follow([]) }

  // The next command starts from the right place, and only a point out of range is refused.
  claim if succeeds { (old self).leads_to(letter, operands, self) }
  claim succeeds == (old self).stays_in_range(letter, operands)

  verb = command.long_form(letter.verb)
  var move = Move { verb, is_still: false, absolute: operands, relative: operands }
  var end = @subpath_start
  if verb is not :close { end = @trace_point(letter, endpoint, edit move) }

  match verb {
    :move => @subpath_start = end
    :line => {
      is_level = end[1] == @position[1]
      is_upright = end[0] == @position[0]
      move.verb = if is_level { :horizontal } else if is_upright { :vertical } else { :line }
      move.is_still = is_level and is_upright
    }
    :cubic => {
      _ = @trace_point(letter, first_control, edit move)
      if @is_implied(verb, first_control, move) { move.verb = :smooth_cubic }
      @control = @trace_point(letter, last_control, edit move)
      prove exact(@control) == (old self).point_meant(letter, operands, last_control)
      proof cubic_forms_agree(old self, letter, operands, move)
    }
    :quadratic => {
      control = @trace_point(letter, last_control, edit move)
      if @is_implied(verb, last_control, move) { move.verb = :smooth_quadratic }
      @control = control
    }
    else => {}
  }

  @position = end
  @last_verb = verb
  move
}

inline fn Pen.trace_point(self, letter: Letter, x_slot: Int, edit move: Move) -> Point {
  proved require x_slot is 0 | 2 | 4, command.long_form(letter.verb).first_slot <= x_slot
  proved require letter.verb is not :arc or x_slot == endpoint

  spec given = (old move).operands(letter)
  claim succeeds == @has_point_in_range(letter, given, x_slot)
  claim if succeeds {
    exact(result) == @point_meant(letter, given, x_slot)
      and @has_traced(move, x_slot, exact(result))
  }

  [@trace_slot(letter, x_slot, edit move), @trace_slot(letter, x_slot + 1, edit move)]
}

// Fills in both forms of one coordinate, whether the command gave it or left it out.
inline fn Pen.trace_slot(self, letter: Letter, slot: Int, edit move: Move) -> Coordinate {
  proved require letter.verb is not :close,
    command.long_form(letter.verb).first_slot <= slot < command.slot_count
  proved require letter.verb is not :arc or slot >= endpoint

  spec meant = @meaning(letter, (old move).operands(letter), slot)
  claim succeeds == number.is_in_range(meant)
  claim if succeeds {
    result.units() == meant
      and move.absolute.slots[slot].units() == meant
      and move.relative.slots[slot].units() == meant - @position[slot % 2].units()
  }

  from = @position[slot % 2]
  if not (letter.verb.first_slot <= slot < letter.verb.end_slot) {
    move.relative.slots[slot] = @implied_offset(command.long_form(letter.verb), slot)
  } else if not letter.is_relative {
    given = Coordinate.of(move.absolute.slots[slot]) else fail OutOfRange {}
    move.relative.slots[slot] = number.offset_between(from, given)
    return given
  }

  to = number.offset_by(from, move.relative.slots[slot]) else fail OutOfRange {}
  move.absolute.slots[slot] = to
  to
}

// A shorthand curve mirrors the last control point of the curve before it, if that's of the same
// kind. Anything else that's left out stays where the pen is.
inline fn Pen.implied_offset(self, verb: Verb, slot: Int) -> Number {
  if verb is :line or verb != @last_verb { return number.zero }
  number.offset_between(@control[slot % 2], @position[slot % 2])
}

inline fn Pen.is_implied(self, verb: Verb, x_slot: Int, move: Move) -> Bool {
  move.relative.slots[x_slot] == @implied_offset(verb, x_slot)
    and move.relative.slots[x_slot + 1] == @implied_offset(verb, x_slot + 1)
}
