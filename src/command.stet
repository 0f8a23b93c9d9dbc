// The commands of the notation.

import ./notation { Command }
import ./number { Number }

// A command's numbers go in six slots, by what they mean, so each shorthand is a part of the slots
// of its longer form. Even slots are x, and odd ones y.
//
//   0, 1   a cubic curve's first control point
//   2, 3   any curve's last control point
//   4, 5   the endpoint
//
// An arc has its radii and its rotation in slots 1 to 3, and its two flags come before slot 4.
pub const slot_count = 6
pub const first_control = 0
pub const last_control = 2
pub const endpoint = 4

pub type Slot = Int where 0 <= it <= slot_count

pub table Verb     | capital: u8 | first_slot: Slot | end_slot: Slot {
  move             | 'M'         | 4                | 6
  line             | 'L'         | 4                | 6
  horizontal       | 'H'         | 4                | 5
  vertical         | 'V'         | 5                | 6
  cubic            | 'C'         | 0                | 6
  smooth_cubic     | 'S'         | 2                | 6
  quadratic        | 'Q'         | 2                | 6
  smooth_quadratic | 'T'         | 4                | 6
  arc              | 'A'         | 1                | 6
  close            | 'Z'         | 6                | 6
}

// Returns the verb that this one is a shorthand for, or else itself.
pub table long_form(verb: Verb) -> Verb {
  :horizontal or :vertical => :line
  :smooth_cubic            => :cubic
  :smooth_quadratic        => :quadratic
  else                     => verb
}

pub data Letter { verb: Verb, is_relative: Bool }

// The slots that a command doesn't use may hold anything, as may the flags of all but an arc.
pub data Operands {
  slots: [Number; slot_count] = [number.zero; slot_count],
  is_large_arc: Bool = false,
  is_clockwise: Bool = false,
  has_joined_flags: Bool = false,  // in the input, a digit or a point came right after a flag
}

// The operand that comes at this position in the text.
pub spec fn Operands.value(self, verb: Verb, index: Int) -> Int {
  if verb is :arc and index == 3 { return Int(@is_large_arc) }
  if verb is :arc and index == 4 { return Int(@is_clockwise) }

  slot = verb.first_slot + index - if verb is :arc and index > 4 { 2 } else { 0 }
  if 0 <= slot < slot_count { @slots[slot].units() } else { 0 }
}

// How many operands come before this slot in the text, if the flags are counted after it.
pub spec fn count_before(verb: Verb, slot: Int) -> Int {
  slot - verb.first_slot + if verb is :arc and slot > endpoint { 2 } else { 0 }
}

// The command that these operands stand for.
pub spec fn Letter.with_operands(self, operands: Operands) -> Command {
  claim result.letter == self, result.values.size == notation.operand_count(@verb)
  claim every i in 0..result.values.size { result.values[i] == operands.value(@verb, i) }

  values = range_list(0, notation.operand_count(@verb)).map(i => operands.value(@verb, i))
  Command { letter: self, values }
}

pub fn Letter.byte(self) -> u8 {
  if @is_relative { @verb.capital.lower_ascii() } else { @verb.capital }
}

pub fn letter_of(byte: u8) -> Letter? {
  verb = try Verb.all.first_where(each_verb => each_verb.capital == byte.upper_ascii())
  Letter { verb, is_relative: byte != verb.capital }
}

// Returns the letter that's understood when more numbers follow this command.
pub fn Letter.implied(self) -> Letter? {
  match @verb {
    :close => none
    :move => Letter { ..self, verb: :line }
    else => self
  }
}
