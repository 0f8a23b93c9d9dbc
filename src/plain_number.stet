// A fast path for the scanner, which reads a usual number eight bytes at a time.

part proofs/plain_number

import ./number { Number, high_scale, low_scale }
import ./numeral { Numeral }
import ./octet

// Room for a separator, a sign, 7 digits, a point, 24 places and the byte after them.
pub const window_size = 35

pub data Found { value: Number, size: Int }

// Whether the text from `start` to `end` is all of a number, which has exactly this value.
pub spec fn spells(text: [u8], start: Int, end: Int, value: Number) -> Bool {
  0 <= start < end < text.size
    and Numeral {}.read(text[start..end]) is some(found)
    and found.is_plain()
    and found.digits().size <= 30
    and found.then(text[end]) is none
    and found.units() == value.units()
}

// Reads a number from the start of the window, after at most one space or comma. Returns none for
// anything else, and for a number with a plus sign, an exponent, 8 whole digits or 24 places.
pub inline fn parse(window: [u8], allows_comma: Bool) -> Found? {
  require window.size == window_size

  spec start = Int(window[0] == ' ' or (window[0] == ',' and allows_comma))
  claim if result is some(found) { spells(window, start, found.size, found.value) }

  var at = Int((window[0] == ' ') | ((window[0] == ',') & allows_comma))
  is_negative = window[at] == '-'
  at += Int(is_negative)

  whole = run_at(window, at)
  if whole.count == 8 { return none }
  proof whole_has_its_value(window, at, whole)
  at += whole.count
  spec whole_end = at

  // With no point, this starts at the byte that ended the whole part, and so finds no digits.
  at += Int(window[at] == '.')
  spec fraction_start = at
  fraction = run_at(window, at)
  at += fraction.count

  var rest = 0
  if fraction.count == 8 {
    middle = run_at(window, at)
    at += middle.count
    last = run_at(window, at)
    if last.count == 8 { return none }
    at += last.count
    rest = octet.gather(middle.digits) * high_scale + octet.gather(last.digits)
    proof places_have_their_value(window, fraction_start, fraction, middle, last)
  } else {
    proof places_have_their_value(window, fraction_start, fraction, no_run, no_run)
  }

  if whole.count + fraction.count == 0 or window[at] | 0x20 == 'e' { return none }
  high = octet.gather(whole.digits.rotate_right(8 * whole.count)) * high_scale
    + octet.gather(fraction.digits)
  value = Number { high, middle: rest, low: 0 }.negated_if(is_negative)
  proof pieces_spell(window, start, whole_end, at, value)
  Found { value, size: at }
}

inline fn run_at(window: [u8], at: Int) -> octet.Run {
  claim is_run_at(window, at, result)

  word = window.load_le64(at)
  octet.leading_run(word)
}
