// A fast path for the scanner, which reads a usual number eight bytes at a time.

import ./number { Number, high_scale, low_scale }
import ./octet

// Room for a separator, a sign, 7 digits, a point, 24 places and the byte after them.
pub const window_size = 35

pub data Found { value: Number, size: Int }

// Reads a number from the start of the window, after at most one space or comma. Returns none for
// anything else, and for a number with a plus sign, an exponent, 8 whole digits or 24 places.
pub inline fn parse(window: [u8], allows_comma: Bool) -> Found? {
  require window.size == window_size

  var at = Int((window[0] == ' ') | ((window[0] == ',') & allows_comma))
  is_negative = window[at] == '-'
  at += Int(is_negative)

  whole = octet.leading_run(window.load_le64(at))
  if whole.count == 8 { return none }
  at += whole.count

  // With no point, this starts at the byte that ended the whole part, and so finds no digits.
  at += Int(window[at] == '.')
  fraction = octet.leading_run(window.load_le64(at))
  at += fraction.count

  var low = 0
  if fraction.count == 8 {
    middle = octet.leading_run(window.load_le64(at))
    at += middle.count
    last = octet.leading_run(window.load_le64(at))
    if last.count == 8 { return none }
    at += last.count
    low = octet.gather(middle.digits) * high_scale + octet.gather(last.digits)
  }

  if whole.count + fraction.count == 0 or window[at] | 0x20 == 'e' { return none }
  var high = octet.gather(whole.digits.rotate_right(8 * whole.count)) * high_scale
    + octet.gather(fraction.digits)
  if (low != 0) & is_negative {
    high += 1
    low = low_scale - low
  }

  Found { value: Number { high: if is_negative { -high } else { high }, low }, size: at }
}
