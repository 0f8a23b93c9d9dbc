// The shortest decimal for a number, which has no plus sign and no zero at either end.
//
// Signs and counts of digits are too random to predict, so this avoids branching on them.

import ./number { Number, high_scale, low_scale }
import ./octet

// How a number starts. Zero is apart because it can also be written `.0`.
pub type Lead = minus | point | zero | digit

// A number's sign, and the digits of its absolute value.
pub type Digits {
  is_negative: Bool,
  whole: Size,
  fraction: octet.Value,  // the first 8 places
  rest: number.Low,       // the other 16
  places: Int,
}

pub inline fn Digits.new(value: Number) -> Digits {
  is_negative = value.high < 0
  var high = value.high.abs(), rest = value.low
  if (rest != 0) & is_negative {
    high -= 1
    rest = low_scale - rest
  }

  fraction = high % high_scale
  places = if rest == 0 { octet.significant_count(fraction) } else { places_with(rest) }
  Digits { is_negative, whole: high / high_scale, fraction, rest, places }
}

fn places_with(rest: number.Low) -> Int {
  if rest % high_scale == 0 { return 8 + octet.significant_count(rest / high_scale) }

  16 + octet.significant_count(rest % high_scale)
}

pub fn Digits.has_point(self) -> Bool { @places > 0 }

pub fn Digits.lead(self) -> Lead {
  unsigned = if @whole != 0 { Lead.digit } else if @has_point() { :point } else { :zero }
  if @is_negative { :minus } else { unsigned }
}

fn Digits.whole_size(self) -> Int {
  (u64(@whole) | 1).ilog10() + 1 - Int((@whole == 0) & @has_point())
}

// The count of bytes that `write` adds.
pub fn Digits.size(self) -> Int {
  Int(@is_negative) + @whole_size() + Int(@has_point()) + @places
}

// Stores every part in full, and then steps over just the bytes that belong.
pub inline fn Digits.write(self, edit output: List<u8>) {
  var at = output.size
  output.grow_by(40, '-')
  at += Int(@is_negative)

  var whole_size = @whole_size()
  if whole_size > 8 {
    store_last(edit output, at, @whole / high_scale, whole_size - 8)
    at += whole_size - 8
    whole_size = 8
  }

  store_last(edit output, at, @whole % high_scale, whole_size)
  at += whole_size

  output[at] = '.'
  at += Int(@has_point())
  store_last(edit output, at, @fraction, 8)
  if @rest != 0 {
    store_last(edit output, at + 8, @rest / high_scale, 8)
    store_last(edit output, at + 16, @rest % high_scale, 8)
  }

  output.truncate(at + @places)
}

// Stores the last `count` digits of `value`, and fills the rest of eight bytes with its others.
inline fn store_last(edit output: [u8], at: Int, value: octet.Value, count: Int) {
  output.store_le64(at, (octet.spread(value) | octet.ascii_zeros).rotate_left(8 * count))
}
