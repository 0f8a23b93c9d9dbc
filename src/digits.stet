// The shortest decimal for a number, which has no plus sign and no zero at either end.
//
// Signs and counts of digits are too random to predict, so this avoids branching on them.

part proofs/digits

import ./number { Number, high_scale, low_scale }
import ./numeral { Numeral }
import ./octet

// How a number starts. Zero is apart because it can also be written `.0`.
pub type Lead = minus | point | zero | digit

// A number's sign, and the digits of its absolute value.
pub type Digits {
  pub readonly is_negative: Bool,
  whole: Size,
  fraction: octet.Value,  // the first 8 places
  middle: number.Low,     // the next 16
  low: number.Low,        // the last 16
  pub readonly places: Int,
}
  claim @whole < 20_000_000_000, 0 <= @places <= number.max_places
  claim @places == 0 or @fraction + @middle + @low > 0
  claim every i in @places..number.max_places { padded_places(@fraction, @middle, @low)[i] == '0' }

spec fn eight_digits(value: octet.Value) -> [u8] { octet.text_of(octet.spread(value)) }

spec fn sixteen_digits(value: number.Low) -> [u8] {
  eight_digits(value / high_scale) + eight_digits(value % high_scale)
}

spec fn padded_places(fraction: octet.Value, middle: number.Low, low: number.Low) -> [u8] {
  eight_digits(fraction) + sixteen_digits(middle) + sixteen_digits(low)
}

// The pieces of the text that `write` adds.
pub spec fn Digits.numeral(self) -> Numeral {
  claim result.digits().size <= 51, (result.part is :fraction) == @has_point()

  Numeral {
    part: if @has_point() { :fraction } else { :whole },
    is_negative: @is_negative,
    whole: sixteen_digits(@whole)[16 - @whole_size()..],
    fraction: padded_places(@fraction, @middle, @low)[..@places],
  }
}

pub inline fn Digits.new(value: Number) -> Digits {
  // The text has exactly the number's value.
  claim result.numeral().is_plain(), result.numeral().units() == value.units()

  is_negative = value.high < 0
  Number { high, middle, low } = value.negated_if(is_negative)
  fraction = high % high_scale
  places = if middle + low == 0 {
    octet.significant_count(fraction)
  } else if low == 0 {
    8 + significant_count(middle)
  } else {
    24 + significant_count(low)
  }

  proof zeros_after(fraction, octet.significant_count(fraction))
  proof zeros_after(0, 0)
  digits = Digits { is_negative, whole: high / high_scale, fraction, middle, low, places }
  proof has_its_value(digits)
  digits
}

// Counts the value's sixteen digits up to the last one that isn't zero.
fn significant_count(value: number.Low) -> Int {
  claim 0 <= result <= 16
  claim every i in result..16 { sixteen_digits(value)[i] == '0' }

  proof zeros_after(value / high_scale, octet.significant_count(value / high_scale))
  proof zeros_after(value % high_scale, octet.significant_count(value % high_scale))
  if value % high_scale == 0 { return octet.significant_count(value / high_scale) }

  8 + octet.significant_count(value % high_scale)
}

pub fn Digits.has_point(self) -> Bool { @places > 0 }

// Whether it's a multiple of 100, other than zero.
pub fn Digits.is_round(self) -> Bool { (@whole != 0) & (@whole % 100 == 0) & (@places == 0) }

// Whether it's under a thousandth in size, but not zero.
pub fn Digits.is_tiny(self) -> Bool {
  (@whole == 0) & (@fraction < high_scale / 1000) & @has_point()
}

// Counts the zeros that a round number ends with.
pub inline fn Digits.trailing_zeros(self) -> Int {
  proved require @is_round()
  claim @numeral().ends_with_zeros(result), result <= 16

  proof sixteen_have_their_value(@whole)
  proof numeral.zeros_leave_a_digit(
    sixteen_digits(@whole),
    significant_count(@whole),
    @whole_size(),
  )
  16 - significant_count(@whole)
}

// Counts the zeros that follow a tiny number's point.
pub inline fn Digits.leading_zeros(self) -> Int {
  proved require @is_tiny()
  claim @numeral().starts_with_zeros(result)

  proof zeros_after(0, 0)
  if @fraction != 0 { return octet.leading_zeros(@fraction) }
  if @middle != 0 { 8 + leading_zeros_in(@middle) } else { 24 + leading_zeros_in(@low) }
}

fn leading_zeros_in(value: number.Low) -> Int {
  claim 0 <= result <= 16, every i in 0..result { sixteen_digits(value)[i] == '0' }
  claim if value != 0 { result < 16 and sixteen_digits(value)[result] != '0' }

  if value >= high_scale { return octet.leading_zeros(value / high_scale) }
  8 + octet.leading_zeros(value)
}

pub fn Digits.lead(self) -> Lead {
  spec text = @numeral()
  claim (result is :minus) == text.is_negative
  claim if result is :point { text.whole.size == 0 }
  claim if result is :zero { text == Numeral { part: :whole, whole: ['0'] } }

  proof zeros_after(0, 0)
  unsigned = if @whole != 0 { Lead.digit } else if @has_point() { :point } else { :zero }
  if @is_negative { :minus } else { unsigned }
}

fn Digits.whole_size(self) -> Int {
  claim 0 <= result <= 11, @whole < pow10(result)
  claim (result == 0) == (@whole == 0 and @has_point())
  claim if @whole == 0 { result <= 1 } else { @whole >= pow10(result - 1) } by { cases result }

  (u64(@whole) | 1).ilog10() + 1 - Int((@whole == 0) & @has_point())
}

// The count of bytes that `write` adds.
pub fn Digits.size(self) -> Int {
  claim result == @numeral().plain_text().size

  Int(@is_negative) + @whole_size() + Int(@has_point()) + @places
}

// Stores every part in full, and then steps over just the bytes that belong.
pub inline fn Digits.write(self, edit output: List<u8>) {
  claim output == old output + @numeral().plain_text()

  var at = output.size
  output.grow_by(56, '-')
  at += Int(@is_negative)

  var whole_size = @whole_size()
  if whole_size > 8 {
    store_last(edit output, at, @whole / high_scale, whole_size - 8)
    at += whole_size - 8
    whole_size = 8
  }

  store_last(edit output, at, @whole % high_scale, whole_size)
  at += whole_size

  output[at] = '.'
  at += Int(@has_point())
  store_last(edit output, at, @fraction, 8)
  if @places > 8 { store_sixteen(edit output, at + 8, @middle) }
  if @places > 24 { store_sixteen(edit output, at + 24, @low) }

  output.truncate(at + @places)
}

inline fn store_sixteen(edit output: [u8], at: Int, value: number.Low) {
  claim output.size == old output.size, output[..at] == (old output)[..at]
  claim output[at..at + 16] == sixteen_digits(value)

  store_last(edit output, at, value / high_scale, 8)
  store_last(edit output, at + 8, value % high_scale, 8)
}

// Stores the last `count` digits of `value`, and fills the rest of eight bytes with its others.
inline fn store_last(edit output: [u8], at: Int, value: octet.Value, count: Int) {
  proved require 0 <= count <= 8
  claim output.size == old output.size, output[..at] == (old output)[..at]
  claim output[at..at + count] == eight_digits(value)[8 - count..]

  word = (octet.spread(value) | octet.ascii_zeros).rotate_left(8 * count)
  output.store_le64(at, word)
  proof octet.last_come_first(octet.spread(value), count)
  prove every i in 0..8 { output[at + i] == octet.byte_of(word, i) }
}
