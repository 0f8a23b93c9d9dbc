// What the text of one number means. Only claims use this, so it's plain and slow.

part proofs/numeral

import ./number

pub spec type Part = start | whole | fraction | exponent_mark | exponent

// The text of a number, or of its start, cut into pieces.
pub spec data Numeral {
  part: Part = :start,  // the piece that the next digit would join
  is_negative: Bool = false,
  whole: List<u8> = [],
  fraction: List<u8> = [],
  is_exponent_negative: Bool = false,
  exponent: List<u8> = [],
}

pub spec fn Numeral.digits(self) -> [u8] { @whole + @fraction }

// Returns none if the byte can't be the next one in this number.
pub spec fn Numeral.then(self, byte: u8) -> Numeral? {
  match (@part, byte) {
    (:start, '+' | '-') => Numeral { ..self, part: :whole, is_negative: byte == '-' }
    (:start | :whole, '0'..='9') => Numeral { ..self, part: :whole, whole: @whole + [byte] }
    (:start | :whole, '.') => Numeral { ..self, part: :fraction }
    (:fraction, '0'..='9') => Numeral { ..self, fraction: @fraction + [byte] }
    (:whole | :fraction, 'e' | 'E') if @digits().size > 0 => Numeral {
      ..self,
      part: :exponent_mark,
    }
    (:exponent_mark, '+' | '-') => Numeral {
      ..self,
      part: :exponent,
      is_exponent_negative: byte == '-',
    }
    (:exponent_mark | :exponent, '0'..='9') => Numeral {
      ..self,
      part: :exponent,
      exponent: @exponent + [byte],
    }
    else => none
  }
}

pub spec fn Numeral.read(self, text: [u8]) -> Numeral? {
  last = text.last() else return self
  (try @read(text[..text.size - 1])).then(last)
}

// The exact value, in units of the 40th place. It's none if the text is unfinished, or needs more
// places, or is 20 billion or more in size.
pub spec fn Numeral.units(self) -> Int? {
  if @digits().size == 0 { return none }
  if @part is :exponent_mark | :exponent and @exponent.size == 0 { return none }

  exponent = if @is_exponent_negative { -value_of(@exponent) } else { value_of(@exponent) }
  size = try number.shifted(value_of(@digits()), exponent - @fraction.size + 40)
  if size >= 20_000_000_000 * one() { return none }
  if @is_negative { -size } else { size }
}

// Whether it's refused before its end. No number in range has 53 digits between the zeros at its
// ends, so only the limit of 18 digits in an exponent refuses any more than `units` does.
pub spec fn Numeral.is_overlong(self) -> Bool {
  if @part is :exponent { return value_of(@exponent) >= 1_000_000_000_000_000_000 }

  @digits().size > 52
    and value_of(@digits()) >= 1_000_000_000_000 * one()
    and @digits().last() != '0'
}

pub spec fn one() -> Int {
  10_000_000_000 * 10_000_000_000 * 10_000_000_000 * 10_000_000_000
}

pub spec fn value_of(digits: [u8]) -> Int { value_of_digits(digits, 10) }

pub spec fn is_digits(text: [u8]) -> Bool {
  every i in 0..text.size { '0' <= text[i] <= '9' }
}

// A number that has no plus sign and no exponent.
pub spec fn Numeral.is_plain(self) -> Bool {
  (@part is :fraction or (@part is :whole and @fraction.size == 0))
    and is_digits(@whole)
    and is_digits(@fraction)
    and @digits().size > 0
    and not @is_exponent_negative
    and @exponent.size == 0
}

pub spec fn Numeral.plain_text(self) -> [u8] {
  sign: [u8] = if @is_negative { ['-'] } else { [] }
  point: [u8] = if @part is :fraction { ['.'] } else { [] }
  sign + @whole + point + @fraction
}

// The part before any exponent.
pub spec fn Numeral.mantissa(self) -> Numeral {
  if @part is not :exponent { return self }

  part: Part = if @fraction.size > 0 { :fraction } else { :whole }
  Numeral { part, is_negative: @is_negative, whole: @whole, fraction: @fraction }
}

// A plain number, which may be followed by a small exponent.
pub spec fn Numeral.is_tidy(self) -> Bool {
  @mantissa().is_plain()
    and (@exponent.size > 0) == (@part is :exponent)
    and is_digits(@exponent)
    and value_of(@exponent) < 100
}

pub spec fn Numeral.tidy_text(self) -> [u8] { @mantissa().plain_text() + @exponent_text() }

pub spec fn Numeral.exponent_text(self) -> [u8] {
  if @part is not :exponent { return [] }
  if @is_exponent_negative { ['e', '-'] + @exponent } else { ['e'] + @exponent }
}

pub spec fn Numeral.with_exponent(self, exponent: Int) -> Numeral {
  require -100 < exponent < 100

  digits = digits_of(exponent.abs())
  Numeral { ..self, part: :exponent, is_exponent_negative: exponent < 0, exponent: digits }
}

spec fn digits_of(value: Int) -> [u8] {
  require 0 <= value < 100
  claim is_digits(result), result.size == 1 + Int(value >= 10)
  claim value_of(result) == value by { unfold value_of_digits(result, 10) 3 }

  if value < 10 { ['0' + u8(value)] } else { ['0' + u8(value / 10), '0' + u8(value % 10)] }
}

// Whether it's a whole number that has some digits and then this many zeros.
pub spec fn Numeral.ends_with_zeros(self, count: Int) -> Bool {
  @part is :whole
    and 0 < count < @whole.size
    and every i in @whole.size - count..@whole.size { @whole[i] == '0' }
}

// Whether it's a point, this many zeros and then some digits.
pub spec fn Numeral.starts_with_zeros(self, count: Int) -> Bool {
  @whole.size == 0 and 0 <= count < @fraction.size and every i in 0..count { @fraction[i] == '0' }
}

pub spec fn Numeral.with_zeros_as_exponent(self, count: Int) -> Numeral {
  require 0 <= count <= @whole.size, count < 100

  Numeral { ..self, whole: @whole[..@whole.size - count] }.with_exponent(count)
}
