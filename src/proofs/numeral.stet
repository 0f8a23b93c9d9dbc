part of numeral

pub proof fn value_of_join(a: [u8], b: [u8]) {
  claim value_of(a + b) == value_of(a) * pow10(b.size) + value_of(b)

  if b.size > 0 { value_of_join(a, b[..b.size - 1]) }
}

pub proof fn value_fits(digits: [u8]) {
  require is_digits(digits)
  claim value_of(digits) < pow10(digits.size)

  if digits.size > 0 { value_fits(digits[..digits.size - 1]) }
}

proof fn value_of_zeros(zeros: [u8]) {
  require every i in 0..zeros.size { zeros[i] == '0' }
  claim value_of(zeros) == 0

  if zeros.size > 0 { value_of_zeros(zeros[..zeros.size - 1]) }
}

pub proof fn drop_leading_zeros(digits: [u8], from: Int) {
  require 0 <= from <= digits.size, every i in 0..from { digits[i] == '0' }
  claim value_of(digits[from..]) == value_of(digits)
}

pub proof fn drop_trailing_zeros(digits: [u8], to: Int) {
  require 0 <= to <= digits.size, every i in to..digits.size { digits[i] == '0' }
  claim value_of(digits[..to]) * pow10(digits.size - to) == value_of(digits)

  value_of_zeros(digits[to..])
  value_of_join(digits[..to], digits[to..])
}

pub proof fn shifted_left(digits: Int, count: Int, power: Int) {
  require count >= 0
  decreases count
  claim number.shifted(digits * pow10(count), power) == number.shifted(digits, power + count)

  if count > 0 { shifted_left(digits, count - 1, power + 1) }
}

pub spec fn fraction_units(digits: [u8]) -> Int { value_of(digits) * pow10(40 - digits.size) }

pub proof fn plain_value(numeral: Numeral) {
  require numeral.is_plain(), numeral.fraction.size <= 40

  spec size = value_of(numeral.whole) * one() + fraction_units(numeral.fraction)
  claim if size < 20_000_000_000 * one() {
    numeral.units() == if numeral.is_negative { -size } else { size }
  }

  count = numeral.fraction.size
  value_of_join(numeral.whole, numeral.fraction)
  pow10_of_sum(count, 40 - count)
  shifted_left(value_of(numeral.digits()), 40 - count, 0)
}

pub proof fn read_join(numeral: Numeral, a: [u8], b: [u8]) {
  claim numeral.read(a + b) == if numeral.read(a) is some(middle) { middle.read(b) } else { none }

  if b.size > 0 { read_join(numeral, a, b[..b.size - 1]) }
}

proof fn read_whole(numeral: Numeral, digits: [u8]) {
  require numeral.part is :start | :whole, is_digits(digits)
  claim numeral.read(digits) == Numeral {
    ..numeral,
    part: if digits.size > 0 { :whole } else { numeral.part },
    whole: numeral.whole + digits,
  }

  if digits.size > 0 { read_whole(numeral, digits[..digits.size - 1]) }
}

proof fn read_fraction(numeral: Numeral, digits: [u8]) {
  require numeral.part is :fraction, is_digits(digits)
  claim numeral.read(digits) == Numeral { ..numeral, fraction: numeral.fraction + digits }

  if digits.size > 0 { read_fraction(numeral, digits[..digits.size - 1]) }
}

pub proof fn plain_text_reads_back(numeral: Numeral) {
  require numeral.is_plain()
  claim Numeral {}.read(numeral.plain_text()) == numeral

  sign: [u8] = if numeral.is_negative { ['-'] } else { [] }
  signed = if numeral.is_negative {
    Numeral { part: :whole, is_negative: true }
  } else {
    Numeral {}
  }

  prove Numeral {}.read(sign) == signed
  read_whole(signed, numeral.whole)
  read_join(Numeral {}, sign, numeral.whole)
  if numeral.part is :fraction {
    pointed = Numeral { ..numeral, fraction: [] }
    read_fraction(pointed, numeral.fraction)
    read_join(Numeral {}, sign + numeral.whole + ['.'], numeral.fraction)
  }
}

pub proof fn keep_last(digits: [u8], count: Int) {
  require 0 <= count <= digits.size, value_of(digits) < pow10(count)
  claim value_of(digits[digits.size - count..]) == value_of(digits)
}

proof fn read_exponent(numeral: Numeral, digits: [u8]) {
  require numeral.part is :exponent_mark | :exponent, is_digits(digits)
  claim numeral.read(digits) == Numeral {
    ..numeral,
    part: if digits.size > 0 { :exponent } else { numeral.part },
    exponent: numeral.exponent + digits,
  }

  if digits.size > 0 { read_exponent(numeral, digits[..digits.size - 1]) }
}

pub proof fn tidy_text_reads_back(numeral: Numeral) {
  require numeral.is_tidy()
  claim Numeral {}.read(numeral.tidy_text()) == numeral

  mantissa = numeral.mantissa()
  plain_text_reads_back(mantissa)
  read_join(Numeral {}, mantissa.plain_text(), numeral.exponent_text())
  if numeral.part is :exponent {
    mark: [u8] = if numeral.is_exponent_negative { ['e', '-'] } else { ['e'] }
    part: Part = if numeral.is_exponent_negative { :exponent } else { :exponent_mark }
    marked = Numeral { ..numeral, part, exponent: [] }
    prove mantissa.read(['e']) == Numeral { ..mantissa, part: :exponent_mark }
    prove mantissa.read(mark) == marked
    read_exponent(marked, numeral.exponent)
    read_join(mantissa, mark, numeral.exponent)
  }
}

pub proof fn round_has_its_value(decimal: Numeral, zeros: Int) {
  require decimal.is_plain(), decimal.ends_with_zeros(zeros), zeros < 100

  spec short = decimal.with_zeros_as_exponent(zeros)
  claim short.is_tidy(), short.units() == decimal.units()

  drop_trailing_zeros(decimal.whole, decimal.whole.size - zeros)
  shifted_left(value_of(short.whole), zeros, 40)
}

// A number that fits in `count` digits, and isn't zero, ends with fewer zeros than that.
pub proof fn zeros_leave_a_digit(digits: [u8], to: Int, count: Int) {
  require 0 <= to <= digits.size, every i in to..digits.size { digits[i] == '0' }
  require 0 <= count <= digits.size, 0 < value_of(digits) < pow10(count)
  claim digits.size - to < count
}

pub proof fn e2_replaces_zeros(before: [u8], decimal: Numeral) {
  require decimal.is_plain(), decimal.ends_with_zeros(2)

  spec text = before + decimal.tidy_text()
  claim text.size >= before.size + 2
  claim text[..text.size - 2] + ['e', '2'] == before + decimal.with_zeros_as_exponent(2).tidy_text()
}
