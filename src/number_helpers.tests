// Makes the program's numbers for tests, and shows them.

import big { Integer }
import ./number { Number, Significand, low_scale }

pub fn decimal(digits: i128, exponent: Int) -> Number {
  size = Significand { upper: digits.abs() / low_scale, lower: Int(digits.abs() % low_scale) }
  number.from_digits(digits < 0, size, exponent)
}

// In units of the last place.
pub fn units_of(value: Number) -> Integer {
  upper = Integer.from_int(value.high).mul_int(low_scale).add_int(value.middle)
  upper.mul_int(low_scale).add_int(value.low)
}
