// Exact decimals, with 24 places.
//
// A number is two words. `high` counts hundred-millionths, rounded down, and `low` has the 16
// places after those. Few drawings have more than 8 places, so `low` is nearly always 0, and
// measuring or printing a number needs no 128-bit division.

pub const high_places = 8
pub const max_places = 24
pub const high_scale = 100_000_000
pub const low_scale = 10_000_000_000_000_000

// Ten billion, in the units of `high`.
const coordinate_limit = 10_000_000_000 * high_scale

// A number has twice a coordinate's range, so that it can be the offset between any two.
pub const high_limit = 2 * coordinate_limit

pub type High = Int where -high_limit <= it < high_limit
pub type Low = Int where 0 <= it < low_scale
pub data Number { high: High, low: Low } where high > -high_limit or low > 0
pub type Coordinate = Number where -coordinate_limit <= it.high < coordinate_limit

pub const zero: Coordinate = Number { high: 0, low: 0 }

pub type Unrepresentable = too_large | too_precise

// The exact value, in units of the last place.
pub spec fn Number.units(self) -> Int { @high * low_scale + @low }

pub spec fn is_in_range(units: Int) -> Bool {
  -coordinate_limit * low_scale <= units < coordinate_limit * low_scale
}

// Returns the coordinate at this offset from `origin`, or none if that's out of range.
pub fn offset_by(origin: Coordinate, offset: Number) -> Coordinate? {
  claim (result is not none) == is_in_range(origin.units() + offset.units())
  claim if result is some(sum) { sum.units() == origin.units() + offset.units() }

  low = origin.low + offset.low
  carry = Int(low >= low_scale)
  high = origin.high + offset.high + carry
  if high < -coordinate_limit or high >= coordinate_limit { return none }
  Number { high, low: low - carry * low_scale }
}

pub fn offset_between(from: Coordinate, to: Coordinate) -> Number {
  claim result.units() == to.units() - from.units()

  borrow = Int(to.low < from.low)
  Number { high: to.high - from.high - borrow, low: to.low - from.low + borrow * low_scale }
}

// `digits` times ten to the power of `power`, or none if that isn't a whole number.
pub spec fn shifted(digits: Int, power: Int) -> Int? {
  decreases power.abs()
  claim if digits == 0 { result == 0 }
  claim if digits >= 0 and power >= 0 { result is some(value) and value >= digits }

  if power == 0 { return digits }
  if power > 0 { return shifted(digits * 10, power - 1) }
  if digits % 10 == 0 { shifted(digits / 10, power + 1) } else { none }
}

// Returns `digits` times ten to the power of `exponent`, exactly or not at all.
pub fn from_digits(is_negative: Bool, digits: i128, exponent: Int) -> Number fails Unrepresentable {
  require digits >= 0

  spec exact = shifted(digits, exponent + max_places)
  claim match exact {
    none => fails :too_precise
    some(size) => if size >= high_limit * low_scale {
      fails :too_large
    } else {
      succeeds and result.units() == if is_negative { -size } else { size }
    }
  }

  if digits == 0 { return zero }
  var units = digits, power = exponent
  while power < -max_places {
    invariant units > 0, shifted(units, power + max_places) == exact

    if units % 10 != 0 { fail :too_precise }
    units /= 10
    power += 1
  }

  limit = i128(high_limit) * low_scale
  while power > -max_places and units < limit {
    units *= 10
    power -= 1
  }

  if units >= limit { fail :too_large }
  signed = if is_negative { -units } else { units }
  Number { high: Int(signed.floor_div(low_scale)), low: Int(signed.floor_mod(low_scale)) }
}
