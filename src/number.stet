// Exact decimals, with 40 places.
//
// A number is three words. `high` counts hundred-millionths, rounded down, and `middle` and `low`
// each have 16 more places. Few drawings have more than 8 places, so those are nearly always 0, and
// measuring or printing a number needs no 128-bit division.

pub const high_places = 8
pub const max_places = 40
pub const high_scale = 100_000_000
pub const low_scale = 10_000_000_000_000_000

// Ten billion, in the units of `high`.
const coordinate_limit = 10_000_000_000 * high_scale

// A number has twice a coordinate's range, so that it can be the offset between any two.
pub const high_limit = 2 * coordinate_limit

pub type High = Int where -high_limit <= it < high_limit
pub type Low = Int where 0 <= it < low_scale

pub data Number { high: High, middle: Low, low: Low }
  where high > -high_limit or middle > 0 or low > 0

pub type Coordinate = Number where -coordinate_limit <= it.high < coordinate_limit

pub const zero: Coordinate = Number { high: 0, middle: 0, low: 0 }

pub type Unrepresentable = too_large | too_precise

// The exact value, in units of the last place.
pub spec fn Number.units(self) -> Int {
  opaque
  (@high * low_scale + @middle) * low_scale + @low
}

pub fn Number.is_negative(self) -> Bool { @high < 0 }

pub spec fn is_in_range(units: Int) -> Bool {
  limit = coordinate_limit * low_scale * low_scale
  -limit <= units < limit
}

pub spec fn is_too_large(size: Int) -> Bool { size >= high_limit * low_scale * low_scale }

// Returns the coordinate at this offset from `origin`, or none if that's out of range.
pub fn offset_by(origin: Coordinate, offset: Number) -> Coordinate? {
  claim (result is not none) == is_in_range(origin.units() + offset.units())
  claim if result is some(sum) { sum.units() == origin.units() + offset.units() }

  low = origin.low + offset.low
  middle = origin.middle + offset.middle + Int(low >= low_scale)
  high = origin.high + offset.high + Int(middle >= low_scale)
  if high < -coordinate_limit or high >= coordinate_limit { return none }
  Number { high, middle: after_carry(middle), low: after_carry(low) }
}

inline fn after_carry(sum: Int) -> Int {
  if sum >= low_scale { sum - low_scale } else { sum }
}

pub fn offset_between(from: Coordinate, to: Coordinate) -> Number {
  claim result.units() == to.units() - from.units()

  low = to.low - from.low
  middle = to.middle - from.middle - Int(low < 0)
  high = to.high - from.high - Int(middle < 0)
  Number { high, middle: after_borrow(middle), low: after_borrow(low) }
}

inline fn after_borrow(difference: Int) -> Int {
  if difference < 0 { difference + low_scale } else { difference }
}

// A sign is too random to predict, so this only branches on it for a number with over 8 places.
pub inline fn Number.negated_if(self, is_negated: Bool) -> Number {
  claim result.units() == if is_negated { -@units() } else { @units() }

  if is_negated & (@middle + @low != 0) {
    middle = low_scale - @middle - Int(@low != 0)
    return Number { high: -@high - 1, middle, low: after_borrow(-@low) }
  }

  Number { ..self, high: if is_negated { -@high } else { @high } }
}

const upper_limit: i128 = 1_000_000_000_000_000_000_000_000_000_000_000_000

// A whole number of up to 52 digits, which is one more than any Number has. `lower` is the last 16.
pub data Significand { upper: i128 = 0, lower: Low = 0 } where 0 <= upper < upper_limit

pub spec fn Significand.value(self) -> Int { @upper * low_scale + @lower }

pub fn Significand.is_full(self) -> Bool { @upper >= upper_limit / 10 }

pub inline fn Significand.then(self, digit: Int) -> Significand {
  require not @is_full(), 0 <= digit <= 9
  claim result.value() == @value() * 10 + digit

  lower = @lower * 10 + digit
  if @upper == 0 and lower < low_scale { return Significand { lower } }
  Significand { upper: @upper * 10 + lower / low_scale, lower: lower % low_scale }
}

fn Significand.then_eight_zeros(self) -> Significand {
  require @upper < upper_limit / high_scale
  claim result.value() == @value() * high_scale

  Significand {
    upper: @upper * high_scale + @lower / high_scale,
    lower: @lower % high_scale * high_scale,
  }
}

fn Significand.without_last(self) -> Significand {
  claim result.value() == @value() / 10

  Significand { upper: @upper / 10, lower: (Int(@upper % 10) * low_scale + @lower) / 10 }
}

// `digits` times ten to the power of `power`, or none if that isn't a whole number.
pub spec fn shifted(digits: Int, power: Int) -> Int? {
  decreases power.abs()
  claim if digits == 0 { result == 0 }
  claim if digits >= 0 and power >= 0 { result is some(value) and value >= digits }

  if power == 0 { return digits }
  if power > 0 { return shifted(digits * 10, power - 1) }
  if digits % 10 == 0 { shifted(digits / 10, power + 1) } else { none }
}

// Returns `digits` times ten to the power of `exponent`, exactly or not at all.
pub fn from_digits(is_negative: Bool, digits: Significand, exponent: Int) -> Number
    fails Unrepresentable {
  spec exact = shifted(digits.value(), exponent + max_places)
  claim match exact {
    none => fails :too_precise
    some(size) => if is_too_large(size) {
      fails :too_large
    } else {
      succeeds and result.units() == if is_negative { -size } else { size }
    }
  }

  if digits == Significand {} { return zero }
  var units = digits, power = exponent
  while power < -max_places {
    invariant units.value() > 0, shifted(units.value(), power + max_places) == exact

    if units.lower % 10 != 0 { fail :too_precise }
    units = units.without_last()
    power += 1
  }

  while power >= 8 - max_places and units.upper < upper_limit / high_scale {
    invariant units.value() > 0, shifted(units.value(), power + max_places) == exact
    invariant power >= -max_places

    units = units.then_eight_zeros()
    power -= 8
  }

  limit = i128(high_limit) * low_scale
  while power > -max_places and units.upper < limit {
    invariant units.value() > 0, shifted(units.value(), power + max_places) == exact

    units = units.then(0)
    power -= 1
  }

  if units.upper >= limit { fail :too_large }
  (high, middle) = (Int(units.upper / low_scale), Int(units.upper % low_scale))
  Number { high, middle, low: units.lower }.negated_if(is_negative)
}
