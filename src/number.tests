import ./number_helpers { decimal }

test decimal {
  15, -1    => Number { high: 150_000_000, middle: 0, low: 0 }
  -15, -1   => Number { high: -150_000_000, middle: 0, low: 0 }
  15, 2     => Number { high: 150_000_000_000, middle: 0, low: 0 }
  1, -24    => Number { high: 0, middle: 1, low: 0 }
  -1, -24   => Number { high: -1, middle: low_scale - 1, low: 0 }
  1, -40    => Number { high: 0, middle: 0, low: 1 }
  -1, -40   => Number { high: -1, middle: low_scale - 1, low: low_scale - 1 }
  1000, -43 => Number { high: 0, middle: 0, low: 1 }
}

expect from_digits(true, Significand {}, 1_000_000_000) == zero

test "a number that doesn't fit is refused, and never rounded" {
  expect decimal(1, -41) fails :too_precise
  expect decimal(1001, -43) fails :too_precise
  expect decimal(1, Int.min_value()) fails :too_precise
  expect decimal(each(2, -2), 10) fails :too_large
  expect decimal(1, Int.max_value()) fails :too_large
  expect decimal(i128.max_value(), -24) fails :too_large
  expect from_digits(false, Significand { upper: upper_limit - 1 }, -40) fails :too_large
}

test "a tenth and two tenths make three tenths" {
  tenth: Coordinate = decimal(1, -1)
  expect offset_by(tenth, decimal(2, -1)) == decimal(3, -1)
}

test "the offset between two coordinates leads from one to the other" (
  from: Coordinate,
  to: Coordinate,
) {
  expect offset_by(from, offset_between(from, to)) == to
}

test "a step past either end of the range is refused" {
  lowest: Coordinate = decimal(-1, 10)
  highest: Coordinate = Number {
    high: coordinate_limit - 1,
    middle: low_scale - 1,
    low: low_scale - 1,
  }

  expect offset_by(lowest, decimal(-1, -40)) is none
  expect offset_by(highest, decimal(1, -40)) is none
}
