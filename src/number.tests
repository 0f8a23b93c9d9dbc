test from_digits {
  false, 15, -1          => Number { high: 150_000_000, low: 0 }
  true, 15, -1           => Number { high: -150_000_000, low: 0 }
  false, 15, 2           => Number { high: 150_000_000_000, low: 0 }
  false, 1, -24          => Number { high: 0, low: 1 }
  true, 1, -24           => Number { high: -1, low: low_scale - 1 }
  false, 1000, -27       => Number { high: 0, low: 1 }
  true, 0, 1_000_000_000 => zero
}

test "a number that doesn't fit is refused, and never rounded" {
  expect from_digits(false, 1, -25) fails :too_precise
  expect from_digits(false, 1001, -27) fails :too_precise
  expect from_digits(false, 1, Int.min_value()) fails :too_precise
  expect from_digits(each(false, true), 2, 10) fails :too_large
  expect from_digits(false, 1, Int.max_value()) fails :too_large
  expect from_digits(false, i128.max_value(), -24) fails :too_large
}

test "a tenth and two tenths make three tenths" {
  tenth: Coordinate = from_digits(false, 1, -1)
  expect offset_by(tenth, from_digits(false, 2, -1)) == from_digits(false, 3, -1)
}

test "the offset between two coordinates leads from one to the other" (
  from: Coordinate,
  to: Coordinate,
) {
  expect offset_by(from, offset_between(from, to)) == to
}

test "a step past either end of the range is refused" {
  lowest: Coordinate = from_digits(true, 1, 10)
  highest: Coordinate = Number { high: coordinate_limit - 1, low: low_scale - 1 }
  expect offset_by(lowest, from_digits(true, 1, -24)) is none
  expect offset_by(highest, from_digits(false, 1, -24)) is none
}
