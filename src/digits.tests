import ./model
import ./number_helpers { decimal }

fn text_of(value: Number) -> Text {
  var output = List<u8>()
  Digits(value).write(edit output)
  output.utf8_lossy()
}

fn check_digits(value: Number) {
  text = model.number_text(number_helpers.units_of(value))
  digits = Digits(value)
  expect text_of(value) == text
  expect digits.size() == text.size
  expect digits.has_point() == text.has('.')
  expect digits.lead() == match text[0] {
    '-' => Lead.minus
    '.' => :point
    '0' => :zero
    else => :digit
  }
}

test text_of {
  decimal(0, 0)     => "0"
  decimal(12, 2)    => "1200"
  decimal(1250, -2) => "12.5"
  decimal(-5, -2)   => "-.05"
  decimal(-1, -24)  => "-.000000000000000000000001"
}

test "any number is written as the plain version writes it" (value: Number) { check_digits(value) }

// Generated numbers seldom have a particular count of digits.
test "digits in every position, at both sides of each power of ten" {
  for exponent in -number.max_places..10 {
    var power = i128(1)
    for _ in exponent..min(10, exponent + 38) {
      power *= 10
      for digits in [power - 1, power, power + 1, power / 7 * 10] {
        check_digits(decimal(digits, exponent))
        check_digits(decimal(-digits, exponent))
      }
    }
  }
}
