fn text_of(value: Number) -> Text {
  var output = List<u8>()
  Digits(value).write(edit output)
  output.utf8_lossy()
}

// Works on the number as one integer, and trims the zeros as text.
fn plain_text_of(value: Number) -> Text {
  units = i128(value.high) * low_scale + value.low
  if units == 0 { return "0" }
  padded = units.abs().text().pad_start(24, '0')
  text = "{padded.first_bytes(padded.size - 24)}.{padded.last_bytes(24)}"
  "{if units < 0 { "-" } else { "" }}{text.trim_end_chars("0").trim_suffix(".")}"
}

fn check_digits(value: Number) {
  text = plain_text_of(value)
  digits = Digits(value)
  expect text_of(value) == text
  expect digits.size() == text.size
  expect digits.has_point() == text.has('.')
  expect digits.lead() == match text[0] {
    '-' => Lead.minus
    '.' => :point
    '0' => :zero
    else => :digit
  }
}

test text_of {
  number.from_digits(true, 0, 0)      => "0"
  number.from_digits(false, 12, 2)    => "1200"
  number.from_digits(false, 1250, -2) => "12.5"
  number.from_digits(true, 5, -2)     => "-.05"
  number.from_digits(true, 1, -24)    => "-.000000000000000000000001"
}

test "any number is written as the plain version writes it" (value: Number) { check_digits(value) }

// Generated numbers seldom have a particular count of digits.
test "digits in every position, at both sides of each power of ten" {
  for exponent in -number.max_places..10 {
    var power = i128(1)
    for _ in exponent..10 {
      power *= 10
      for digits in [power - 1, power, power + 1, power / 7 * 10] {
        for is_negative in [false, true] {
          check_digits(number.from_digits(is_negative, digits, exponent))
        }
      }
    }
  }
}
