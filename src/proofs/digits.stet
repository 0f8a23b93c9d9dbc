part of digits

proof fn zeros_after(value: octet.Value, count: Int) {
  require 0 <= count <= 8, value % pow10(8 - count) == 0
  claim every i in count..8 { eight_digits(value)[i] == '0' }

  octet.text_has_its_value(octet.spread(value))
  cases count
}

proof fn sixteen_have_their_value(value: number.Low) {
  claim numeral.is_digits(sixteen_digits(value)), numeral.value_of(sixteen_digits(value)) == value

  octet.text_has_its_value(octet.spread(value / high_scale))
  octet.text_has_its_value(octet.spread(value % high_scale))
  numeral.value_of_join(eight_digits(value / high_scale), eight_digits(value % high_scale))
}

proof fn has_its_value(digits: Digits) {
  spec size = digits.whole * numeral.one()
    + (digits.fraction * low_scale + digits.middle) * low_scale
    + digits.low
  claim digits.numeral().is_plain()
  claim digits.numeral().units() == if digits.is_negative { -size } else { size }

  sixteen_have_their_value(digits.whole)
  numeral.keep_last(sixteen_digits(digits.whole), digits.whole_size())

  sixteen_have_their_value(digits.middle)
  sixteen_have_their_value(digits.low)
  octet.text_has_its_value(octet.spread(digits.fraction))
  numeral.value_of_join(eight_digits(digits.fraction), sixteen_digits(digits.middle))
  numeral.value_of_join(
    eight_digits(digits.fraction) + sixteen_digits(digits.middle),
    sixteen_digits(digits.low),
  )
  prove pow10(16) == low_scale
  numeral.drop_trailing_zeros(
    padded_places(digits.fraction, digits.middle, digits.low),
    digits.places,
  )
  numeral.plain_value(digits.numeral())
}
