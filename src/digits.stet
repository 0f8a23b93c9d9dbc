// The shortest decimal for a number, which has no plus sign and no zero at either end.

import ./number { Number, high_places, high_scale, low_scale }

// How a number starts. Zero is apart because it can also be written `.0`.
pub type Lead = minus | point | zero | digit

// A number's sign, and the digits of its absolute value.
pub type Digits {
  is_negative: Bool,
  whole: Int,
  fraction: Int,  // the first 8 places
  rest: Int,      // the other 16
}

pub fn Digits.new(value: Number) -> Digits {
  is_negative = value.high < 0
  var high: Int = value.high, rest: Int = value.low
  if is_negative {
    high = -high - Int(rest > 0)
    rest = if rest > 0 { low_scale - rest } else { 0 }
  }

  Digits { is_negative, whole: high / high_scale, fraction: high % high_scale, rest }
}

pub fn Digits.has_point(self) -> Bool { @fraction != 0 or @rest != 0 }

pub fn Digits.lead(self) -> Lead {
  if @is_negative { return :minus }
  if @whole != 0 { :digit } else if @has_point() { :point } else { :zero }
}

// The count of bytes that `write` adds.
pub fn Digits.size(self) -> Int {
  whole_size = if @whole == 0 { Int(not @has_point()) } else { u64(@whole).ilog10() + 1 }
  Int(@is_negative) + whole_size + Int(@has_point()) + @places()
}

fn Digits.places(self) -> Int {
  if not @has_point() { return 0 }
  var last = if @rest == 0 { @fraction } else { @rest }
  var places = if @rest == 0 { high_places } else { number.max_places }
  while last % 10 == 0 {
    last /= 10
    places -= 1
  }

  places
}

pub fn Digits.write(self, edit output: List<u8>) {
  if @is_negative { output.push('-') }
  if @whole != 0 or not @has_point() { output.extend_number(@whole, 10) }
  if @has_point() {
    output.push('.')
    output.extend("{@fraction.zero_pad(8)}{@rest.zero_pad(16)}".bytes[..@places()])
  }
}
