// The shortest text for a number. That's its decimal, unless an exponent can take the place of more
// bytes than its own, which have to be the zeros at one end.

part proofs/spelling

import ./digits { Digits, Lead }
import ./number { Number }
import ./numeral { Numeral }

type Form =
  | plain            // 12000 or .0000000012
  | round            // 12e3
  | tiny             // 12e-10
  | tiny_with_point  // .12e-8, which only pays if it saves a space

// `zeros` counts those that an exponent replaces, or could.
pub type Spelling { digits: Digits, form: Form = :plain, zeros: Int = 0 }
  claim 0 <= @zeros <= number.max_places
  claim @digits.numeral().is_plain(), has_zeros(@digits.numeral(), @form, @zeros)

// The pieces of the text that `write` adds.
pub spec fn Spelling.numeral(self) -> Numeral {
  claim result.digits().size <= 51

  decimal = @digits.numeral()
  match @form {
    :plain => decimal
    :round => decimal.with_zeros_as_exponent(@zeros)
    :tiny => Numeral { ..decimal, whole: decimal.fraction[@zeros..], fraction: [] }.with_exponent(
      @exponent()
    )
    :tiny_with_point =>
      Numeral { ..decimal, fraction: decimal.fraction[@zeros..] }.with_exponent(@exponent())
  }
}

// If `point_runs_on`, a number that starts with a point needs no space before it. A tie goes to the
// plain decimal, and then to the exponent with no point.
pub inline fn Spelling.new(value: Number, point_runs_on: Bool) -> Spelling {
  // The text has exactly the number's value.
  claim result.numeral().is_tidy() and result.numeral().units() == value.units() by {
    has_its_value(result)
  }

  digits = Digits(value)
  if digits.is_round() {
    zeros = digits.trailing_zeros()
    return Spelling {
      digits,
      form: if zeros > exponent_size(zeros) { :round } else { :plain },
      zeros,
    }
  }

  if not digits.is_tiny() { return Spelling { digits } }

  // These sizes leave out the sign and the other digits, which every form has.
  zeros = digits.leading_zeros()
  point = Int(not point_runs_on or digits.is_negative)
  plain = point + zeros
  without_point = exponent_size(-digits.places)
  with_point = point + exponent_size(-zeros)
  form: Form = if plain <= min(without_point, with_point) {
    :plain
  } else if without_point <= with_point {
    :tiny
  } else {
    :tiny_with_point
  }

  Spelling { digits, form, zeros }
}

fn exponent_size(exponent: Int) -> Int { 2 + Int(exponent < 0) + Int(exponent.abs() >= 10) }

fn Spelling.exponent(self) -> Int {
  match @form {
    :plain => 0
    :round => @zeros
    :tiny => -@digits.places
    :tiny_with_point => -@zeros
  }
}

// Whether a point after it would be read as part of it.
pub fn Spelling.takes_point(self) -> Bool {
  claim result == (@numeral().part is :whole)

  (@form is :plain) & (not @digits.has_point())
}

// Whether it ends in `00`, where `e2` would be no longer.
pub fn Spelling.is_hundreds(self) -> Bool {
  claim if result { @numeral().ends_with_zeros(2) }

  @takes_point() & (@zeros == 2)
}

pub fn Spelling.lead(self) -> Lead {
  spec text = @numeral()
  claim (result is :minus) == text.is_negative
  claim if result is :point { text.whole.size == 0 }
  claim if result is :zero { text == Numeral { part: :whole, whole: ['0'] } }

  if @form is :tiny and not @digits.is_negative { :digit } else { @digits.lead() }
}

// The count of bytes that `write` adds.
pub inline fn Spelling.size(self) -> Int {
  claim result == @numeral().tidy_text().size

  if @form is :plain { return @digits.size() }
  @digits.size() - @zeros - Int(@form is :tiny) + exponent_size(@exponent())
}

pub inline fn Spelling.write(self, edit output: List<u8>) {
  claim output == old output + @numeral().tidy_text()

  spec before = output
  @digits.write(edit output)
  if @form is :plain { return }

  if @form is :round {
    output.truncate(output.size - @zeros)
  } else {
    first_place = output.size - @digits.places
    output.remove_range(first_place - Int(@form is :tiny), first_place + @zeros)
  }

  prove output == before + @numeral().mantissa().plain_text() by { cases @form }
  write_exponent(@exponent(), edit output)
}

fn write_exponent(exponent: Int, edit output: List<u8>) {
  require -100 < exponent < 100
  claim output == old output + Numeral {}.with_exponent(exponent).exponent_text()

  output.push('e')
  if exponent < 0 { output.push('-') }
  if exponent.abs() >= 10 { output.push('0' + u8(exponent.abs() / 10)) }
  output.push('0' + u8(exponent.abs() % 10))
}
