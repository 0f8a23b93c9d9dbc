part of plain_number

const no_run = octet.Run { digits: 0, count: 0 }

// Whether the run has all the digits that the text has at `at`, up to eight, and then zeros.
spec fn is_run_at(text: [u8], at: Int, run: octet.Run) -> Bool {
  0 <= at <= text.size - 8
    and octet.has_only_digits(run.digits)
    and (run.count == 8 or not '0' <= text[at + run.count] <= '9')
    and every i in 0..8 {
      octet.byte_of(run.digits, i) == if i < run.count { text[at + i] - '0' } else { 0 }
    }
}

proof fn whole_has_its_value(text: [u8], at: Int, run: octet.Run) {
  require is_run_at(text, at, run), run.count < 8

  spec word = run.digits.rotate_right(8 * run.count)
  claim numeral.is_digits(text[at..at + run.count]), octet.has_only_digits(word)
  claim octet.value_of(word) == numeral.value_of(text[at..at + run.count])

  octet.first_come_last(run.digits, run.count)
  octet.text_has_its_value(word)
  numeral.drop_leading_zeros(octet.text_of(word), 8 - run.count)
  prove octet.text_of(word)[8 - run.count..] == text[at..at + run.count]
}

proof fn places_have_their_value(
  text: [u8],
  at: Int,
  first: octet.Run,
  middle: octet.Run,
  last: octet.Run,
) {
  require is_run_at(text, at, first), last.count < 8
  require if first.count == 8 {
    is_run_at(text, at + 8, middle) and is_run_at(text, at + 8 + middle.count, last)
  } else {
    middle == no_run and last == no_run
  }

  spec end = at + first.count + middle.count + last.count
  spec high = octet.value_of(first.digits) * high_scale + octet.value_of(middle.digits)
  claim end < text.size, numeral.is_digits(text[at..end]), not '0' <= text[end] <= '9'
  claim numeral.fraction_units(text[at..end])
    == (high * high_scale + octet.value_of(last.digits)) * low_scale

  octet.text_has_its_value(first.digits)
  octet.text_has_its_value(middle.digits)
  octet.text_has_its_value(last.digits)
  sixteen = octet.text_of(first.digits) + octet.text_of(middle.digits)
  places = sixteen + octet.text_of(last.digits)
  numeral.value_of_join(octet.text_of(first.digits), octet.text_of(middle.digits))
  numeral.value_of_join(sixteen, octet.text_of(last.digits))
  prove places[..end - at] == text[at..end]
  numeral.drop_trailing_zeros(places, end - at)
  pow10_of_sum(24 - (end - at), 16)
  prove pow10(16) == low_scale
}

proof fn pieces_spell(text: [u8], start: Int, whole_end: Int, end: Int, value: Number) {
  require 0 <= start <= whole_end <= end < text.size

  spec whole_start = start + Int(text[start] == '-')
  spec fraction_start = whole_end + Int(text[whole_end] == '.')

  require whole_start <= whole_end, fraction_start <= end
  require text[whole_end] == '.' or end == whole_end

  spec whole = text[whole_start..whole_end]
  spec fraction = text[fraction_start..end]
  spec size = numeral.value_of(whole) * numeral.one() + numeral.fraction_units(fraction)

  require numeral.is_digits(whole), numeral.is_digits(fraction)
  require fraction.size <= 24, 0 < whole.size + fraction.size <= 30
  require text[end] is not '0'..='9' | 'e' | 'E'
  require value.units() == if text[start] == '-' { -size } else { size }

  claim spells(text, start, end, value)

  found = Numeral {
    part: if text[whole_end] == '.' { :fraction } else { :whole },
    is_negative: text[start] == '-',
    whole,
    fraction,
  }

  numeral.plain_text_reads_back(found)
  numeral.plain_value(found)
}
