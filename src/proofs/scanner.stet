part of scanner

spec fn is_in_command(state: State) -> Bool { state is not :path_start | :closed | :complete }

spec fn is_at_flag(state: State) -> Bool { state is :before_flag | :between_flags }

// Whether the digits that are kept, and the zeros that there was no room for, are the text's.
spec fn PendingNumber.has_digits_of(self, text: numeral.Numeral) -> Bool {
  zeros = @shift + text.fraction.size
  (zeros == 0 or (zeros > 0 and @digits.is_full()))
    and numeral.is_digits(text.digits())
    and numeral.value_of(text.digits()) == @digits.value() * pow10(zeros)
}

spec fn PendingNumber.stands_for(self, text: numeral.Numeral, state: State) -> Bool {
  has_digits = text.digits().size > 0
  is_before_exponent = text.exponent.size == 0 and not text.is_exponent_negative
  @has_digits_of(text)
    and @is_negative == text.is_negative
    and @is_exponent_negative == text.is_exponent_negative
    and @exponent == numeral.value_of(text.exponent)
    and match state {
      :sign | :whole => text.part is :whole
        and text.fraction.size == 0
        and has_digits == (state is :whole)
        and is_before_exponent
      :bare_point | :fraction =>
        text.part is :fraction and has_digits == (state is :fraction) and is_before_exponent
      :exponent_mark => text.part is :exponent_mark and has_digits and is_before_exponent
      :exponent_sign | :exponent =>
        text.part is :exponent and has_digits and (text.exponent.size > 0) == (state is :exponent)
      else => text == numeral.Numeral {} and self == PendingNumber {}
    }
}

// Whether the command that's being read is the reader's, and has got as far.
spec fn Scanner.has_operands_of(self, reader: Reader) -> Bool {
  verb = @letter.verb
  flags = if is_at_flag(@state) { Int(@has_first_flag) } else { 2 }
  reader.letter == @letter
    and (verb is :move or not notation.is_path_start(reader.items))
    and verb.first_slot <= @slot < verb.end_slot
    and is_at_flag(@state) == reader.expects_flag()
    and (not is_at_flag(@state) or @slot == command.endpoint)
    and reader.values.size
      == @slot
        - verb.first_slot
        + if verb is :arc and @slot >= command.endpoint { flags } else { 0 }
    and every i in 0..reader.values.size { reader.values[i] == @operands.value(verb, i) }
}

spec fn Scanner.has_place_of(self, reader: Reader) -> Bool {
  items = reader.items
  (is_at_flag(@state) or not @has_first_flag) and match @state {
    :path_start => reader == Reader { items } and notation.is_path_start(items)
    :closed => reader == Reader { items } and not notation.is_path_start(items)
    :complete => reader == Reader { items, letter: notation.repeated(@letter) }
      and @letter.verb is not :close
      and not notation.is_path_start(items)
    :before_number | :before_flag => @has_operands_of(reader) and reader.mark is not :nothing
    :between_numbers | :between_flags => @has_operands_of(reader) and reader.mark is :nothing
    else => @has_operands_of(reader)
  }
}

spec fn Scanner.agrees_with(self, reader: Reader) -> Bool {
  @has_place_of(reader) and @pending.stands_for(reader.numeral, @state)
}

// Just after `repeat`, which is only right if the next byte isn't a letter or a newline.
spec fn Scanner.has_just_repeated(self) -> Bool {
  @state is :between_numbers and @slot == @letter.verb.first_slot
}

spec fn Scanner.may_meet(self, byte: u8) -> Bool {
  not @has_just_repeated()
    or (byte is not ' ' | '\t' | '\r' | '\n' and notation.letter_of(byte) is none)
}

// A byte can end a number, then repeat a letter, and then has to be passed.
spec fn rereads_left(state: State) -> Int {
  if state is :whole | :fraction | :exponent { 2 } else { Int(state is :complete) }
}

pub spec fn Scanner.work_left(self, chunk: [u8], at: Int) -> Int {
  3 * (chunk.size - at) + rereads_left(@state)
}

spec fn is_row(row: [Action; 256], state: State, count: Int) -> Bool {
  every byte in 0..256 {
    byte >= count or row[byte] == rule(state, class_of(u8(byte)))
  }
}

proof fn letters_agree(byte: u8) {
  claim command.letter_of(byte) == notation.letter_of(byte),
    letters[byte] == notation.letter_of(byte)
}

proof fn add_digit_to(kept: PendingNumber, text: numeral.Numeral, byte: u8) {
  require kept.has_digits_of(text), '0' <= byte <= '9'

  spec longer = text.digits() + [byte]
  spec zeros = kept.shift + text.fraction.size
  claim numeral.is_digits(longer)
  claim if not kept.digits.is_full() {
    numeral.value_of(longer) == kept.digits.value() * 10 + (byte - '0')
  } else {
    numeral.value_of(longer) == kept.digits.value() * pow10(zeros + 1) + (byte - '0')
      and numeral.value_of(longer) >= 1_000_000_000_000 * numeral.one()
      and longer.size > 52
  }

  numeral.value_fits(longer)
  if longer.size <= 52 { pow10_grows(longer.size, 52) }
}

proof fn has_its_value(kept: PendingNumber, text: numeral.Numeral, state: State) {
  require kept.stands_for(text, state), state is :whole | :fraction | :exponent

  spec exponent = if kept.is_exponent_negative { -kept.exponent } else { kept.exponent }
  claim text.units()
    == match number.shifted(kept.digits.value(), kept.shift + exponent + number.max_places) {
      some(size) if not number.is_too_large(size) =>
        some(if kept.is_negative { -size } else { size })
      else => none
    }

  places = text.fraction.size
  numeral.shifted_left(
    kept.digits.value(),
    kept.shift + places,
    exponent - places + number.max_places,
  )
}

// The fast path skips a separator and a number, and leaves the reader as the bytes would have.
proof fn skip_number(reader: Reader, text: [u8], at: Int, start: Int, end: Int, value: Number) {
  require 0 <= at, at + plain_number.window_size <= text.size
  require plain_number.spells(text[at..at + plain_number.window_size], start, end, value)
  require reader.letter is not none, reader.numeral == numeral.Numeral {}, not reader.expects_flag()
  require start == 0
    or (start == 1 and (text[at] == ' ' or (text[at] == ',' and reader.mark is :nothing)))
  claim reader.add(value.units()) is some(next)
    and reader.read(text[at..]) == next.read(text[at + end..])

  word = text[at + start..at + end]
  ready = if start == 1 and text[at] == ',' { Reader { ..reader, mark: :comma } } else { reader }
  notation.read_first(reader, text, at)
  if numeral.Numeral {}.read(word) is some(found) {
    notation.read_number(ready, word, found)
    notation.read_join(ready, word, text[at + end..])
    notation.end_early(Reader { ..ready, numeral: found }, text, at + end)
  }
}
