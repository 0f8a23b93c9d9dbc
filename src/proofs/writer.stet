part of writer

// Whether a reader of the text is at `expected`, once it has ended the number that `tail`
// describes.
spec fn reads_as(text: [u8], tail: Tail, expected: Reader) -> Bool {
  opaque
  Reader {}.read(text) is some(reader)
    and reader.end_number() == expected
    and expected.numeral == Numeral {}
    and match tail {
      :open => reader.numeral.part is :start
      :whole | :hundreds => reader.numeral.part is :whole
      :fraction => reader.numeral.part is :fraction | :exponent
    }
}

// Whether it reads the same with `e2` for its last two bytes.
spec fn can_end_in_e2(text: [u8], expected: Reader) -> Bool {
  text.size >= 2 and reads_as(text[..text.size - 2] + ['e', '2'], :fraction, expected)
}

// A byte that can't be part of the last number ends it.
proof fn add_byte(text: [u8], tail: Tail, expected: Reader, byte: u8) {
  require reads_as(text, tail, expected)
  require tail is :open or byte is not '0'..='9' | 'e' | 'E'
  require tail is not :whole | :hundreds or byte != '.'
  claim Reader {}.read(text + [byte]) == expected.start_with(byte)
}

proof fn add_letter(text: [u8], tail: Tail, expected: Reader, letter: Letter) {
  require reads_as(text, tail, expected), expected.begin(letter) is not none
  claim expected.begin(letter) is some(next) and reads_as(text + [letter.byte()], :open, next)
}

proof fn add_flags(text: [u8], tail: Tail, expected: Reader, operands: Operands, spacing: Spacing) {
  require reads_as(text, tail, expected), expected.expects_flag(), expected.values.size == 3

  spec (first, second) = (operands.is_large_arc, operands.is_clockwise)
  spec next = Reader {
    ..expected,
    values: expected.values + [Int(first), Int(second)],
    mark: :nothing,
  }

  claim reads_as(text + flags_text(operands, spacing), :open, next)

  add_byte(text, tail, expected, ' ')
  to_first = text + [' '] + ['0' + u8(first)]
  prove Reader {}.read(to_first) == expected.add(Int(first))
  if spacing is :apart {
    prove Reader {}.read(to_first + [' ']) == expected.add(Int(first))
    to_second = to_first + [' '] + ['0' + u8(second)]
    prove Reader {}.read(to_second) == next
    prove Reader {}.read(to_second + [' ']) == next
  }
}

// Nothing that this number's text starts with can be part of the last number.
proof fn add_text(text: [u8], tail: Tail, expected: Reader, added: Numeral, value: Int) {
  require reads_as(text, tail, expected), expected.letter is not none, not expected.expects_flag()
  require added.is_tidy(), added.units() == value, added.digits().size <= 52
  require tail is :open or added.is_negative or (tail is :fraction and added.whole.size == 0)

  spec next_tail = if added.part is :whole { Tail.whole } else { :fraction }
  claim expected.add(value) is some(next) and reads_as(text + added.tidy_text(), next_tail, next)

  word = added.tidy_text()
  numeral.tidy_text_reads_back(added)
  notation.read_number(expected, word, added)
  add_byte(text, tail, expected, word[0])
  prove expected.read([word[0]]) == expected.start_with(word[0])
  notation.read_join(expected, [word[0]], word[1..])
  notation.read_join(Reader {}, text + [word[0]], word[1..])
}

proof fn add_number(text: [u8], tail: Tail, expected: Reader, word: Spelling, value: Int) {
  require reads_as(text, tail, expected), expected.letter is not none, not expected.expects_flag()
  require tail is not :hundreds, word.numeral().is_tidy(), word.numeral().units() == value

  spec before = joint(tail, word.lead())
  spec longer = text + before.text() + word.numeral().tidy_text()
  claim expected.add(value) is some(next) and reads_as(longer, tail_after(before, word), next)

  if before is :nothing {
    add_text(text, tail, expected, word.numeral(), value)
  } else if before is :space {
    add_text(text + [' '], :open, expected, word.numeral(), value)
  } else {
    zero = Numeral { part: :fraction, fraction: ['0'] }
    add_text(text, tail, expected, zero, 0)
  }
}

proof fn add_hundreds(text: [u8], tail: Tail, expected: Reader, word: Spelling, value: Int) {
  require reads_as(text, tail, expected), expected.letter is not none, not expected.expects_flag()
  require tail is not :hundreds, word.numeral().is_tidy(), word.numeral().units() == value
  require word.is_hundreds()

  spec before = joint(tail, word.lead())
  spec longer = text + before.text() + word.numeral().tidy_text()
  claim expected.add(value) is some(next) and can_end_in_e2(longer, next)
  claim word.numeral().tidy_text().size >= 2

  short = word.numeral().with_zeros_as_exponent(2)
  numeral.round_has_its_value(word.numeral(), 2)
  numeral.e2_replaces_zeros(text + before.text(), word.numeral())
  if before is :nothing {
    add_text(text, tail, expected, short, value)
  } else {
    add_text(text + [' '], :open, expected, short, value)
  }
}

spec fn Joint.text(self) -> [u8] {
  if self is :nothing { [] } else { [@byte] }
}

// Whether the reader has had `items`, and then this many of a command's operands.
spec fn is_partway(reader: Reader, items: [Item], written: notation.Command, count: Int) -> Bool {
  if count == written.values.size {
    return reader == Reader { items }.complete(written.letter, written.values)
  }

  0 <= count < written.values.size
    and reader == Reader {
      items,
      letter: written.letter,
      values: written.values[..count],
      mark: reader.mark,
    }
}
