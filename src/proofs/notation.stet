part of notation

pub proof fn read_join(reader: Reader, a: [u8], b: [u8]) {
  claim reader.read(a + b) == if reader.read(a) is some(middle) { middle.read(b) } else { none }

  if b.size > 0 { read_join(reader, a, b[..b.size - 1]) }
}

// A reader that expects a number goes through the text of one just as a numeral does.
pub proof fn read_number(reader: Reader, text: [u8], found: Numeral) {
  require reader.letter is not none, reader.numeral == Numeral {}, not reader.expects_flag()
  require text.size > 0, Numeral {}.read(text) == found
  require found.digits().size <= 52, numeral.value_of(found.exponent) < 100
  claim reader.read(text) == Reader { ..reader, numeral: found }

  start = text[..text.size - 1]
  if start.size > 0 and Numeral {}.read(start) is some(shorter) {
    read_number(reader, start, shorter)
    prove shorter.part is not :start
  }
}

// Takes one byte from the front of what's left to read.
pub proof fn read_first(reader: Reader, text: [u8], at: Int) {
  require 0 <= at < text.size
  claim reader.read(text[at..])
    == if reader.then(text[at]) is some(next) { next.read(text[at + 1..]) } else { none }
}

// A number may be ended early if the next byte is known not to be part of it.
pub proof fn end_early(reader: Reader, text: [u8], at: Int) {
  require 0 <= at < text.size, reader.numeral.part is not :start
  require reader.numeral.then(text[at]) is none
  claim reader.read(text[at..])
    == if reader.end_number() is some(next) { next.read(text[at..]) } else { none }

  read_first(reader, text, at)
  if reader.end_number() is some(next) { read_first(next, text, at) }
}

pub proof fn counts_lines(text: [u8]) {
  claim if Reader {}.read(text) is some(reader) {
    reader.items.count_of(:end_of_path) == text.count_of('\n')
  }

  if text.size > 0 {
    counts_lines(text[..text.size - 1])
    if Reader {}.read(text[..text.size - 1]) is some(earlier) {
      counts_line(earlier, text[text.size - 1])
    }
  }
}

proof fn counts_line(reader: Reader, byte: u8) {
  claim if reader.then(byte) is some(next) {
    next.items.count_of(:end_of_path) == reader.items.count_of(:end_of_path) + Int(byte == '\n')
  }
}

// The notation has none of the bytes that would end or break an attribute's value.
pub proof fn has_no_markup(text: [u8]) {
  require Reader {}.read(text) is not none
  claim every byte in text { byte is not '"' | '\'' | '&' | 0 }

  if text.size > 0 { has_no_markup(text[..text.size - 1]) }
}
