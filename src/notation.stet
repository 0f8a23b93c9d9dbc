// What commands a text spells, read a byte at a time. Only claims use this. It takes the names of
// the commands from the program, and none of its tables.

part proofs/notation

import ./command { Letter, Verb }
import ./numeral { Numeral }

// A number's value is in units of the 40th place, and a flag's is 0 or 1.
pub spec data Command { letter: Letter, values: List<Int> }

pub spec type Item = command(Command) | end_of_path

pub spec fn letter_of(byte: u8) -> Letter? {
  verb: Verb = match byte {
    'M' | 'm' => :move
    'L' | 'l' => :line
    'H' | 'h' => :horizontal
    'V' | 'v' => :vertical
    'C' | 'c' => :cubic
    'S' | 's' => :smooth_cubic
    'Q' | 'q' => :quadratic
    'T' | 't' => :smooth_quadratic
    'A' | 'a' => :arc
    'Z' | 'z' => :close
    else => return none
  }

  Letter { verb, is_relative: byte >= 'a' }
}

pub spec fn operand_count(verb: Verb) -> Int {
  match verb {
    :close => 0
    :horizontal | :vertical => 1
    :move | :line | :smooth_quadratic => 2
    :smooth_cubic | :quadratic => 4
    :cubic => 6
    :arc => 7
  }
}

// The letter that a reader supplies if more operands follow this command.
pub spec fn repeated(letter: Letter) -> Letter? {
  if letter.verb is :close { return none }
  if letter.verb is :move { Letter { ..letter, verb: :line } } else { letter }
}

pub spec fn is_path_start(items: [Item]) -> Bool { items.last() is not some(:command(_)) }

// A letter or a comma that no operand has followed yet.
pub spec type Mark = nothing | letter | comma

// What's known partway through a text. Its methods return none if the text has to be refused.
pub spec data Reader {
  items: List<Item> = [],
  letter: Letter? = none,  // of the command that the next operand belongs to
  values: List<Int> = [],  // that command's operands so far
  mark: Mark = :nothing,
  numeral: Numeral = Numeral {},  // a number that the next byte may still be part of
}

pub spec fn Reader.read(self, text: [u8]) -> Reader? {
  last = text.last() else return self
  (try @read(text[..text.size - 1])).then(last)
}

pub spec fn Reader.then(self, byte: u8) -> Reader? {
  if @numeral.part is not :start and @numeral.then(byte) is some(longer) {
    return if longer.is_overlong() { none } else { Reader { ..self, numeral: longer } }
  }

  (try @end_number()).start_with(byte)
}

pub spec fn Reader.end_number(self) -> Reader? {
  if @numeral.part is :start { self } else { @add(try @numeral.units()) }
}

pub spec fn Reader.start_with(self, byte: u8) -> Reader? {
  if byte is ' ' | '\t' | '\r' { return self }
  if byte == '\n' { return @end_path() }
  if letter_of(byte) is some(letter) { return @begin(letter) }

  if @letter is none { return none }
  if byte == ',' {
    return if @mark is :nothing { Reader { ..self, mark: :comma } } else { none }
  }

  if @expects_flag() {
    return if byte is '0' | '1' { @add(byte - '0') } else { none }
  }

  Reader { ..self, numeral: try Numeral {}.then(byte) }
}

pub spec fn Reader.is_between_commands(self) -> Bool { @values.size == 0 and @mark is :nothing }

pub spec fn Reader.expects_flag(self) -> Bool {
  @letter is some(letter) and letter.verb is :arc and 3 <= @values.size <= 4
}

pub spec fn Reader.end_path(self) -> Reader? {
  if @is_between_commands() { Reader { items: @items + [:end_of_path] } } else { none }
}

pub spec fn Reader.begin(self, letter: Letter) -> Reader? {
  if not @is_between_commands() { return none }
  if is_path_start(@items) and letter.verb is not :move { return none }
  if letter.verb is :close { return @complete(letter, []) }
  Reader { items: @items, letter, mark: :letter }
}

pub spec fn Reader.add(self, value: Int) -> Reader? {
  letter = try @letter
  values = @values + [value]
  if values.size == operand_count(letter.verb) { return @complete(letter, values) }
  Reader { items: @items, letter, values }
}

pub spec fn Reader.complete(self, letter: Letter, values: [Int]) -> Reader {
  Reader { items: @items + [:command(Command { letter, values })], letter: repeated(letter) }
}
