import ./number_helpers

fn decimal_text(value: number.Number) -> Text {
  units = number_helpers.units_of(value)
  digits = units.abs().decimal().pad_start(41, '0')
  fraction = digits.last_bytes(40).trim_end_chars("0")
  sign = if units.negative { "-" } else { "" }
  point = if fraction.is_empty() { "" } else { "." }
  "{sign}{digits.first_bytes(digits.size - 40)}{point}{fraction}"
}

fn Scanner.command_text(self) -> Text {
  var words: List<Text> = ["{Char(@letter.byte())}"]
  for slot in @letter.verb.first_slot..@letter.verb.end_slot {
    if @letter.verb is :arc and slot == command.endpoint {
      words.push("{Int(@operands.is_large_arc)} {Int(@operands.is_clockwise)}")
    }

    words.push(decimal_text(@operands.slots[slot]))
  }

  words.join(" ")
}

// Spells out the commands of a line, and then what was wrong with it, if anything.
fn scan_in_chunks(line: Str, chunk_size: Int) -> Text {
  var scanner = Scanner.new(), found = List<Text>(), start = 0

  // The blank lines give the fast path room to read the last number.
  input = line + "\n".repeat(plain_number.window_size)
  for chunk in input.bytes.chunks(chunk_size) {
    var at: Size = 0
    {
      while scanner.next(chunk, edit at) is some(event) {
        if event is :command { found.push(scanner.command_text()) }
      }
    } catch problem {
      name = match problem {
        Mistake(mistake) => mistake.name
        number.Unrepresentable(reason) => reason.name
      }

      found.push("{name} at {start + at}")
      break
    }

    start += chunk.size
  }

  found.join("; ")
}

// A chunk that's shorter than the fast path's window is read by the table alone.
fn scan(line: Str) -> Text {
  whole = scan_in_chunks(line, line.size + plain_number.window_size)
  for chunk_size in [1, 2, 7, plain_number.window_size + 1] {
    expect scan_in_chunks(line, chunk_size) == whole
  }

  whole
}

test "every command is read" {
  expect scan("") == ""
  expect scan(" M 1,2 L3 , 4\tH5 V6 z\r") == "M 1 2; L 3 4; H 5; V 6; z"
  expect scan("m1 2c1 2 3 4 5 6s1 2 3 4") == "m 1 2; c 1 2 3 4 5 6; s 1 2 3 4"
  expect scan("M1 2Q1 2 3 4T5 6ZZ") == "M 1 2; Q 1 2 3 4; T 5 6; Z; Z"
  expect scan("M1 2A3,4,5,0,1,6,7") == "M 1 2; A 3 4 5 0 1 6 7"
}

test "a letter that's left out repeats, and a move goes on with lines" {
  expect scan("M1 2 3 4,5 6h7 8") == "M 1 2; L 3 4; L 5 6; h 7; h 8"
  expect scan("m1 2-3 4") == "m 1 2; l -3 4"
}

test "numbers run together at a sign or a second point, and flags anywhere" {
  expect scan("M1-2+3.5.25.0-.5") == "M 1 -2; L 3.5 0.25; L 0 -0.5"
  expect scan("M5..5") == "M 5 0.5"
  expect scan("M0 0a1 1 0 011.5.5 1 1 0 10.5-1") == "M 0 0; a 1 1 0 0 1 1.5 0.5; a 1 1 0 1 0 0.5 -1"
}

// Whether each arc's flags ran together, which no cut into chunks may change.
fn joined_flags(arcs: Str) -> List<Bool> {
  var scanner = Scanner.new(), found = List<Bool>()
  input = "M0 0a{arcs}{"\n".repeat(plain_number.window_size)}"
  for chunk in input.bytes.chunks(each(1, 2, 1000)) {
    var at: Size = 0
    while scanner.next(chunk, edit at) is some(event) {
      if event is :command and scanner.letter.verb is :arc {
        found.push(scanner.operands.has_joined_flags)
      }
    }
  }

  found
}

test joined_flags {
  "5 5 0 0 1 9 9"                          => [false]
  "5,5,0,0,1,.5.5"                         => [false]
  "5 5 0 0\t1-9 9"                         => [false]
  "5 5 0 0 1+9 9"                          => [false]
  "5 5 0 01 9 9"                           => [true]
  "5 5 0 0 19 9"                           => [true]
  "5 5 0 0 1.5.5"                          => [true]
  "5 5 0 019 9 5 5 0 0 1 9 9 5 5 0 01-9 9" => [true, false, true]
}

test "exponents are exact" {
  expect scan("M1e3 1.5E-2 1e+1.5 1.e1-.1e1") == "M 1000 0.015; L 10 0.5; L 10 -1"
  expect scan("M6.12323e-17 0e99") == "M 0.0000000000000000612323 0"
}

test "any count of zeros may pad a number" {
  zeros = "0".repeat(100)
  expect scan("M{zeros}1.5{zeros}-0") == "M 1.5 0"
  expect scan("M1{zeros}e-100 .{zeros}1e{zeros}101") == "M 1 1"
}

test "the longest number keeps every digit" {
  longest = "19999999999.9999999999999999999999999999999999999999"
  expect scan("m{longest}-{longest}000") == "m {longest} -{longest}"
}

test scan {
  "L1 2"                     => "no_first_move at 0"
  "M1 2#"                    => "M 1 2; unexpected_byte at 4"
  "M1"                       => "expected_number at 2"
  "M1L2 3"                   => "expected_number at 2"
  "M,1 2"                    => "expected_number at 1"
  "M1,,2"                    => "expected_number at 3"
  "M1 2,"                    => "M 1 2; expected_number at 5"
  "M1 2 3"                   => "M 1 2; expected_number at 6"
  "M1 2z3 4"                 => "M 1 2; z; expected_command at 5"
  "M- 1 2"                   => "expected_digit at 2"
  "M. 2"                     => "expected_digit at 2"
  "M1e 2"                    => "expected_digit at 3"
  "M1e- 2"                   => "expected_digit at 4"
  "M0 0a1 1 0 2 0 1 1"       => "M 0 0; expected_flag at 11"
  "M0 0a1 1 0 0.0 0 1 1"     => "M 0 0; expected_flag at 12"
  "M2e10 0"                  => "too_large at 5"
  "M1e-41 0"                 => "too_precise at 6"
  "M1e9999999999999999999 0" => "too_many_digits at 21"
}

test "a digit that there's no room for is refused" {
  expect scan("M1.{"0".repeat(56)}1 0") == "too_many_digits at 59"
}

test "the fast path agrees with the table on any count of digits" {
  digits = "918273645091827364509182736450"
  for whole_count in 0..=12 {
    for places in 0..=26 {
      for sign in ["", "-"] {
        _ = scan(
          "M0 {sign}{digits[..whole_count]}.{digits[..places]}.5 {sign}{digits[..whole_count]}"
        )
      }
    }
  }
}

test "the fast path agrees with the table on any character in or around a number" {
  path = "M1.5,-23.123456789 4 5"
  for at in 1..path.size {
    for code in 0..256 { _ = scan("{path[..at]}{Char(u8(code))}{path[at..]}") }
  }
}
