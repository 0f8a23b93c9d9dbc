import ./number { Number }
import ./number_helpers
import ./scanner { Scanner }

// Writes the same commands again.
fn respell(path: Str, spacing: Spacing = :joined) -> Text {
  var reader = Scanner.new(), writer = Writer.new(), at: Size = 0
  while reader.next("{path}\n", edit at) is some(:command) {
    writer.write(reader.letter, reader.operands, spacing)
  }

  writer.bytes().utf8_lossy()
}

test respell {
  "M +01.50, 2.0 L 3 4 L 5 6"                   => "M1.5 2 3 4 5 6"
  "M 1 2 M 3 4 l 5 6 z z"                       => "M1 2M3 4l5 6zz"
  "m 1 -2 l -3 -0"                              => "m1-2-3 0"
  "M 1.5 0.5 L 1 0.5"                           => "M1.5.5 1 .5"
  "M 0.5 0 L 0 0.5"                             => "M.5.0.0.5"
  "M 1 0 L 0.5 0"                               => "M1 0 .5.0"
  "M 0 0 a 1 1 0.5 0 1 0 0.5 a 1 1 0 1 0 0.5 0" => "M0 0a1 1 .5 010 .5 1 1 0 10.5.0"
}

test "an exponent is written where it saves a byte, counting the separator" {
  expect respell("M 1000 -0.00012") == "M1e3-12e-5"
  expect respell("M 100 1200") == "M100 1200"
  expect respell("M 0.001 0.0001") == "M.001.0001"
  expect respell("M 0.0001 -0.0001") == "M1e-4-1e-4"
  expect respell("M 0.0001234567 0.00001234567") == "M.0001234567.1234567e-4"
  expect respell("M 1000 0.5") == "M1e3.5"
}

test "of two exponents that are as short, it takes the one with no point and no padding" {
  expect respell("M .1e-9 1e-10") == "M1e-10.1e-9"
  expect respell("M .5 .1e-4 L .1e-10 -.1e-9") == "M.5 1e-5 1e-11-1e-10"
  expect respell("m .5 .1e4 l 10e9 1") == "m.5 1e3 1e10 1"
}

test "hundreds take an exponent only to let a point or a zero run on" {
  expect respell("M -1200 .5") == "M-12e2.5"
  expect respell("M 100 0 L 0 .5") == "M1e2.0.0.5"
  expect respell("M 1 100 L .5 100 L 1e-10 100") == "M1 1e2.5 1e2.1e-9 100"
  expect respell("M 100 -.5 L 100 .0001 L 100 1.5") == "M100-.5 100 1e-4 100 1.5"
  expect respell("M 1 100 h .5 a 1 1 100 0 1 .5 1") == "M1 100h.5a1 1 100 01.5 1"
}

test "flags that are apart have a space after each, unless a minus sign comes next" {
  expect respell("M0 0a5 5 0 019 9", :apart) == "M0 0a5 5 0 0 1 9 9"
  expect respell("M0 0a2 2 0 01.5.5", :apart) == "M0 0a2 2 0 0 1 .5.5"
  expect respell("M0 0a5 5 0 10-9 .5", :apart) == "M0 0a5 5 0 1 0-9 .5"
  expect respell("M0 0a5 5 0 10-1e-40.5", :apart) == "M0 0a5 5 0 1 0-1e-40.5"
  expect respell("M0 0a5 5 .5 00-0 .5", :apart) == "M0 0a5 5 .5 0 0 0 .5"
  expect respell("M0 0a5 5 100 00.0001.5", :apart) == "M0 0a5 5 100 0 0 1e-4.5"
}

// Each kind of number that the separators depend on.
table Sample   | digits: Int | exponent: Int {
  zero         | 0           | 0
  one          | 1           | 0
  ten          | 1           | 1
  hundred      | 1           | 2
  thousand     | 1           | 3
  fourth_place | 1           | -4
  tenth_place  | 1           | -10
  half         | 5           | -1
  tiny         | 1           | -40
  mixed        | 15          | -1
  minus_one    | -1          | 0
  minus_half   | -5          | -1
}

fn Sample.value(self) -> Number { number_helpers.decimal(@digits, @exponent) }

data Written {
  letter: Letter,
  samples: [Sample; 6],
  is_large_arc: Bool,
  is_clockwise: Bool,
  has_joined_flags: Bool,
}

fn Written.operands(self) -> Operands {
  var operands = Operands {
    is_large_arc: @is_large_arc,
    is_clockwise: @is_clockwise,
    has_joined_flags: @has_joined_flags,
  }

  for slot, sample in @samples { operands.slots[slot] = sample.value() }
  operands
}

test "what's written reads back the same, and is as long as it measured" (
  commands: List<Written>,
  spacing: Spacing,
) {
  var writer = Writer.new()
  writer.write(Letter { verb: :move, is_relative: false }, Operands {}, spacing)
  for written in commands {
    is_implied = writer.implied == written.letter
    tail = if is_implied { writer.tail } else { :open }
    extent = measure(written.letter.verb, written.operands(), tail, spacing)
    size_before = writer.bytes().size
    writer.write(written.letter, written.operands(), spacing)
    expect writer.bytes().size - size_before == Int(not is_implied) + extent.size
    expect writer.tail == extent.tail
  }

  writer.end_path()
  var reader = Scanner.new(), at: Size = 0
  expect reader.next(writer.bytes(), edit at) == :command
  for written in commands {
    verb = written.letter.verb
    expect reader.next(writer.bytes(), edit at) == :command
    expect reader.letter == written.letter
    for slot in verb.first_slot..verb.end_slot {
      expect reader.operands.slots[slot] == written.samples[slot].value()
    }

    if verb is :arc {
      expect reader.operands.is_large_arc == written.is_large_arc
      expect reader.operands.is_clockwise == written.is_clockwise
    }
  }

  expect reader.next(writer.bytes(), edit at) == :end_of_path
}
