import big { Integer }
import random
import ./chooser
import ./feeder { Feeder, shorten_paths }
import ./model { Stroke }
import ./random_path { Grid, draw_path }
import ./speller { Style }

fn shorten(input: Str) -> Text { shorten_paths(input, each(1, 5, 1000)) }

test "each line is a path of its own" {
  expect shorten("M 50 50 L 51 51\nm 1 1 l 1 1\n") == "m50 50 1 1\nm1 1 1 1\n"
  expect shorten("M0 0L5 5\nM100 100L101 101\n") == "M0 0 5 5\nm100 100 1 1\n"
}

test "blank lines stay, and no newline is added" {
  (input, output) = each(("", ""), (" ", ""), ("\n \r\nM 1 1\r\nM 2 2", "\n\nM1 1\nM2 2"))
  expect shorten(input) == output
}

test "a path with exponents doesn't get longer" {
  path = each("M1e-7 1e9", "M1e2.5", "M.5.1e-9")
  expect shorten(path) == path
}

test "a number has an exponent where that's shorter, whether or not the input's did" {
  expect shorten("M1000 100\nM.001 -0.00012\nM1.2E+04 1.2E+03\nM100 .5\nM.5 1e-4\n")
    == "M1e3 100\nM.001-12e-5\nM12e3 1200\nM1e2.5\nM.5.0001\n"
}

test "a script's near-zero is kept, and doesn't stop the run" {
  expect shorten("M3.061616997868383e-15,-50A50,50,0,0,1,50,0L0,0Z\nM 1,2\n")
    == "M3061616997868383e-30-50A50 50 0 0150 0H0Z\nM1 2\n"
}

test "the 40th place counts, in a number, an offset and an implied control point" {
  longest = "M1e-40 9999999999.{"9".repeat(40)}"
  (input, output) = each(
    (longest, longest),
    ("M1 1H1.{"0".repeat(39)}1", "M1 1h1e-40"),
    ("M-9-9Q-1e-40-5 0 0Q1e-40 5 9 9", "M-9-9Q-1e-40-5 0 0T9 9"),
    ("M-9-9Q-1e-40-5 0 0Q0 5 9 9", "M-9-9Q-1e-40-5 0 0 0 5 9 9"),
  )
  expect shorten(input) == output
}

test "a refusal has its line and column" {
  expect shorten("M0 0\n\nM1 1 L2 x\n") fails Refusal { line: 3, column: 9, .. }
}

test "input that stops in the middle of a command is refused" {
  expect shorten("M0 0L1") fails Refusal { line: 1, column: 7, reason: "expected a number" }
}

test "a long path is passed on before it ends" {
  var feeder = Feeder.new(:paths)
  chunk = "h1.2345678v1.2345678".repeat(500)
  feeder.feed("M100 100")
  for _ in 0..20 {
    feeder.feed(chunk)
    expect feeder.stream is :lines(lines) and lines.draft.writer.bytes().size <= max_held_bytes
  }

  expect feeder.output.size > 100_000
}

test "a long path is passed on in whole commands, and hundreds can still take an exponent" {
  var feeder = Feeder.new(:paths)
  start = "M1234 1234{"h1v1".repeat(max_held_bytes / 4)}"
  feeder.feed("{start}h100 ")
  expect feeder.output.utf8_lossy() == start

  (rest, end) = each(("h.5", "h1e2.5"), ("h5", "h100 5"), ("", "h100"))
  feeder.feed(rest)
  feeder.finish()
  expect feeder.output.utf8_lossy() == start + end
}

test "none of a refused path is passed on, up to 64 KB of output" {
  var feeder = Feeder.new(:paths)
  feeder.feed("M1 1\nM100 100")
  for _ in 0..(65_536 - "M100 100".size) / 4 { feeder.feed("h1v1 ") }

  expect feeder.feed("#") fails Refusal { line: 2, .. }
  expect feeder.output.utf8_lossy() == "M1 1\n"
}

test "the output draws the same points, and no spelling is shorter" (seed: Int, grid: Grid) {
  var rng = random.new(seed)
  for count in [2, 5, 9, chooser.lookahead] {
    strokes = draw_path(edit rng, grid, count)
    output = shorten_paths(speller.loose_text(edit rng, strokes), 1 + rng.below(200))
    expect model.read_path(output) == strokes
    expect output.size == model.shortest_text(strokes).size
    expect shorten_paths(output, 1000) == output
  }
}

test "a long path that's already as short as can be stays so" (seed: Int, grid: Grid) {
  var rng = random.new(seed)
  strokes = draw_path(edit rng, grid, 3 * chooser.lookahead)
  shortest = model.shortest_text(strokes)
  output = shorten_paths(shortest, 1000)
  expect model.read_path(output) == strokes
  expect output.size == shortest.size
}

test "commas, signs, padding and exponents change nothing" (seed: Int, grid: Grid, style: Style) {
  var rng = random.new(seed)
  for count in [1, 4, 12] {
    check_path(edit rng, draw_path(edit rng, grid, count), style)
  }
}

fn check_path(edit rng: random.Rng, strokes: [Stroke], style: Style) {
  input = speller.any_text(edit rng, strokes, style)
  output = shorten_paths(input, 1 + rng.below(200))
  expect model.read_path(output) == strokes
  expect output.size == model.shortest_text(strokes).size
  expect output.size <= input.size
  check_exponents(output)
}

// Each exponent saves a byte over the plain decimal, counting the space that `.5` or `.0` would
// need.
fn check_exponents(output: Str) {
  var words = List<model.Word>()
  _ = model.read_words(output, word => words.push(word))
  for index, word in words {
    if not output[word.start..word.end].has('e') { continue }

    plain = model.number_text(word.value)
    var saved = plain.size - (word.end - word.start)
    if plain[0] == '.' and output[word.start - 1] == ' ' {
      before = words[index - 1]
      saved -= Int(not model.takes_point(output[before.start..before.end]))
    }

    saved += Int(output.get(word.end) == '.' and model.takes_point(plain))
    expect saved > 0
  }
}

test "a number of any size is as short as can be, whatever is on either side" {
  neighbors = [0, 5, -10, 10, 1000].map(tenths => model.decimal(tenths, -1))
  digits = each(1, -1, 12, 123_456, 1_234_567, 12_345_678_901)
  for exponent in -model.max_places..=10 - digits.abs().text().size {
    value = model.decimal(digits, exponent)
    for before in neighbors {
      for after in neighbors {
        strokes = [
          Stroke { kind: 'M', shape: [], points: [before, value] },
          Stroke { kind: 'L', shape: [], points: [after, model.decimal(25, -2)] },
        ]
        shortest = model.shortest_text(strokes)
        output = shorten_paths(shortest, 1000)
        expect model.read_path(output) == strokes[..]
        expect output.size == shortest.size
        check_exponents(output)
      }
    }
  }
}

test "any 17 digits are kept, down to 1e-24 and beside any other number" (seed: Int, style: Style) {
  var rng = random.new(seed), strokes = List<Stroke>()
  for letter in "MLcSAqTlHvZ".bytes {
    phrase = model.phrase_with(letter, () => {
      digits = 10.pow(16) + rng.below(9 * 10.pow(16))
      model.decimal(digits * (1 - 2 * rng.below(2)), rng.below(32) - 24 - 16)
    })

    strokes.push(model.stroke_after(strokes, phrase))
  }

  check_path(edit rng, strokes, style)
}

test "a number can have 40 places after any whole part, and is told so if it has more" {
  whole = each("", "-") + "9".repeat(each(0..=10))
  for places in 1..=60 {
    path = "M{whole}.{"9".repeat(places)}-1"
    outcome = shorten_paths(path, 1000) catch refusal { refusal.reason }
    expect if places <= 40 { outcome == path } else { outcome.contains("40 decimal places") }
  }
}

// Nearly every stroke has two shortest spellings, so that the lookahead often runs out.
fn draw_tied_path(edit rng: random.Rng, count: Int) -> List<Stroke> {
  letters = ["HV", "L", "LHVM", "LHVMTS"][rng.below(4)]
  exponent = rng.below(9) - 5
  var strokes = List<Stroke>()
  while strokes.size < count {
    letter = if strokes.is_empty() { 'M' } else { letters[rng.below(letters.size)] }
    phrase = model.phrase_with(letter, () => model.decimal(rng.below(13) - 6, exponent))
    stroke = model.stroke_after(strokes, phrase)
    sizes = model.phrases_after(strokes, stroke).map(form => form.short_size()).sorted()
    if sizes[0] == sizes[1] or rng.below(100) == 0 { strokes.push(stroke) }
  }

  strokes
}

test "runs of ties lose no move, cost at most a byte each, and lengthen nothing" (seed: Int) {
  var rng = random.new(seed)
  runs = 3
  strokes = draw_tied_path(edit rng, runs * chooser.lookahead + 2)
  shortest = model.shortest_text(strokes)
  for input in [shortest, speller.any_text(edit rng, strokes, :tidy)] {
    output = shorten_paths(input, 1000)
    expect model.read_path(output) == strokes
    expect output.size <= min(input.size, shortest.size + runs)
    expect shorten_paths(output, 1000) == output
  }
}

// Every coordinate and offset is one digit, which needs a letter or a space whatever it follows. So
// each stroke is a tie, and which way it goes makes no difference to the next.
fn draw_loose_ties(edit rng: random.Rng, count: Int) -> List<Stroke> {
  letters = ["H", "L", "T", "LHVMTSZ"][rng.below(4)]
  var strokes = List<Stroke>()
  for index in 0..count {
    letter = if index == 0 { 'M' } else { letters[rng.below(letters.size)] }
    phrase = model.phrase_with(letter, () => model.decimal(index * 10 / count))
    strokes.push(model.stroke_after(strokes, phrase))
  }

  strokes
}

test "a few strokes get their shortest spelling, however many ties come first" (seed: Int) {
  var rng = random.new(seed)
  for count in chooser.lookahead - 4..=2 * chooser.lookahead {
    var strokes = draw_loose_ties(edit rng, count)
    letter = "hvlt"[rng.below(4)]
    for _ in 0..4 {
      phrase = model.phrase_with(letter, () => model.decimal(rng.below(30) - 20))
      strokes.push(model.stroke_after(strokes, phrase))
    }

    check_path(edit rng, strokes, :tidy)
  }
}

// A multiple of 5 billion, or a step away from one, so that sums and mirror images are too.
fn draw_near_limit(edit rng: random.Rng) -> Integer {
  exponents = [-model.max_places, -24, -8, 0]
  step = model.decimal([-1, 0, 0, 0, 1][rng.below(5)], exponents[rng.below(exponents.size)])
  multiple = model.decimal([0, 5, 10, 10, 10, 20][rng.below(6)], 9)
  multiple.add(step).mul_int(1 - 2 * rng.below(2))
}

fn Stroke.is_in_range(self) -> Bool {
  @points.all(
    value => value.compare(model.decimal(-1, 10)) >= 0 and value.compare(model.decimal(1, 10)) < 0
  ) and @shape.all(value => value.abs().compare(model.decimal(2, 10)) < 0)
}

test "near the limits, a path is kept exactly, or refused if it's past them" (
  seed: Int,
  style: Style,
) {
  var rng = random.new(seed), strokes = List<Stroke>()
  while strokes.size < 8 {
    letters = if strokes.is_empty() { "Mm" } else { "MLHVCSQTAZmlhvcsqtaz" }
    letter = letters[rng.below(letters.size)]
    phrase = model.phrase_with(letter, () => draw_near_limit(edit rng))
    stroke = model.stroke_after(strokes, phrase)
    if stroke.is_in_range() {
      strokes.push(stroke)
    } else {
      input = speller.any_text(edit rng, strokes + [stroke], style)
      expect shorten_paths(input, 1 + rng.below(200)) fails Refusal { line: 1, .. }
    }
  }

  check_path(edit rng, strokes, style)
}

test "a stray byte is refused where it is, after just the paths before it" (
  seed: Int,
  grid: Grid,
  style: Style,
) {
  var rng = random.new(seed), lines = List<Text>()
  for _ in 0..=rng.below(4) {
    lines.push(speller.any_text(edit rng, draw_path(edit rng, grid, rng.below(6)), style))
  }

  bad = lines.pop() else panic("there's at least one line")
  good = lines.map(line => "{line}\n").join("")
  at = rng.below(bad.size + 1)
  input = "{good}{bad[..at]}#{bad[at..]}\n{good}"

  var feeder = Feeder.new(:paths), refusal: Refusal? = none
  feeder.feed_in_chunks(input, 1 + rng.below(200)) catch found { refusal = found }
  expect refusal?.line == lines.size + 1 and refusal?.column == at + 1
  expect feeder.output.utf8_lossy() == shorten_paths(good, 1000)
}

// The proofs say what's refused and what's kept, but not that nothing panics.
test "a damaged path is refused, or else shortened for good" (seed: Int, grid: Grid, style: Style) {
  var rng = random.new(seed)
  var input = speller.any_text(edit rng, draw_path(edit rng, grid, 6), style).into_bytes()
  bytes = "0123456789.,+-eE \nMmZzAaCsTh"
  for _ in 0..=rng.below(3) {
    at = rng.below(input.size)
    if rng.below(2) == 0 { input.remove(at) }
    input.insert(at, bytes[rng.below(bytes.size)])
  }

  output = shorten_paths(input, 1 + rng.below(200)) catch _ { return }
  expect shorten_paths(output, 1000) == output
  expect output.size <= input.size
}
