// A slow, plain version of the notation, which shares nothing with the program. A number is one
// integer, in units of the last place. It reads only valid paths.

import big { Integer }

// What a command draws. `kind` is M, L, C, Q, A or Z, and `points` has absolute x's and y's. For an
// arc, `shape` has the radii, the rotation and the flags.
pub data Stroke { kind: u8, shape: List<Integer>, points: List<Integer> }

// One way to write a stroke.
pub data Phrase { letter: u8, numbers: List<Integer> }

pub const max_places = 40

// `digits` times ten to the power of `exponent`.
pub fn decimal(digits: Int, exponent: Int = 0) -> Integer { from_text(digits.text(), exponent) }

pub fn from_text(digits: Str, exponent: Int) -> Integer {
  Integer.parse_decimal(digits + "0".repeat(max_places + exponent)) else panic("expected digits")
}

table operand_count(capital: u8) -> Int {
  'Z'               => 0
  'H' or 'V'        => 1
  'M' or 'L' or 'T' => 2
  'S' or 'Q'        => 4
  'C'               => 6
  else              => 7
}

pub fn is_flag(letter: u8, index: Int) -> Bool { letter.upper_ascii() == 'A' and index is 3 | 4 }

pub fn repeated(letter: u8) -> u8 {
  if letter == 'M' { 'L' } else if letter == 'm' { 'l' } else { letter }
}

fn skip_byte(text: Str, edit at: Int, byte: u8) -> Bool {
  is_there = text.get(at) == byte
  if is_there { at += 1 }
  is_there
}

fn read_digits(text: Str, edit at: Int) -> Text {
  start = at
  while text.get(at) is some(byte) and byte.is_digit() { at += 1 }
  text[start..at]
}

fn read_number(text: Str, edit at: Int) -> Integer {
  is_negative = skip_byte(text, edit at, '-')
  whole = read_digits(text, edit at)
  fraction: Text = if skip_byte(text, edit at, '.') { read_digits(text, edit at) } else { "" }
  var exponent = 0
  if skip_byte(text, edit at, 'e') {
    sign = if skip_byte(text, edit at, '-') { -1 } else { 1 }
    exponent = sign * (read_digits(text, edit at).to_int() else panic("an exponent has digits"))
  }

  value = from_text(whole + fraction, exponent - fraction.size)
  if is_negative { value.neg() } else { value }
}

// A number, and where its text is.
pub data Word { value: Integer, start: Int, end: Int }

pub fn read_path(text: Str) -> List<Stroke> {
  read_words(text, _ => {})
}

// Takes an arc's flags for ordinary numbers.
pub fn read_as_older_editor(text: Str) -> List<Stroke> {
  read_words(text, _ => {}, knows_flags: false)
}

pub fn read_words(text: Str, visit: fn(Word), knows_flags: Bool = true) -> List<Stroke> {
  var strokes = List<Stroke>(), at = 0, letter = u8(0)
  while at < text.size {
    letter = if text[at].is_letter() { text[at] } else { repeated(letter) }
    if text[at].is_letter() { at += 1 }
    var numbers = List<Integer>()
    for index in 0..operand_count(letter.upper_ascii()) {
      if text[at] == ' ' { at += 1 }
      if knows_flags and is_flag(letter, index) {
        numbers.push(decimal(text[at] - '0'))
        at += 1
      } else {
        start = at
        value = read_number(text, edit at)
        visit(Word { value, start, end: at })
        numbers.push(value)
      }
    }

    strokes.push(stroke_after(strokes, Phrase { letter, numbers }))
  }

  strokes
}

fn pen_after(strokes: [Stroke]) -> List<Integer> {
  last = strokes.last() else return [decimal(0), decimal(0)]
  copy last.points.last_items(2)
}

fn mirrored_after(strokes: [Stroke], kind: u8) -> List<Integer> {
  pen = pen_after(strokes)
  if strokes.last() is some(last) and last.kind == kind {
    control = last.points.last_items(4)
    return [pen[0].mul_int(2).sub(control[0]), pen[1].mul_int(2).sub(control[1])]
  }

  pen
}

pub fn stroke_after(strokes: [Stroke], phrase: Phrase) -> Stroke {
  pen = pen_after(strokes)
  capital = phrase.letter.upper_ascii()
  shape = copy phrase.numbers.first_items(if capital == 'A' { 5 } else { 0 })
  var given = copy phrase.numbers[shape.size..]
  if phrase.letter != capital {
    for index in 0..given.size {
      given[index] = given[index].add(pen[if capital == 'V' { 1 } else { index % 2 }])
    }
  }

  match capital {
    'H' => Stroke { kind: 'L', shape, points: [given[0], pen[1]] }
    'V' => Stroke { kind: 'L', shape, points: [pen[0], given[0]] }
    'S' => Stroke { kind: 'C', shape, points: mirrored_after(strokes, 'C') + given }
    'T' => Stroke { kind: 'Q', shape, points: mirrored_after(strokes, 'Q') + given }
    'Z' => {
      start = strokes.last_where(stroke => stroke.kind == 'M') else panic("a path starts with M")
      Stroke { kind: 'Z', shape, points: start.points }
    }
    else => Stroke { kind: capital, shape, points: given }
  }
}

// Tries all twenty letters, and keeps those that draw the stroke.
pub fn phrases_after(strokes: [Stroke], stroke: Stroke) -> List<Phrase> {
  pen = pen_after(strokes)
  var found = List<Phrase>()
  for letter in "MLHVCSQTAZmlhvcsqtaz".bytes {
    capital = letter.upper_ascii()
    if capital == 'Z' and strokes.is_empty() { continue }
    var numbers = copy stroke.shape
    for index, value in stroke.points {
      numbers.push(if letter == capital { value } else { value.sub(pen[index % 2]) })
    }

    if capital == 'H' { _ = numbers.pop() }
    if numbers.size < operand_count(capital) { continue }
    phrase = Phrase { letter, numbers: copy numbers.last_items(operand_count(capital)) }
    if stroke_after(strokes, phrase) == stroke { found.push(phrase) }
  }

  found
}

pub fn number_text(value: Integer) -> Text {
  if value.is_zero() { return "0" }
  digits = value.abs().decimal().pad_start(max_places, '0')
  text = "{digits[..digits.size - max_places]}.{digits.last_bytes(max_places)}"
  "{if value.negative { "-" } else { "" }}{text.trim_end_chars("0").trim_suffix(".")}"
}

// Whether a point would be read as part of this number.
pub fn takes_point(word: Str) -> Bool { not word.bytes.any(byte => byte is '.' | 'e' | 'E') }

// Tries the point before, among and after the digits and some zeros, with the exponent that makes
// up for it. Keeps the shortest of the words that start and end in the same ways.
pub fn number_words(value: Integer) -> List<Text> {
  if value.is_zero() { return ["0", ".0"] }

  sign = if value.negative { "-" } else { "" }
  units = value.abs().decimal()
  digits = units.trim_end_chars("0")
  var words: List<Text> = [number_text(value)]
  if takes_point(words[0]) { words.push("{words[0]}.") }
  for point_at in -2..=digits.size + 2 {
    mantissa = if point_at < 0 {
      ".{"0".repeat(-point_at)}{digits}"
    } else if point_at < digits.size {
      "{digits[..point_at]}.{digits[point_at..]}"
    } else {
      digits.pad_end(point_at, '0')
    }

    words.push("{sign}{mantissa}e{units.size - max_places - point_at}")
  }

  var best = Map<(Bool, Bool), Text>()
  for word in words {
    edit kept = best.get_or_insert((word[0] == '.', takes_point(word)), word)
    if word.size < kept.size { kept = word }
  }

  best.values()
}

pub fn Phrase.loose_text(self) -> Text {
  "{Char(@letter)}{@numbers.map(value => number_text(value)).join(" ")}"
}

// The size of the shortest words, each after a letter or a space.
pub fn Phrase.short_size(self) -> Int {
  @numbers.sum(value => 1 + number_words(value).map(word => word.size).sorted()[0])
}

// A start of a path, with its last letter, and its last number unless a letter or a flag came
// later.
type Prefix { text: Text, letter: u8, last_number: Text, ends_in_flag: Bool = false }

fn Prefix.then(self, word: Str, is_flag_word: Bool, space_flags: Bool) -> Prefix {
  runs_on = if space_flags and @ends_in_flag {
    word[0] == '-'
  } else {
    @last_number.is_empty() or word[0] == '-' or (word[0] == '.' and not takes_point(@last_number))
  }

  text = "{@text}{if runs_on { "" } else { " " }}{word}"
  Prefix {
    text,
    letter: @letter,
    last_number: if is_flag_word { "" } else { word },
    ends_in_flag: is_flag_word,
  }
}

// Keeps the shortest of the prefixes that can go on in the same ways.
fn shortest_prefixes(prefixes: [Prefix]) -> List<Prefix> {
  var best = Map<(u8, Bool), Prefix>()
  for prefix in prefixes {
    edit kept = best.get_or_insert((prefix.letter, takes_point(prefix.last_number)), prefix)
    if prefix.text.size < kept.text.size { kept = prefix }
  }

  best.values()
}

// Searches every letter, with and without writing it, and every way to write each number.
pub fn shortest_text(strokes: [Stroke], space_flags: Bool = false) -> Text {
  var prefixes: List<Prefix> = [Prefix { text: "", letter: 0, last_number: "" }]
  for count, stroke in strokes {
    var longer = List<Prefix>()
    for phrase in phrases_after(strokes[..count], stroke) {
      letter = phrase.letter
      var open = prefixes.map(prefix => Prefix {
        text: "{prefix.text}{Char(letter)}",
        letter,
        last_number: "",
      })

      for prefix in prefixes {
        if repeated(prefix.letter) == letter and stroke.kind != 'Z' {
          open.push(Prefix { ..prefix, letter })
        }
      }

      for index, value in phrase.numbers {
        words: List<Text> = if is_flag(letter, index) {
          [number_text(value)]
        } else {
          number_words(value)
        }

        open = shortest_prefixes(
          open.flat_map(
            prefix => words.map(word => prefix.then(word, is_flag(letter, index), space_flags))
          )
        )
      }

      longer.append(open)
    }

    prefixes = shortest_prefixes(longer)
  }

  shortest = prefixes.min_by(prefix => prefix.text.size) else panic("every stroke has a spelling")
  shortest.text
}

// Makes a command from the numbers that `next_number` gives.
pub fn phrase_with(letter: u8, next_number: fn() -> Integer) -> Phrase {
  var numbers = List<Integer>()
  for index in 0..operand_count(letter.upper_ascii()) {
    value = next_number()
    numbers.push(if not is_flag(letter, index) { value } else { decimal(Int(value.sign() > 0)) })
  }

  Phrase { letter, numbers }
}
