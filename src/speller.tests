// Writes a path in any of the ways that the notation allows, for tests that read it back.

import big { Integer }
import random
import ./model { Phrase, Stroke }
import ./random_text { pick }

// A `tidy` path has no optional byte but its letters, so it's hard to shorten. A `terse` one is the
// same, but may have exponents.
pub type Style = tidy | terse | padded | exponents

// Now and then there are more than the fast path or the table's digits have room for.
fn padding(edit rng: random.Rng) -> Text { "0".repeat([0, 0, 0, 1, 2, 7, 16, 60][rng.below(8)]) }

fn number_text(edit rng: random.Rng, value: Integer, style: Style) -> Text {
  if style is :tidy { return model.number_text(value) }
  if style is :terse {
    words = model.number_words(value)
    return words[rng.below(words.size)]
  }

  has_exponent = style is :exponents and rng.below(2) == 0
  exponent = if has_exponent { rng.below(81) - 40 } else { 0 }
  digits = "{value.abs().decimal().pad_start(model.max_places + 46, '0')}{"0".repeat(20)}"
  point_at = digits.size - 20 - model.max_places - exponent
  var whole = padding(edit rng) + digits[..point_at].trim_start_chars("0")
  fraction = digits[point_at..].trim_end_chars("0") + padding(edit rng)
  if whole.is_empty() and fraction.is_empty() { whole = "0" }

  is_negative = value.negative or (value.is_zero() and rng.below(4) == 0)
  sign = if is_negative { "-" } else { pick(edit rng, "||+") }
  point = if fraction.is_empty() { pick(edit rng, "||.") } else { "." }
  decimal = "{sign}{whole}{point}{fraction}"
  if not has_exponent { return decimal }

  mark = pick(edit rng, "e|E")
  exponent_sign = if exponent < 0 { "-" } else { pick(edit rng, "|+") }
  "{decimal}{mark}{exponent_sign}{padding(edit rng)}{exponent.abs()}"
}

// `last_number` is empty after a letter or a flag.
type Speller { style: Style, text: Text = "", letter: u8 = 0, last_number: Text = "" }

fn Speller.add_spaces(edit self, edit rng: random.Rng) {
  if @style is not :tidy | :terse { @text.add(pick(edit rng, "||| | |\t| \r ")) }
}

fn Speller.add_word(edit self, edit rng: random.Rng, word: Str) {
  size_before = @text.size
  follows_letter = @text[size_before - 1].is_letter()
  @add_spaces(edit rng)
  if @style is not :tidy | :terse and not follows_letter and rng.below(3) == 0 {
    @text.add(",")
    @add_spaces(edit rng)
  }

  takes_no_point = not model.takes_point(@last_number)
  runs_on = @last_number.is_empty() or word[0] is '-' | '+' or (word[0] == '.' and takes_no_point)
  if @text.size == size_before and not runs_on { @text.add(" ") }
  @text.add(word)
}

fn Speller.add(edit self, edit rng: random.Rng, phrase: Phrase) {
  is_implied = model.repeated(@letter) == phrase.letter and not phrase.numbers.is_empty()
  if not is_implied or rng.below(4) == 0 {
    @add_spaces(edit rng)
    @text.push_char(Char(phrase.letter))
    @last_number = ""
  }

  @letter = phrase.letter
  for index, value in phrase.numbers {
    is_flag = model.is_flag(phrase.letter, index)
    word = number_text(edit rng, value, if is_flag { :tidy } else { @style })
    @add_word(edit rng, word)
    @last_number = if is_flag { "" } else { word }
  }
}

// Gives each stroke any letter that draws it.
pub fn any_text(edit rng: random.Rng, strokes: [Stroke], style: Style) -> Text {
  var speller = Speller { style }
  for count, stroke in strokes {
    phrases = model.phrases_after(strokes[..count], stroke)
    speller.add(edit rng, phrases[rng.below(phrases.size)])
  }

  speller.add_spaces(edit rng)
  speller.text
}

// Writes every letter, and a space between numbers. The letter is any that draws the stroke, so
// that shorthands have to be found.
pub fn loose_text(edit rng: random.Rng, strokes: [Stroke]) -> Text {
  var text = ""
  for count, stroke in strokes {
    phrases = model.phrases_after(strokes[..count], stroke)
    text.add(phrases[rng.below(phrases.size)].loose_text())
  }

  text
}
