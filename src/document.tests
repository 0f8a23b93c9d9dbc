import random
import ./feeder { Feeder, shorten_in_chunks }
import ./markup_model { Span }
import ./random_text { pick }

fn shorten(input: Str) -> Text {
  shorten_in_chunks(:document, input, each(1, 5, 1000)).utf8_lossy()
}

test "line breaks and references in a path are spaces, and a blank path comes out empty" {
  input = "<svg>\r\n<path\r\n\td = 'M100,100\r\n\tM101,101\nL102\n103'/>\r\n"
    + "<svg:path d=\"M1&#10;2&#xA;&#9;L3&#x0d;4&#32;Z\"/><path d=\" \n \"/><path/>\r\n</svg>"
  output = "<svg>\r\n<path\r\n\td = 'M100 100m1 1 1 2'/>\r\n"
    + "<svg:path d=\"M1 2 3 4Z\"/><path d=\"\"/><path/>\r\n</svg>"
  expect shorten(input) == output
}

fn among_lookalikes(path: Str) -> Text {
  """
    \u{feff}<!DOCTYPE svg [<!-- it's --><!ENTITY e "]><path d='M 1 1'/>">]>
    <?note > <path d="M 1 1"/> ?>
    <svg><!-- > <path d="M 1 1"/> --><style><![CDATA[ ]> <path d="M 1 1"/> ]]></style>
    <text>café's path d="M 1 1" &amp;</text><glyph d="M 1 1"/><paths d="M 1 1"/>
    <path id="M 1 1" data-d="M 1 1" title='> d="M 1 1"' d="{path}" dx="M 1 1"/></svg>

    """
}

test "whatever only looks like a path is copied" {
  expect shorten(among_lookalikes("M 1 1")) == among_lookalikes("M1 1")
}

test "each path starts afresh" {
  expect shorten("<path d='M 50 50 L 51 51'/><path d='m 1 1 l 1 1'/>")
    == "<path d='m50 50 1 1'/><path d='m1 1 1 1'/>"
  expect shorten("<path d='M 1 1'/><path d='L 2 2'/>") fails Refusal { column: 27, .. }
}

fn problem_in(input: Str) -> Text {
  shorten(input) catch refusal { "{refusal.line}:{refusal.column} {refusal.reason}" }
}

test problem_in {
  "<svg>\n<path d=\"M 1 1\"/>\n<path d=\"M0 0\n  L5&#10;\"/>\n</svg>\n" => "4:10 expected a number"
  "<path d='M0 0\nL5\n'/>"      => "3:1 expected a number"
  "<path d='M0&#x20;0 x'/>"     => "1:20 this character isn't part of the notation"
  "<path d='M0 0&#10;&#33;'/>"  => "1:19 this character isn't part of the notation"
  "<path d='M0 0&'/>"           => "1:14 this character isn't part of the notation"
  "<path d='M0 -&amp;'/>"       => "1:14 expected a digit"
  "<path d='M0 1e11&#10;'/>"    => "1:17 the number is too large"
  "<path d='M0 1e11\n'/>"       => "1:17 the number is too large"
  "<path d='M0 1e11'/>"         => "1:17 the number is too large"
  "\u{feff}<é>\r<path d='\"'/>" => "1:18 this character isn't part of the notation"
  ""                            => "1:1 a document has to start with <"
  "\n M0 0"                     => "2:2 a document has to start with <"
  "<!--\n\n\u{0}-->"            => "3:1 a document can't have a zero byte"
  "<svg\nwidth=24>"             => "2:7 expected the attribute's value, in quotes"
  "<set\nattributeName='d'/>"   => "2:17 the document animates a path"
  "<svg><svg></svg>\n"          => "2:1 the document ends with an svg element still open"
  "<svg>\n<path d=\"M 1 1\"/><path d=\"M 2 2" => "2:32 the document ends inside a tag, a comment or the like"
}

test "none of a refused document is passed on, up to 64 KB of output" {
  var feeder = Feeder.new(:document)
  feeder.feed("<svg>\n")
  for _ in 0..(65_536 - "<svg>\n".size) / "<path d=''/>\n".size {
    feeder.feed("<path d='     '/>\n")
  }

  :document(svg) = feeder.stream else panic("it was made for a document")
  feeder.feed(" ".repeat(65_536 - svg.bytes.size))
  expect feeder.feed("<a b>") fails Refusal { .. }
  expect feeder.output.is_empty()
}

test "a long path, comment or value is passed on before it ends" {
  // The ninth place keeps every absolute form longer, so the path is already as short as can be.
  (start, end) = each(("<path d='M1e-9 1e-9", "'/>"), ("<!--", "-->"), ("<image href='", "'/>"))
  var feeder = Feeder.new(:document)
  chunk = "h1.2345678v1.2345678".repeat(500)
  feeder.feed(start)
  for count in 1..=30 {
    feeder.feed(chunk)
    expect feeder.output.size >= count * chunk.size - 2 * draft.max_held_bytes
  }

  feeder.feed(end)
  feeder.finish()
  expect feeder.output.utf8_lossy() == start + chunk.repeat(30) + end
}

// A reason is only known for a path. The table for `problem_in` has the others.
type Outcome = output(List<u8>) | refused(line: Int, column: Int, reason: Text?)

fn refused_at(input: [u8], offset: Int, reason: Text?) -> Outcome {
  lines = input[..offset].split('\n').list()
  :refused(lines.size, lines[lines.size - 1].size + 1, reason)
}

// Cuts out each path, shortens it alone on a line, and pastes it back.
fn by_hand(input: [u8]) -> Outcome {
  var paths = List<Span>(), malformed_at: Int? = none, output = List<u8>(), copied = 0
  markup_model.find_paths(input, edit paths) catch malformed { malformed_at = malformed.at }
  for span in paths {
    output.extend(input[copied..span.start])
    copied = span.end
    var path = Shortener.new()
    {
      path.feed(markup_model.on_one_line(input[span.start..span.end]))
      if span.end != malformed_at { path.finish() }
    } catch refusal {
      // The input may have ended partway through a good reference.
      offset = span.start + refusal.column - 1
      if span.end == input.size
          and is_start_of_reference(input[offset..])
          and refusal.reason == markup.Mistake.bad_reference.message {
        break
      }

      return refused_at(input, offset, refusal.reason)
    }

    path.drain(bytes => output.extend(bytes))
  }

  if malformed_at is some(offset) { return refused_at(input, offset, none) }
  :output(output + input[copied..])
}

fn is_start_of_reference(text: [u8]) -> Bool {
  if "&#x".bytes.starts_with(text) { return true }
  code = if text.strip_prefix("&#x") is some(hex) {
    hex.parse_digits(16)
  } else {
    text.strip_prefix("&#")?.parse_digits(10)
  }

  code is some(0..=32)
}

fn check_by_hand(edit rng: random.Rng, input: [u8]) {
  chunk_size = 1 + rng.below([3, 300][rng.below(2)])
  match by_hand(input) {
    :output(output) => {
      expect shorten_in_chunks(:document, input, chunk_size) == output
      expect output.size <= input.size and shorten_in_chunks(:document, output, 1000) == output
    }
    :refused(line, column, reason) => {
      _ = shorten_in_chunks(:document, input, chunk_size) catch refusal {
        expect (refusal.line, refusal.column) == (line, column)
        expect reason is none or reason == refusal.reason
        return
      }

      panic("it wasn't refused: {input.utf8_lossy()}")
    }
  }
}

fn draw_path(edit rng: random.Rng) -> Text {
  var path = ""
  for index in 0..rng.below(6) {
    path.add(if index == 0 { "M" } else { pick(edit rng, "L|l|m|T|zM| ") })
    for _ in 0..2 {
      path.add(pick(edit rng, "0|1|-0.50|100|12.250|1e3|+7"))
      path.add(pick(edit rng, " | |\t|\n|\r\n  |&#10;|&#xD;|&#x00020;|&#09;"))
    }
  }

  path
}

fn draw_tag(edit rng: random.Rng) -> Text {
  var tag = "<" + pick(edit rng, "path|path|svg:path|g|paths|svg")
  for _ in 0..rng.below(4) {
    quote = pick(edit rng, `'|"`)
    tag.add(pick(edit rng, " |\n\t") + pick(edit rng, "d|d|id|dx") + pick(edit rng, "=|=| \r\n= "))
    tag.add(quote + draw_path(edit rng) + quote)
  }

  tag + pick(edit rng, ">|/>| />")
}

fn draw_document(edit rng: random.Rng) -> Text {
  var text = pick(edit rng, "<svg>|\u{feff}<svg>|\r\n<?xml?>")
  for _ in 0..rng.below(8) {
    pair =
      pick(edit rng, "~|~|~|é's~\n|~</g>|<!--~-->|<![CDATA[~]]>|<?a~?>|<!DOCTYPE a [<!--~-->]>")
    text.add(pair.replace("~", draw_tag(edit rng)))
  }

  text + "</svg>".repeat(text.count("<svg"))  // Any that are spare are ignored.
}

test "a document comes out as if each path were cut out and pasted back" (seed: Int) {
  var rng = random.new(seed)
  input = draw_document(edit rng)
  expect by_hand(input) is :output(_)
  check_by_hand(edit rng, input)
}

test "a damaged document is refused where it goes wrong, or else shortened" (seed: Int) {
  var rng = random.new(seed)
  var input = draw_document(edit rng).into_bytes()
  bytes = "<>/=!?-[]'\"&#;xd1 \né\u{0}"
  for _ in 0..8 {
    at = rng.below(input.size)
    check_by_hand(edit rng, input[..at])
    input.insert(at, bytes[rng.below(bytes.size)])
    if rng.below(2) == 0 { input.remove(at + 1) }
    check_by_hand(edit rng, input)
  }
}

test "any jumble of markup is read as the plain reader reads it" (seed: Int) {
  var rng = random.new(seed)
  pieces = `<|>|<!|<!--|-|-->|<?|?|?>|[|]|]]>|<![CDATA[|<![CD|'|"| |</|<a|<path| d=|=|/|'M 1 1'`
  for _ in 0..20 {
    var input = "<a>"
    for _ in 0..rng.below(10) { input.add(pick(edit rng, pieces)) }
    check_by_hand(edit rng, input + "<path d='M 2 2'/>")
  }
}

// Returns the word half of the time, and otherwise one that's nearly it.
fn word_or_near_miss(edit rng: random.Rng, word: Str) -> Text {
  if rng.below(2) == 0 { return word }
  at = rng.below(word.size + 1)
  word[..at] + pick(edit rng, "|a|d|n|D|:|svg:") + word[min(at + rng.below(2), word.size)..]
}

test "any element that animates d refuses its document, and no near miss does" (seed: Int) {
  var rng = random.new(seed)
  for _ in 0..10 {
    (name, quote) = (word_or_near_miss(edit rng, "attributeName"), pick(edit rng, `'|"`))
    other_quote = if quote == "'" { `"` } else { "'" }
    value = pick(edit rng, "d|d|d|d||D|dd|xd|dx| d|d |d\n|d{other_quote}|&#100;")
    start = draw_document(edit rng)
      + pick(edit rng, "<animate |<set\n|<svg:animate to='a' |<path |<path d='M 1 1'|<svg |<a/")
      + name
      + pick(edit rng, "=| \r\n=\t")
      + quote
      + value
    input = "{start}{quote} d='M 2 2'/>"
    if name == "attributeName" and value == "d" {
      expect by_hand(input) == refused_at(input, start.size, none)
    } else {
      expect by_hand(input) is :output(_)
    }

    check_by_hand(edit rng, input)
  }
}

// Its last byte is the one that closes it.
fn draw_svg(edit rng: random.Rng, depth: Int) -> Text {
  name = pick(edit rng, "svg|svg:svg")
  var text = "<" + name + pick(edit rng, "||\n| id='a/'| id='/>' |/ id=''| attributeName='x'")
  if rng.below(4) == 0 { return text + "/>" }

  text.add(pick(edit rng, ">|>|>|/ >"))
  for _ in 0..rng.below(4) {
    wrapper = pick(edit rng, "<!--~-->|<![CDATA[~]]>|<?a~?>|<g id='~'>|<!A '~'>")
    other = pick(edit rng, "g|s|sv|svgs|SVG|svg:|svg:s|svg:svgs|svg:path|x:svg|svg:svg:svg| svg")
    text.add(match rng.below(4) {
      0 | 1 if depth > 0 => draw_svg(edit rng, depth - 1)
      2 => wrapper.replace("~", pick(edit rng, "<svg>|</svg>"))
      3 => pick(edit rng, "<~>|</~>|<~/>").replace("~", other)
      else => "<path d='M 1 1'/>\n"
    })
  }

  text + "</" + name + pick(edit rng, ">|>|\r\n>| a>|/>")
}

test "an export is refused wherever it's cut off, and accepted once it's whole" (seed: Int) {
  var rng = random.new(seed)
  start = pick(edit rng, "|<?xml?>\n|</svg>|<svg></svg></svg:svg>|<html>")
  input = start + draw_svg(edit rng, 2)
  for size in start.size + 1..input.size {
    expect by_hand(input[..size]) == refused_at(input, size, none)
    check_by_hand(edit rng, input[..size])
  }

  expect by_hand(input) is :output(_)
  check_by_hand(edit rng, input)
}
