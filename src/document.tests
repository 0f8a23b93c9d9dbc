fn shorten_in_chunks(input: [u8], chunk_size: Int) -> List<u8> {
  var stream = Document.new(), output = List<u8>()
  for chunk in input.chunks(chunk_size) {
    stream.feed(chunk)
    stream.drain(bytes => output.extend(bytes))
  }

  stream.finish()
  stream.drain(bytes => output.extend(bytes))
  expect stream.savings == Savings { bytes_in: input.size, bytes_out: output.size }
  output
}

fn shorten(input: Str) -> Text { shorten_in_chunks(input, each(1, 5, 1000)).utf8_lossy() }

test "line breaks and references in a path are spaces, and a blank path comes out empty" {
  input = "<svg>\r\n<path\r\n\td = 'M100,100\r\n\tM101,101\nL102\n103'/>\r\n"
    + "<svg:path d=\"M1&#10;2&#xA;&#9;L3&#x0d;4&#32;Z\"/><path d=\" \n \"/><path/>\r\n</svg>"
  output = "<svg>\r\n<path\r\n\td = 'M100 100m1 1 1 2'/>\r\n"
    + "<svg:path d=\"M1 2 3 4Z\"/><path d=\"\"/><path/>\r\n</svg>"
  expect shorten(input) == output
}

fn among_lookalikes(path: Str) -> Text {
  """
    \u{feff}<!DOCTYPE svg [<!-- it's --><!ENTITY e "]><path d='M 1 1'/>">]>
    <?note > <path d="M 1 1"/> ?>
    <svg><!-- > <path d="M 1 1"/> --><style><![CDATA[ ]> <path d="M 1 1"/> ]]></style>
    <text>café's path d="M 1 1" &amp;</text><glyph d="M 1 1"/><paths d="M 1 1"/>
    <path id="M 1 1" data-d="M 1 1" title='> d="M 1 1"' d="{path}" dx="M 1 1"/></svg>

    """
}

test "whatever only looks like a path is copied" {
  expect shorten(among_lookalikes("M 1 1")) == among_lookalikes("M1 1")
}

test "each path starts afresh" {
  expect shorten("<path d='M 50 50 L 51 51'/><path d='m 1 1 l 1 1'/>")
    == "<path d='m50 50 1 1'/><path d='m1 1 1 1'/>"
  expect shorten("<path d='M 1 1'/><path d='L 2 2'/>") fails Refusal { column: 27, .. }
}

fn problem_in(input: Str) -> Text {
  shorten(input) catch refusal { "{refusal.line}:{refusal.column} {refusal.reason}" }
}

test problem_in {
  "<svg>\n<path d=\"M 1 1\"/>\n<path d=\"M0 0\n  L5&#10;\"/>\n</svg>\n" => "4:10 expected a number"
  "<path d='M0 0\nL5\n'/>"      => "3:1 expected a number"
  "<path d='M0&#x20;0 x'/>"     => "1:20 this character isn't part of the notation"
  "<path d='M0 0&#10;&#33;'/>"  => "1:19 this character isn't part of the notation"
  "<path d='M0 0&'/>"           => "1:14 this character isn't part of the notation"
  "<path d='M0 -&amp;'/>"       => "1:14 expected a digit"
  "<path d='M0 1e11&#10;'/>"    => "1:17 the number is too large"
  "<path d='M0 1e11\n'/>"       => "1:17 the number is too large"
  "<path d='M0 1e11'/>"         => "1:17 the number is too large"
  "\u{feff}<é>\r<path d='\"'/>" => "1:18 this character isn't part of the notation"
  ""                            => "1:1 a document has to start with <"
  "\n M0 0"                     => "2:2 a document has to start with <"
  "<!--\n\n\u{0}-->"            => "3:1 a document can't have a zero byte"
  "<svg\nwidth=24>"             => "2:7 expected the attribute's value, in quotes"
  "<svg>\n<path d=\"M 1 1\"/><path d=\"M 2 2" => "2:32 the document ends inside a tag, a comment or the like"
}

test "none of a refused document is passed on, up to 64 KB of output" {
  var stream = Document.new(), output = List<u8>()
  stream.feed("<svg>\n")
  for _ in 0..(65_536 - "<svg>\n".size) / "<path d=''/>\n".size {
    stream.feed("<path d='     '/>\n")
    stream.drain(bytes => output.extend(bytes))
  }

  stream.feed(" ".repeat(65_536 - stream.bytes.size))
  stream.drain(bytes => output.extend(bytes))
  expect stream.feed("<a b>") fails Refusal { .. }
  stream.drain(bytes => output.extend(bytes))
  expect output.is_empty()
}

test "a long path, comment or value is passed on before it ends" {
  // The ninth place keeps every absolute form longer, so the path is already as short as can be.
  (start, end) = each(("<path d='M1e-9 1e-9", "'/>"), ("<!--", "-->"), ("<image href='", "'/>"))
  var stream = Document.new(), output = List<u8>()
  chunk = "h1.2345678v1.2345678".repeat(500)
  stream.feed(start)
  for count in 1..=30 {
    stream.feed(chunk)
    stream.drain(bytes => output.extend(bytes))
    expect output.size >= count * chunk.size - 2 * shortener.max_held_bytes
  }

  stream.feed(end)
  stream.finish()
  stream.drain(bytes => output.extend(bytes))
  expect output.utf8_lossy() == start + chunk.repeat(30) + end
}
