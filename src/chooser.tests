import ./pen { Pen }
import ./scanner { Scanner }

fn shorten(path: Str, spacing: Spacing = :joined) -> Text {
  var reader = Scanner.new(), tracer = Pen.new(), chooser = Chooser.new(), output = Writer.new()
  var at: Size = 0
  while reader.next("{path}\n", edit at) is some(:command) {
    chooser.add(tracer.trace(reader.letter, reader.operands), reader.letter, spacing, edit output)
    expect chooser.held.size < lookahead
  }

  chooser.end_path(edit output)
  output.bytes().utf8_lossy().trim_end()
}

test shorten {
  "M100 100L101 101"                           => "m100 100 1 1"
  "M100 100l-99-99"                            => "M100 100 1 1"
  "M10 10L20 10L20 200L10 200Z"                => "M10 10H20V200H10Z"
  "M10 10C11 11 12 13 15 15C18 17 19 19 19 10" => "M10 10c1 1 2 3 5 5s4 4 4-5"
  "M10 10Q12 13 15 15Q18 17 19 10"             => "M10 10q2 3 5 5t4-5"
  "M10 10A5 5 0 0 1 15 15"                     => "M10 10a5 5 0 015 5"
  "M7 7H100007"                                => "M7 7h1e5"
  "M998999 7h1001"                             => "M998999 7H1e6"
  "M1 1h2V5z"                                  => "M1 1h2V5z"
}

test "the spaces around flags count when a form is chosen" {
  expect shorten("M20 0A5 5 0 0 1 15 5") == "M20 0A5 5 0 0115 5"
  expect shorten("M20 0A5 5 0 0 1 15 5", :apart) == "M20 0a5 5 0 0 1-5 5"

  // They can make a tie too, which goes to the input's letter unless the next move breaks it.
  expect shorten("M9 0a5 5 0 0 1-5 5") == "M9 0A5 5 0 014 5"
  expect shorten("M9 0a5 5 0 0 1-5 5", :apart) == "M9 0a5 5 0 0 1-5 5"
  expect shorten("M9 0A5 5 0 0 1 4 5", :apart) == "M9 0A5 5 0 0 1 4 5"
  expect shorten("M9 0A5 5 0 0 1 4 5a5 5 0 0 1 9 9", :apart) == "M9 0a5 5 0 0 1-5 5 5 5 0 0 1 9 9"
}

test "a tie is broken by the moves that follow it" {
  // The second move is `H-20` or `h-30`.
  expect shorten("M10 0H-20H-25") == "M10 0h-30-5"
  expect shorten("M10 0h-30h15") == "M10 0H-20-5"
  expect shorten("M10 0H-20H-40H-60H-65") == "M10 0h-30-20-20-5"
}

test "a tie goes to hundreds if the next move can run on from their exponent" {
  expect shorten("M101 1H201h.5") == "M101 1h1e2.5"
}

test "earlier ties don't stop the next move from breaking one" {
  start = "M10 0{"V1Z".repeat(each(0..2 * lookahead))}"
  expect shorten("{start}H-20H-25") == "{start}h-30-5"
}

test "moves that make room still imply the letter that the next one relies on" {
  // `h-1` only ties with `H2` if its letter is left out.
  start = "M1 0{"Z".repeat(each(0..2 * lookahead))}"
  expect shorten("{start}H3h-1") == "{start}h2-1"
}

test "a line of no length takes the letter that the next move can leave out" {
  expect shorten("M50 50h0v-5") == "M50 50v0-5"
  expect shorten("M50 50v0h-5") == "M50 50h0-5"
}

// Moves that are equally long either way, and need no separator, so that both spellings stay tied.
// Each step in x has a digit fewer than its coordinate, and each step in y has one more.
fn tied_path(count: Int, is_relative: Bool) -> Text {
  var path = if is_relative { "m-10-5" } else { "M-10-5" }
  for step in 1..count {
    is_down = step % 2 == 1
    if is_relative {
      path.add(if is_down { "-1 10" } else { "-1-10" })
    } else {
      path.add(if is_down { "{-10 - step} 5" } else { "{-10 - step}-5" })
    }
  }

  path
}

test "ties are broken from as far as the lookahead reaches" {
  start = "M0 0".repeat(each(0..=lookahead))
  expect shorten("{start}{tied_path(lookahead - 1, false)}l-1 1")
    == "{start}{tied_path(lookahead - 1, true)}-1 1"
}

test "a longer run of ties costs at most a byte, and never lengthens a path" {
  count = each(lookahead..3 * lookahead + 2)
  shortest = "{tied_path(count, true)}-1 1"
  expect shorten(shortest) == shortest
  expect shorten("{tied_path(count, false)}l-1 1").size <= shortest.size + 1
  expect shorten("{tied_path(count, false)}-1 1") == "{tied_path(count, false)}-1 1"
}
