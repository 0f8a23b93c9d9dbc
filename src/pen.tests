import ./scanner { Scanner }

fn last_move(path: Str) -> Move {
  var reader = Scanner.new(), pen = Pen.new(), moves = List<Move>(), at: Size = 0
  while reader.next("{path}\n", edit at) is some(:command) {
    moves.push(pen.trace(reader.letter, reader.operands))
  }

  moves.last() else panic("the path is empty")
}

fn last_verb(path: Str) -> Verb { last_move(path).verb }

// The whole parts of the last move's numbers.
fn written(path: Str, is_relative: Bool) -> List<Int> {
  move = last_move(path)
  slots = move.operands(Letter { verb: move.verb, is_relative }).slots
  slots[move.verb.first_slot..move.verb.end_slot].map(slot => slot.high / number.high_scale)
}

test "a move has an absolute and a relative form" {
  curve = each("M10 20C11 22 13 24 15 26", "m10 20c1 2 3 4 5 6")
  expect written(curve, false) == [11, 22, 13, 24, 15, 26]
  expect written(curve, true) == [1, 2, 3, 4, 5, 6]
}

test "only an arc's endpoint depends on the pen" {
  expect written("M10 20a1 2 3 0 1 4 5", false) == [1, 2, 3, 14, 25]
  expect written("M10 20A1 2 3 0 1 14 25", true) == [1, 2, 3, 4, 5]
}

test "closing returns to the start of the latest subpath" {
  expect written("M1 1L5 5M10 20h5v5zl1 2", false) == [11, 22]
  expect written("M10 20h5zh7zm1 2", false) == [11, 22]
}

test "a line of no length is both level and upright" {
  expect last_move(each("M1 2L1 2", "M1 2v0", "M1 2H1")).is_still
  expect not last_move(each("M1 2h1", "M1 2v1", "M1 2M1 2")).is_still
}

test last_verb {
  "M1 2L5 2"                          => :horizontal
  "M1 2L1 5"                          => :vertical
  "M1 2M1 5"                          => :move
  "M.1 0l.2 1L.3 5"                   => :vertical
  "M1 2L5 2.000000000000000000000001" => :line

  "M0 0C1 1 2 3 5 5C8 7 9 9 9 0"      => :smooth_cubic
  "M0 0S2 3 5 5C8 7 9 9 9 0"          => :smooth_cubic
  "M0 0C1 1 2 3 5 5C8 7.000000000000000000000001 9 9 9 0" => :cubic
  "M0 0C1 1 2 3 5 5C5 5 9 9 9 0"      => :cubic
  "M0 0Q2 3 5 5Q8 7 9 0"              => :smooth_quadratic
  "M0 0Q2 3 5 5T9 0Q10-7 1 1"         => :smooth_quadratic

  // Only a curve of the same kind is mirrored, and only if it came just before.
  "M5 5C5 5 9 9 9 0"                  => :smooth_cubic
  "M0 0Q2 3 5 5C8 7 9 9 9 0"          => :cubic
  "M0 0Q2 3 5 5C5 5 9 9 9 0"          => :smooth_cubic
  "M0 0C1 1 2 3 5 5Q8 7 9 0"          => :quadratic
  "M0 0C1 1 2 3 5 5h0C8 7 9 9 9 0"    => :cubic
  "M5 5C1 1 2 3 5 5zC8 7 9 9 9 0"     => :cubic
}

test "a point that's out of range is refused, even if it's implied" {
  path = each("M1e10 0", "M9e9 0h1e9", "M0-9e9c0-2e9 0 0 0 0", "M0 0Q0 0 6e9 0T0 0")
  expect last_move(path) fails OutOfRange {}
}
