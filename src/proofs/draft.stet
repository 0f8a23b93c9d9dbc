part of draft

// Where the moves lead, or none if it depends on which form each one is given.
spec fn through(start: Drawing, moves: [Move]) -> Drawing? {
  last = moves.last() else return start
  before = try through(start, moves[..moves.size - 1])
  letter = Letter { verb: last.verb, is_relative: false }
  after = try before.then(:command(letter.with_operands(last.absolute)))
  if last.draws(before, after) { after } else { none }
}

// Whether what's written, and then the moves that wait, draw all that has been read.
spec fn leads_to(written: [Item], waiting: [Move], so_far: Drawing) -> Bool {
  drawing.draw(written) is some(start) and through(start, waiting) == so_far
}

proof fn any_forms_will_do(before: [Item], moves: [Move], after: [Item], so_far: Drawing) {
  require leads_to(before, moves, so_far), chooser.adds_forms(before, moves, after)
  claim drawing.draw(after) == so_far

  if moves.size == 0 {} else if drawing.draw(before) is some(start)
      and through(start, moves[..moves.size - 1]) is some(earlier) {
    any_forms_will_do(before, moves[..moves.size - 1], after[..after.size - 1], earlier)
  }
}

proof fn the_rest_wait(
  before: [Item],
  moves: [Move],
  after: [Item],
  rest: [Move],
  so_far: Drawing,
) {
  require leads_to(before, moves, so_far), chooser.writes_first(before, moves, after, rest)
  claim leads_to(after, rest, so_far)

  if rest.size == 0 {
    any_forms_will_do(before, moves, after, so_far)
  } else if drawing.draw(before) is some(start)
      and through(start, moves[..moves.size - 1]) is some(earlier) {
    the_rest_wait(before, moves[..moves.size - 1], after, rest[..rest.size - 1], earlier)
  }
}
