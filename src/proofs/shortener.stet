part of shortener

// Where the moves lead, or none if it depends on which form each one is given.
spec fn through(start: Drawing, moves: [Move]) -> Drawing? {
  last = moves.last() else return start
  before = try through(start, moves[..moves.size - 1])
  letter = Letter { verb: last.verb, is_relative: false }
  after = try before.then(:command(letter.with_operands(last.absolute)))
  if last.draws(before, after) { after } else { none }
}

// Whether what's written, and then the moves that wait, draw all that has been read.
spec fn leads_to(written: [Item], waiting: [Move], so_far: Drawing) -> Bool {
  drawing.draw(written) is some(start) and through(start, waiting) == so_far
}

spec fn ends_a_line(text: [u8]) -> Bool { text.size == 0 or text.last() == '\n' }

// Whether a chooser and its writer draw these items between them, and can take more.
spec fn is_draft(choices: Chooser, output: Writer, items: [Item]) -> Bool {
  choices.can_write_to(output)
    and choices.waiting().size < chooser.lookahead
    and drawing.draw(items) is some(so_far)
    and leads_to(output.items, choices.waiting(), so_far)
    and (notation.is_path_start(items)
      or choices.waiting().size > 0
      or not notation.is_path_start(output.items))
}

// Whether the trial goes on from some of the settled bytes, and from all that are ready.
spec fn Shortener.can_adopt(self, trial: Trial) -> Bool {
  @ready_end <= trial.writer.discarded.size and @writer.can_adopt(trial.writer)
}

spec fn Shortener.has_drafted(self, items: [Item]) -> Bool {
  is_draft(@chooser, @writer, items)
    and @writer.discarded.size <= @ready_end <= @writer.discarded.size + @writer.settled().size
    and @has_sound_trial(items)
}

spec fn Shortener.has_sound_trial(self, items: [Item]) -> Bool {
  trial = @trial else return true
  @space_flags
    and not notation.is_path_start(items)
    and is_draft(trial.chooser, trial.writer, items)
    and @can_adopt(trial)
}

spec fn Shortener.has_kept_all(self) -> Bool {
  items = @scanner.reader.items
  @scanner.is_in_step()
    and @has_drafted(items)
    and (if @trial is some(trial) {
      @writer.text().size - trial.writer.discarded.size <= max_held_bytes
    } else {
      true
    })
    and drawing.draw(items) is some(so_far)
    and @pen.is_at(so_far)
    and (not notation.is_path_start(items)
      or (@chooser.waiting().size == 0
        and @writer.is_at_line_start()
        and @writer.text().last() == (if items.size == 0 { none } else { some(u8('\n')) })
        and @ready_end == @writer.text().size))
}

// Whether the move draws the last of the items, and all the others have been drafted.
spec fn Shortener.awaits(self, move: Move, items: [Item]) -> Bool {
  if notation.is_path_start(items) { return false }

  earlier = items[..items.size - 1]
  @has_drafted(earlier)
    and move.can_follow(earlier)
    and drawing.draw(earlier) is some(before)
    and drawing.draw(items) is some(after)
    and move.draws(before, after)
}

proof fn any_forms_will_do(before: [Item], moves: [Move], after: [Item], so_far: Drawing) {
  require leads_to(before, moves, so_far), chooser.adds_forms(before, moves, after)
  claim drawing.draw(after) == so_far

  if moves.size == 0 {} else if drawing.draw(before) is some(start)
      and through(start, moves[..moves.size - 1]) is some(earlier) {
    any_forms_will_do(before, moves[..moves.size - 1], after[..after.size - 1], earlier)
  }
}

proof fn the_rest_wait(
  before: [Item],
  moves: [Move],
  after: [Item],
  rest: [Move],
  so_far: Drawing,
) {
  require leads_to(before, moves, so_far), chooser.writes_first(before, moves, after, rest)
  claim leads_to(after, rest, so_far)

  if rest.size == 0 {
    any_forms_will_do(before, moves, after, so_far)
  } else if drawing.draw(before) is some(start)
      and through(start, moves[..moves.size - 1]) is some(earlier) {
    the_rest_wait(before, moves[..moves.size - 1], after, rest[..rest.size - 1], earlier)
  }
}

proof fn line_is_ended(text: [u8], reader: Reader) {
  require ends_a_line(text), Reader {}.read(text) == reader
  claim reader == Reader { items: reader.items }, notation.is_path_start(reader.items)
  claim (reader.items.size == 0) == (text.size == 0)
}

proof fn same_after_a_newline(a: [u8], b: [u8], of_a: [Item], of_b: [Item]) {
  require Reader {}.read(a) == Reader { items: of_a }, Reader {}.read(b) == Reader { items: of_b }
  require drawing.draw(of_a) is not none, drawing.draw(of_a) == drawing.draw(of_b)
  claim drawing.of(a) is not none, drawing.of(a) == drawing.of(b)

  prove Reader {}.read(a + ['\n']) == Reader { items: of_a + [:end_of_path] }
  prove Reader {}.read(b + ['\n']) == Reader { items: of_b + [:end_of_path] }
}
