part of shortener

spec fn ends_a_line(text: [u8]) -> Bool { text.size == 0 or text.last() == '\n' }

// Whether the trial goes on from some of the settled bytes, and from all that are ready.
spec fn Shortener.can_adopt(self, trial: Trial) -> Bool {
  @ready_end <= trial.draft.writer.discarded.size and @draft.writer.can_adopt(trial.draft.writer)
}

spec fn Shortener.has_drafted(self, items: [Item]) -> Bool {
  @draft.draws(items)
    and @draft.writer.discarded.size
      <= @ready_end
      <= @draft.writer.discarded.size + @draft.writer.settled().size
    and @has_sound_trial(items)
}

spec fn Shortener.has_sound_trial(self, items: [Item]) -> Bool {
  trial = @trial else return true
  @space_flags
    and not notation.is_path_start(items)
    and trial.draft.draws(items)
    and @can_adopt(trial)
}

spec fn Shortener.has_kept_all(self) -> Bool {
  items = @scanner.reader.items
  @scanner.is_in_step()
    and @has_drafted(items)
    and (if @trial is some(trial) {
      @draft.writer.text().size - trial.draft.writer.discarded.size <= max_held_bytes
    } else {
      true
    })
    and drawing.draw(items) is some(so_far)
    and @pen.is_at(so_far)
    and (not notation.is_path_start(items)
      or (@draft.chooser.waiting().size == 0
        and @draft.writer.is_at_line_start()
        and @draft.writer.text().last() == (if items.size == 0 { none } else { some(u8('\n')) })
        and @ready_end == @draft.writer.text().size))
}

// Whether the move draws the last of the items, and all the others have been drafted.
spec fn Shortener.awaits(self, move: Move, items: [Item]) -> Bool {
  @draft.awaits(move, items) and @has_drafted(items[..items.size - 1])
}

proof fn line_is_ended(text: [u8], reader: Reader) {
  require ends_a_line(text), Reader {}.read(text) == reader
  claim reader == Reader { items: reader.items }, notation.is_path_start(reader.items)
  claim (reader.items.size == 0) == (text.size == 0)
}

proof fn same_after_a_newline(a: [u8], b: [u8], of_a: [Item], of_b: [Item]) {
  require Reader {}.read(a) == Reader { items: of_a }, Reader {}.read(b) == Reader { items: of_b }
  require drawing.draw(of_a) is not none, drawing.draw(of_a) == drawing.draw(of_b)
  claim drawing.of(a) is not none, drawing.of(a) == drawing.of(b)

  prove Reader {}.read(a + ['\n']) == Reader { items: of_a + [:end_of_path] }
  prove Reader {}.read(b + ['\n']) == Reader { items: of_b + [:end_of_path] }
}
