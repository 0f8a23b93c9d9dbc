part of shortener

spec fn ends_a_line(text: [u8]) -> Bool { text.size == 0 or text.last() == '\n' }

spec fn Shortener.has_kept_all(self) -> Bool {
  items = @scanner.reader.items
  @scanner.is_in_step()
    and @spacer.has_drafted(@draft, items)
    and @spacer.holds_little(@draft)
    and @passed_on().size <= @ready_end <= @spacer.final_text(@draft).size
    and drawing.draw(items) is some(so_far)
    and @pen.is_at(so_far)
    and (not notation.is_path_start(items)
      or (@draft.chooser.waiting().size == 0
        and @draft.writer.is_at_line_start()
        and @draft.writer.text().last() == (if items.size == 0 { none } else { some(u8('\n')) })
        and @ready_end == @draft.writer.text().size))
}

proof fn line_is_ended(text: [u8], reader: Reader) {
  require ends_a_line(text), Reader {}.read(text) == reader
  claim reader == Reader { items: reader.items }, notation.is_path_start(reader.items)
  claim (reader.items.size == 0) == (text.size == 0)
}

proof fn same_after_a_newline(a: [u8], b: [u8], of_a: [Item], of_b: [Item]) {
  require Reader {}.read(a) == Reader { items: of_a }, Reader {}.read(b) == Reader { items: of_b }
  require drawing.draw(of_a) is not none, drawing.draw(of_a) == drawing.draw(of_b)
  claim drawing.of(a) is not none, drawing.of(a) == drawing.of(b)

  prove Reader {}.read(a + ['\n']) == Reader { items: of_a + [:end_of_path] }
  prove Reader {}.read(b + ['\n']) == Reader { items: of_b + [:end_of_path] }
}
