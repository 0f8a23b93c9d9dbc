part of drawing

// No more text can mend a drawing that has gone out of range.
pub proof fn stays_refused(reader: Reader, text: [u8]) {
  require draw(reader.items) is none
  claim if reader.read(text) is some(later) { draw(later.items) is none }

  if text.size > 0 {
    stays_refused(reader, text[..text.size - 1])
    if reader.read(text[..text.size - 1]) is some(earlier) {
      refusal_survives(earlier, text[text.size - 1])
    }
  }
}

proof fn refusal_survives(reader: Reader, byte: u8) {
  require draw(reader.items) is none
  claim if reader.then(byte) is some(next) { draw(next.items) is none }
}

pub proof fn refusal_is_final(text: [u8], more: [u8]) {
  claim if so_far(text) is none { so_far(text + more) is none }

  notation.read_join(Reader {}, text, more)
  if Reader {}.read(text) is some(reader) and draw(reader.items) is none {
    stays_refused(reader, more)
  }
}

// Each line break ends one path.
pub proof fn counts_lines(text: [u8]) {
  claim if so_far(text) is some(drawn) {
    drawn.strokes.count_of(:end_of_path) == text.count_of('\n')
  }

  notation.counts_lines(text)
  if Reader {}.read(text) is some(reader) { counts_paths(reader.items) }
}

proof fn counts_paths(items: [Item]) {
  claim if draw(items) is some(drawn) {
    drawn.strokes.count_of(:end_of_path) == items.count_of(:end_of_path)
  }

  if items.size > 0 { counts_paths(items[..items.size - 1]) }
}
