part of picture

pub proof fn read_join(reader: Reader, a: [u8], b: [u8]) {
  claim reader.read(a + b) == if reader.read(a) is some(middle) { middle.read(b) } else { none }

  if b.size > 0 { read_join(reader, a, b[..b.size - 1]) }
}

pub proof fn read_outside_path(reader: Reader, run: [u8]) {
  require not reader.place.is_in_path(), reader.place is not :refused(_), reader.path == []
  require reader.place.is_kept_by(run), reader.open_svgs >= 0
  claim reader.read(run) is some(next) and next == Reader { ..reader, parts: next.parts }

  if run.size > 0 { read_outside_path(reader, run[..run.size - 1]) }
}

pub proof fn read_inside_path(reader: Reader, run: [u8]) {
  require reader.place is :path(_), drawing.so_far(reader.path) is not none
  require reader.place.is_kept_by(run)

  spec path = reader.path + run
  claim reader.read(run)
    == if drawing.so_far(path) is none { none } else { Reader { ..reader, path } }

  if run.size > 0 {
    start = run[..run.size - 1]
    read_inside_path(reader, start)
    drawing.refusal_is_final(reader.path + start, [run[run.size - 1]])
  }
}

// Any text that draws what a path does can stand between its quotes.
pub proof fn read_in_its_place(reader: Reader, original: [u8], text: [u8]) {
  require reader.place is :path(_), reader.path == [], not original.has('\n')
  require drawing.of(original) is not none, drawing.of(text) == drawing.of(original)
  claim reader.read(text) == Reader { ..reader, path: text }

  drawing.counts_lines(original + ['\n'])
  drawing.counts_lines(text + ['\n'])
  drawing.refusal_is_final(text, ['\n'])
  notation.has_no_markup(text)
  read_inside_path(reader, text)
}
