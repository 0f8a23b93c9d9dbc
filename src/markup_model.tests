// A plain reader of whole documents, written from the rules and not from markup.stet's states.

// The offset of the byte where a document's markup is refused.
pub data Malformed { at: Int }

// The offsets of a path's value. If the document stops in it, `end` is where it stops.
pub data Span { start: Int, end: Int }

const spaces = ascii_set(" \t\r\n")
const tag_gaps = ascii_set(" \t\r\n/")
const element_name_ends = ascii_set(" \t\r\n/>")
const attribute_name_ends = ascii_set(" \t\r\n/>=")

type Cursor { text: List<u8>, at: Int = 0, open_svgs: List<Text> = [] }

fn Cursor.peek(self) -> u8 { @text.get(@at) else fail Malformed { at: @at } }

fn Cursor.accept(edit self, word: [u8]) -> Bool {
  is_next = @text[@at..].starts_with(word)
  if is_next { @at += word.size }
  is_next
}

fn Cursor.skip(edit self, set: AsciiSet) { @at = @text.skip(@at, set) }

fn Cursor.skip_past(edit self, word: [u8]) {
  while not @accept(word) {
    _ = @peek()
    @at += 1
  }
}

fn Cursor.name(edit self, ends: AsciiSet) -> List<u8> {
  start = @at
  while not ends.has(@peek()) { @at += 1 }
  copy @text[start..@at]
}

fn Cursor.quote(edit self) -> u8? {
  if @accept("'") { '\'' } else if @accept(`"`) { '"' } else { none }
}

fn Cursor.skip_comment_or_instruction(edit self) -> Bool {
  closer = if @accept("<!--") { "-->" } else if @accept("<?") { "?>" } else { return false }
  @skip_past(closer)
  true
}

fn Cursor.skip_literal_or_byte(edit self) {
  _ = @peek()
  if @quote() is some(quote) { @skip_past([quote]) } else { @at += 1 }
}

fn Cursor.skip_declaration(edit self) {
  while not @accept(">") {
    if not @accept("[") {
      @skip_literal_or_byte()
      continue
    }

    while not @accept("]") {
      if not @skip_comment_or_instruction() { @skip_literal_or_byte() }
    }
  }
}

fn Cursor.read_tag(edit self, edit paths: List<Span>) {
  element = @name(element_name_ends).utf8_lossy()
  loop {
    @skip(tag_gaps)
    if @accept(">") { break }

    attribute = @name(attribute_name_ends).utf8_lossy()
    @skip(spaces)
    if not @accept("=") { fail Malformed { at: @at } }
    @skip(spaces)
    quote = @quote() else fail Malformed { at: @at }
    if element is "path" | "svg:path" and attribute == "d" {
      paths.push(Span { start: @at, end: @at + @text[@at..].find_or_end(quote) })
    }

    if attribute == "attributeName" and @accept(['d', quote]) { fail Malformed { at: @at - 1 } }
    @skip_past([quote])
  }

  if element is "svg" | "svg:svg" and not @text[..@at].ends_with("/>") { @open_svgs.push(element) }
}

fn Cursor.read_end_tag(edit self) {
  element = @name(element_name_ends).utf8_lossy()
  @skip_past(">")
  if element is "svg" | "svg:svg" { _ = @open_svgs.pop() }
}

// Adds each path that starts before the document ends or is refused.
pub fn find_paths(text: [u8], edit paths: List<Span>) fails Malformed {
  var cursor = Cursor { text: text[..text.find_or_end(0)] }
  for byte in "\u{feff}".bytes {
    if not cursor.accept([byte]) and cursor.at > 0 { fail Malformed { at: cursor.at } }
    if cursor.at == 0 { break }
  }

  cursor.skip(spaces)
  if cursor.peek() != '<' { fail Malformed { at: cursor.at } }

  while cursor.at < cursor.text.size {
    if cursor.skip_comment_or_instruction() { continue }
    if cursor.accept("<![CDATA[") {
      cursor.skip_past("]]>")
    } else if cursor.accept("<!") {
      cursor.skip_declaration()
    } else if cursor.accept("</") {
      cursor.read_end_tag()
    } else if not cursor.accept("<") {
      cursor.at += 1
    } else if not spaces.has(cursor.peek()) {
      cursor.read_tag(edit paths)
    }
  }

  if cursor.at < text.size or not cursor.open_svgs.is_empty() { fail Malformed { at: cursor.at } }
}

// Puts a space for each byte of a line break, or of a reference to white space.
pub fn on_one_line(value: [u8]) -> List<u8> {
  var line = value.replace("\n", " ")
  for at in 0..line.size {
    (reference, some(_)) = value[at..].cut(';') else continue
    digits = reference.strip_prefix("&#") else continue
    code = if digits.strip_prefix("x") is some(hex) {
      hex.parse_digits(16)
    } else {
      digits.parse_digits(10)
    }

    if code is some(9 | 10 | 13 | 32) {
      for index in at..=at + reference.size { line[index] = ' ' }
    }
  }

  line
}
