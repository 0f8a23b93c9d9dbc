// Finds the paths in an SVG document, a byte at a time. It keeps no names, so it checks only as
// much of XML as it needs to tell a path, an animation or an svg tag from what looks like one.

import ./scanner

pub table Mistake | message: Str {
  no_first_tag    | "a document has to start with <"
  zero_byte       | "a document can't have a zero byte"
  no_value        | "expected the attribute's value, in quotes"
  bad_reference   | scanner.Mistake.unexpected_byte.message
  animated_path   | "the document animates a path"
  unfinished      | "the document ends inside a tag, a comment or the like"
  open_svg        | "the document ends with an svg element still open"
}

const byte_order_mark: [u8] = [0xef, 0xbb, 0xbf]
const cdata_keyword = "CDATA["
const svg_prefix = "svg:"
const svg_name = "svg:svg"
const path_name = "path"
const target_name = "attributeName"  // says which attribute an animation changes

// The subset is the part of a DOCTYPE that's between its brackets.
pub type Scope = content | subset

pub type Tag = start | end
pub type Element = path | svg | other
pub type Attribute = path_data | target(Element, matched: u8) | other(Element)
pub type Quote = u8 where it == '"' or it == '\''

// How much of a character reference has been read. A larger code than a space's is refused at once.
pub type Reference = ampersand | hash | decimal(Code) | hexadecimal(Code)
pub type Code = u8 where it <= ' '

// What the bytes so far have led to. `matched` counts the bytes of a fixed word or a closing mark.
pub type Place =
  | byte_order_mark(matched: u8)
  | before_first_tag
  | text(Scope)
  | after_angle(Scope)  // <
  | after_bang(Scope)   // <!
  | after_dash(Scope)   // <!-
  | comment(Scope, matched: u8)
  | instruction(Scope, matched: u8)
  | cdata_keyword(matched: u8)
  | cdata(matched: u8)
  | declaration
  | literal(Scope, Quote)
  | end_tag(Element)
  | svg_name(Tag, matched: u8)
  | path_name(matched: u8)
  | other_name
  | tag(Element)
  | after_slash(Element)
  | attribute_name(Attribute)
  | before_equals(Attribute)
  | before_value(Attribute)
  | value(Element, Quote)
  | target(Element, Quote, matched: u8)
  | path(Quote)
  | reference(Quote, Reference)
  | refused(Mistake)

pub const start = Place.byte_order_mark(0)

pub fn Place.is_in_path(self) -> Bool { self is :path(_) | :reference(_, _) }

// Returns why a document can't end here.
pub fn Place.mistake_at_end(self, open_svgs: Int) -> Mistake? {
  match self {
    :text(:content) => if open_svgs == 0 { none } else { :open_svg }
    :byte_order_mark(_) | :before_first_tag => :no_first_tag
    else => :unfinished
  }
}

// Returns 1 if this byte opens an svg element, and -1 if it closes one. `<svg/>` does neither.
pub fn Place.svgs_opened_by(self, byte: u8) -> Int {
  if byte != '>' { return 0 }

  match self {
    :svg_name(:start, matched) if is_svg_name(matched) => 1
    :svg_name(:end, matched) if is_svg_name(matched) => -1
    :tag(:svg) => 1
    :end_tag(:svg) => -1
    else => 0
  }
}

pub fn Place.then(self, byte: u8) -> Place {
  claim never panics

  if byte == 0 and self is not :reference(_, _) { return :refused(:zero_byte) }

  match self {
    :byte_order_mark(matched) => in_byte_order_mark(matched, byte)
    :before_first_tag => before_first_tag(byte)
    :text(:content) => if byte == '<' { :after_angle(:content) } else { self }
    :text(:subset) => in_declaration(:subset, byte)

    :after_angle(scope) if byte == '!' => :after_bang(scope)
    :after_angle(scope) if byte == '?' => :instruction(scope, 0)
    :after_angle(:content) => at_tag_start(byte)
    :after_angle(:subset) => in_declaration(:subset, byte)
    :after_bang(:content) if byte == '[' => :cdata_keyword(0)
    :after_bang(scope) => if byte == '-' { :after_dash(scope) } else { in_declaration(scope, byte) }
    :after_dash(scope) => if byte == '-' { :comment(scope, 0) } else { in_declaration(scope, byte) }

    :comment(scope, 2) | :instruction(scope, 1) if byte == '>' => :text(scope)
    :comment(scope, matched) => :comment(scope, count_last_two(matched, byte == '-'))
    :instruction(scope, _) => :instruction(scope, u8(byte == '?'))
    :cdata_keyword(matched) => in_cdata_keyword(matched, byte)
    :cdata(2) if byte == '>' => :text(:content)
    :cdata(matched) => :cdata(count_last_two(matched, byte == ']'))
    :declaration => in_declaration(:content, byte)
    :literal(:content, quote) => if byte == quote { :declaration } else { self }
    :literal(:subset, quote) => if byte == quote { :text(:subset) } else { self }

    :end_tag(element) => in_end_tag(element, byte)
    :svg_name(tag, matched) => in_svg_name(tag, matched, byte)
    :path_name(matched) => in_path_name(matched, byte)
    :other_name => in_other_name(byte)
    :tag(element) | :after_slash(element) => in_tag(element, byte)
    :attribute_name(attribute) if byte == '=' or ends_name(byte) => before_equals(attribute, byte)
    :attribute_name(:path_data) => :attribute_name(:other(:path))
    :attribute_name(:target(element, matched)) => in_target_name(element, matched, byte)
    :attribute_name(:other(_)) => self
    :before_equals(attribute) => before_equals(attribute, byte)
    :before_value(attribute) => before_value(attribute, byte)

    // A morph needs the same letters in each of its shapes, so its path can't be respelled.
    :target(element, quote, 0) if byte == 'd' => :target(element, quote, 1)
    :target(_, quote, 1) if byte == quote => :refused(:animated_path)
    :target(element, quote, _) | :value(element, quote) => {
      if byte == quote { :tag(element) } else { :value(element, quote) }
    }

    :path(quote) if byte == quote => :tag(:path)
    :path(quote) => if byte == '&' { :reference(quote, :ampersand) } else { self }
    :reference(quote, :decimal(code) | :hexadecimal(code)) if byte == ';' and is_space(code) => {
      :path(quote)
    }
    :reference(quote, so_far) => {
      if so_far.then(byte) is some(longer) {
        :reference(quote, longer)
      } else {
        :refused(:bad_reference)
      }
    }
    :refused(_) => self
  }
}

// Whether none of these bytes changes the place or ends a line.
pub spec fn Place.is_kept_by(self, run: [u8]) -> Bool {
  every byte in run { @then(byte) == self and byte != '\n' }
}

// Counts the first bytes that can be passed over together. That's most of a document.
pub fn Place.run_size(self, text: [u8]) -> Size {
  claim result <= text.size, @is_kept_by(text[..result])
  claim if result > 0 { self is not :reference(_, _) }

  (closer, other): (u8, u8) = match self {
    :text(:content) => ('<', 0)
    :comment(_, 0) => ('-', 0)
    :cdata(0) => (']', 0)
    :value(_, quote) => (quote, 0)
    :path(quote) => (quote, '&')
    else => return 0
  }

  text.find_where(byte => byte == closer or byte == other or byte is '\n' | 0) else text.size
}

fn is_space(byte: u8) -> Bool { byte is ' ' | '\t' | '\r' | '\n' }

fn ends_name(byte: u8) -> Bool { is_space(byte) or byte is '/' | '>' }

// A longer run of dashes or brackets closes just as two do.
fn count_last_two(matched: u8, is_another: Bool) -> u8 {
  if not is_another { 0 } else if matched == 0 { 1 } else { 2 }
}

fn in_byte_order_mark(matched: u8, byte: u8) -> Place {
  if byte_order_mark.get(matched) != byte {
    return if matched == 0 { before_first_tag(byte) } else { :refused(:no_first_tag) }
  }

  if matched + 1 == byte_order_mark.size {
    :before_first_tag
  } else {
    :byte_order_mark(matched + 1)
  }
}

fn before_first_tag(byte: u8) -> Place {
  if byte == '<' { return :after_angle(:content) }
  if is_space(byte) { :before_first_tag } else { :refused(:no_first_tag) }
}

// A `>` in the subset only ends one of its declarations, and the DOCTYPE goes on.
fn in_declaration(scope: Scope, byte: u8) -> Place {
  if Quote.of(byte) is some(quote) { return :literal(scope, quote) }

  match (scope, byte) {
    (:content, '>') => :text(:content)
    (:content, '[') => :text(:subset)
    (:subset, '<') => :after_angle(:subset)
    (:content, _) | (:subset, ']') => :declaration
    (:subset, _) => :text(:subset)
  }
}

// After any other word, the bracket before it opened a subset.
fn in_cdata_keyword(matched: u8, byte: u8) -> Place {
  if cdata_keyword.get(matched) != byte { return in_declaration(:subset, byte) }
  if matched + 1 == cdata_keyword.size { :cdata(0) } else { :cdata_keyword(matched + 1) }
}

fn at_tag_start(byte: u8) -> Place {
  if byte == '/' { return :svg_name(:end, 0) }
  if is_space(byte) { return :text(:content) }
  in_svg_name(:start, 0, byte)
}

fn is_svg_name(matched: u8) -> Bool { matched == "svg".size or matched == svg_name.size }

// Every element's name starts here, since a path's may have the same prefix.
fn in_svg_name(tag: Tag, matched: u8, byte: u8) -> Place {
  if svg_name.get(matched) == byte { return :svg_name(tag, matched + 1) }

  is_svg = is_svg_name(matched) and ends_name(byte)
  if tag is :end {
    return in_end_tag(if is_svg { :svg } else { :other }, byte)
  }

  if is_svg { return in_tag(:svg, byte) }
  if matched == 0 or matched == svg_prefix.size { return in_path_name(0, byte) }
  in_other_name(byte)
}

fn in_path_name(matched: u8, byte: u8) -> Place {
  if path_name.get(matched) == byte { return :path_name(matched + 1) }
  if matched == path_name.size and ends_name(byte) {
    in_tag(:path, byte)
  } else {
    in_other_name(byte)
  }
}

fn in_other_name(byte: u8) -> Place {
  if ends_name(byte) { in_tag(:other, byte) } else { :other_name }
}

fn in_end_tag(element: Element, byte: u8) -> Place {
  if byte == '>' { :text(:content) } else { :end_tag(element) }
}

fn in_tag(element: Element, byte: u8) -> Place {
  if byte == '>' { return :text(:content) }
  if byte == '/' { return :after_slash(element) }
  if is_space(byte) { return :tag(element) }
  if byte == '=' { return :before_value(:other(element)) }
  if element is :path and byte == 'd' { return :attribute_name(:path_data) }
  in_target_name(element, 0, byte)
}

fn in_target_name(element: Element, matched: u8, byte: u8) -> Place {
  if target_name.get(matched) != byte { return :attribute_name(:other(element)) }
  :attribute_name(:target(element, matched + 1))
}

fn before_equals(attribute: Attribute, byte: u8) -> Place {
  if byte == '=' { return :before_value(attribute) }
  if is_space(byte) { :before_equals(attribute) } else { :refused(:no_value) }
}

fn before_value(attribute: Attribute, byte: u8) -> Place {
  if is_space(byte) { return :before_value(attribute) }

  quote = Quote.of(byte) else return :refused(:no_value)
  match attribute {
    :path_data => :path(quote)
    :target(element, matched) if matched == target_name.size => :target(element, quote, 0)
    :target(element, _) | :other(element) => :value(element, quote)
  }
}

fn Reference.then(self, byte: u8) -> Reference? {
  match self {
    :ampersand => if byte == '#' { :hash } else { none }
    :hash => if byte == 'x' { :hexadecimal(0) } else { :decimal(try add_digit(0, 10, byte)) }
    :decimal(code) => :decimal(try add_digit(code, 10, byte))
    :hexadecimal(code) => :hexadecimal(try add_digit(code, 16, byte))
  }
}

inline fn add_digit(code: Code, radix: u8, byte: u8) -> Code? {
  Code.of(Int(code) * radix + try byte.to_digit(radix))
}
