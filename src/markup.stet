// Finds the paths in an SVG document, a byte at a time. It keeps no names, so it checks only as
// much of XML as it needs to tell a path, an animation or an svg tag from what looks like one.

import ./scanner

pub table Mistake | message: Str {
  no_first_tag    | "a document has to start with <"
  zero_byte       | "a document can't have a zero byte"
  no_value        | "expected the attribute's value, in quotes"
  bad_reference   | scanner.Mistake.unexpected_byte.message
  animated_path   | "the document animates a path"
  unfinished      | "the document ends inside a tag, a comment or the like"
  open_svg        | "the document ends with an svg element still open"
}

const byte_order_mark: [u8] = [0xef, 0xbb, 0xbf]
const cdata_keyword = "CDATA["
const animation_key = "attributeName"  // its value is the attribute that an animation changes

// The subset is the part of a DOCTYPE that's between its brackets.
pub type Scope = content | subset

pub type Tag = start | end
pub type Element = path | svg | other
pub type Attribute = path_data | animation_key(Element, matched: u8) | other(Element)
pub type Quote = u8 where it == '"' or it == '\''

// As much of an element's name as has been read. `svg` and `path` may each have the prefix `svg:`.
pub type Name =
  | empty
  | s
  | sv
  | svg
  | prefix
  | prefix_s
  | prefix_sv
  | prefix_svg
  | p
  | pa
  | pat
  | path
  | other

table longer_name(name: Name, byte: u8) -> Name {
  :empty            | 's' => :s
  :s                | 'v' => :sv
  :sv               | 'g' => :svg
  :svg              | ':' => :prefix
  :prefix           | 's' => :prefix_s
  :prefix_s         | 'v' => :prefix_sv
  :prefix_sv        | 'g' => :prefix_svg
  :empty or :prefix | 'p' => :p
  :p                | 'a' => :pa
  :pa               | 't' => :pat
  :pat              | 'h' => :path
  _                 | _   => :other
}

table element_named(name: Name) -> Element {
  :svg or :prefix_svg => :svg
  :path               => :path
  else                => :other
}

// How much of a character reference has been read. A larger code than a space's is refused at once.
pub type Reference = ampersand | hash | decimal(Code) | hexadecimal(Code)
pub type Code = u8 where it <= ' '

// What the bytes so far have led to. `matched` always counts the bytes of the fixed word that has
// the same name as its case.
pub type Place =
  | byte_order_mark(matched: u8)
  | before_first_tag
  | text(Scope)
  | after_angle(Scope)  // <
  | after_bang(Scope)   // <!
  | after_dash(Scope)   // <!-
  | comment(Scope, dashes: u8)
  | instruction(Scope, is_after_question_mark: Bool)
  | cdata_keyword(matched: u8)
  | cdata(brackets: u8)
  | declaration
  | literal(Scope, Quote)
  | element_name(Tag, Name)
  | end_tag(Element)
  | tag(Element)
  | after_slash(Element)
  | attribute_name(Attribute)
  | before_equals(Attribute)
  | before_value(Attribute)
  | value(Element, Quote)
  | animation_value(Element, Quote)    // attributeName="
  | animation_value_d(Element, Quote)  // attributeName="d
  | path(Quote)
  | reference(Quote, Reference)
  | refused(Mistake)

pub const start = Place.byte_order_mark(0)

// How far a document has been read.
pub type Progress { pub readonly place: Place = start, pub readonly open_svgs: Int = 0 }

pub fn Progress.new() -> Progress { Progress {} }

pub inline fn Progress.then(self, byte: u8) -> Progress {
  open_svgs = max(@open_svgs + @place.svgs_opened_by(byte), 0)  // A spare end tag is ignored.
  Progress { place: @place.then(byte), open_svgs }
}

// Returns why a document can't end here.
pub fn Progress.mistake_at_end(self) -> Mistake? {
  match @place {
    :text(:content) => if @open_svgs == 0 { none } else { :open_svg }
    :byte_order_mark(_) | :before_first_tag => :no_first_tag
    else => :unfinished
  }
}

pub fn Place.is_in_path(self) -> Bool { self is :path(_) | :reference(_, _) }

// Returns 1 if this byte opens an svg element, and -1 if it closes one. `<svg/>` does neither.
pub fn Place.svgs_opened_by(self, byte: u8) -> Int {
  if byte != '>' { return 0 }

  match self {
    :element_name(:start, name) if element_named(name) is :svg => 1
    :element_name(:end, name) if element_named(name) is :svg => -1
    :tag(:svg) => 1
    :end_tag(:svg) => -1
    else => 0
  }
}

pub inline fn Place.then(self, byte: u8) -> Place {
  claim never panics

  if byte == 0 and self is not :reference(_, _) { return :refused(:zero_byte) }

  match self {
    :byte_order_mark(matched) => in_byte_order_mark(matched, byte)
    :before_first_tag => before_first_tag(byte)
    :text(:content) => if byte == '<' { :after_angle(:content) } else { self }
    :text(:subset) => in_declaration(:subset, byte)

    :after_angle(scope) if byte == '!' => :after_bang(scope)
    :after_angle(scope) if byte == '?' => :instruction(scope, false)
    :after_angle(:content) => at_tag_start(byte)
    :after_angle(:subset) => in_declaration(:subset, byte)
    :after_bang(:content) if byte == '[' => :cdata_keyword(0)
    :after_bang(scope) => if byte == '-' { :after_dash(scope) } else { in_declaration(scope, byte) }
    :after_dash(scope) => if byte == '-' { :comment(scope, 0) } else { in_declaration(scope, byte) }

    :comment(scope, 2) | :instruction(scope, true) if byte == '>' => :text(scope)
    :comment(scope, dashes) => :comment(scope, count_last_two(dashes, byte == '-'))
    :instruction(scope, _) => :instruction(scope, byte == '?')
    :cdata_keyword(matched) => in_cdata_keyword(matched, byte)
    :cdata(2) if byte == '>' => :text(:content)
    :cdata(brackets) => :cdata(count_last_two(brackets, byte == ']'))
    :declaration => in_declaration(:content, byte)
    :literal(:content, quote) => if byte == quote { :declaration } else { self }
    :literal(:subset, quote) => if byte == quote { :text(:subset) } else { self }

    :element_name(tag, name) => in_element_name(tag, name, byte)
    :end_tag(element) => in_end_tag(element, byte)
    :tag(element) | :after_slash(element) => in_tag(element, byte)
    :attribute_name(attribute) if byte == '=' or ends_name(byte) => before_equals(attribute, byte)
    :attribute_name(:path_data) => :attribute_name(:other(:path))
    :attribute_name(:animation_key(element, matched)) => in_animation_key(element, matched, byte)
    :attribute_name(:other(_)) => self
    :before_equals(attribute) => before_equals(attribute, byte)
    :before_value(attribute) => before_value(attribute, byte)

    // A morph needs the same letters in each of its shapes, so its path can't be respelled.
    :animation_value(element, quote) if byte == 'd' => :animation_value_d(element, quote)
    :animation_value_d(_, quote) if byte == quote => :refused(:animated_path)
    :animation_value(element, quote)
        | :animation_value_d(element, quote)
        | :value(element, quote) => {
      if byte == quote { :tag(element) } else { :value(element, quote) }
    }

    :path(quote) if byte == quote => :tag(:path)
    :path(quote) => if byte == '&' { :reference(quote, :ampersand) } else { self }
    :reference(quote, :decimal(code) | :hexadecimal(code)) if byte == ';' and is_space(code) => {
      :path(quote)
    }
    :reference(quote, so_far) => {
      if so_far.then(byte) is some(longer) {
        :reference(quote, longer)
      } else {
        :refused(:bad_reference)
      }
    }
    :refused(_) => self
  }
}

// Whether none of these bytes changes the place or ends a line.
pub spec fn Place.is_kept_by(self, run: [u8]) -> Bool {
  every byte in run { @then(byte) == self and byte != '\n' }
}

// Counts the first bytes that can be passed over together. That's most of a document.
pub fn Place.run_size(self, text: [u8]) -> Size {
  claim result <= text.size, @is_kept_by(text[..result])
  claim if result > 0 { self is not :reference(_, _) }

  (closer, other): (u8, u8) = match self {
    :text(:content) => ('<', 0)
    :comment(_, 0) => ('-', 0)
    :cdata(0) => (']', 0)
    :value(_, quote) => (quote, 0)
    :path(quote) => (quote, '&')
    else => return 0
  }

  text.find_where(byte => byte == closer or byte == other or byte is '\n' | 0) else text.size
}

fn is_space(byte: u8) -> Bool { byte is ' ' | '\t' | '\r' | '\n' }

fn ends_name(byte: u8) -> Bool { is_space(byte) or byte is '/' | '>' }

// A longer run of dashes or brackets closes just as two do.
fn count_last_two(count: u8, is_another: Bool) -> u8 {
  if not is_another { 0 } else if count == 0 { 1 } else { 2 }
}

fn in_byte_order_mark(matched: u8, byte: u8) -> Place {
  if byte_order_mark.get(matched) != byte {
    return if matched == 0 { before_first_tag(byte) } else { :refused(:no_first_tag) }
  }

  if matched + 1 == byte_order_mark.size {
    :before_first_tag
  } else {
    :byte_order_mark(matched + 1)
  }
}

fn before_first_tag(byte: u8) -> Place {
  if byte == '<' { return :after_angle(:content) }
  if is_space(byte) { :before_first_tag } else { :refused(:no_first_tag) }
}

// A `>` in the subset only ends one of its declarations, and the DOCTYPE goes on.
fn in_declaration(scope: Scope, byte: u8) -> Place {
  if Quote.of(byte) is some(quote) { return :literal(scope, quote) }

  match (scope, byte) {
    (:content, '>') => :text(:content)
    (:content, '[') => :text(:subset)
    (:subset, '<') => :after_angle(:subset)
    (:content, _) | (:subset, ']') => :declaration
    (:subset, _) => :text(:subset)
  }
}

// After any other word, the bracket before it opened a subset.
fn in_cdata_keyword(matched: u8, byte: u8) -> Place {
  if cdata_keyword.get(matched) != byte { return in_declaration(:subset, byte) }
  if matched + 1 == cdata_keyword.size { :cdata(0) } else { :cdata_keyword(matched + 1) }
}

fn at_tag_start(byte: u8) -> Place {
  if byte == '/' { return :element_name(:end, :empty) }
  if is_space(byte) { return :text(:content) }
  in_element_name(:start, :empty, byte)
}

fn in_element_name(tag: Tag, name: Name, byte: u8) -> Place {
  if not ends_name(byte) { return :element_name(tag, longer_name(name, byte)) }

  match tag {
    :start => in_tag(element_named(name), byte)
    :end => in_end_tag(element_named(name), byte)
  }
}

fn in_end_tag(element: Element, byte: u8) -> Place {
  if byte == '>' { :text(:content) } else { :end_tag(element) }
}

fn in_tag(element: Element, byte: u8) -> Place {
  if byte == '>' { return :text(:content) }
  if byte == '/' { return :after_slash(element) }
  if is_space(byte) { return :tag(element) }
  if byte == '=' { return :before_value(:other(element)) }
  if element is :path and byte == 'd' { return :attribute_name(:path_data) }
  in_animation_key(element, 0, byte)
}

fn in_animation_key(element: Element, matched: u8, byte: u8) -> Place {
  if animation_key.get(matched) != byte { return :attribute_name(:other(element)) }
  :attribute_name(:animation_key(element, matched + 1))
}

fn before_equals(attribute: Attribute, byte: u8) -> Place {
  if byte == '=' { return :before_value(attribute) }
  if is_space(byte) { :before_equals(attribute) } else { :refused(:no_value) }
}

fn before_value(attribute: Attribute, byte: u8) -> Place {
  if is_space(byte) { return :before_value(attribute) }

  quote = Quote.of(byte) else return :refused(:no_value)
  match attribute {
    :path_data => :path(quote)
    :animation_key(element, matched) if matched == animation_key.size =>
      :animation_value(element, quote)
    :animation_key(element, _) | :other(element) => :value(element, quote)
  }
}

fn Reference.then(self, byte: u8) -> Reference? {
  match self {
    :ampersand => if byte == '#' { :hash } else { none }
    :hash => if byte == 'x' { :hexadecimal(0) } else { :decimal(try add_digit(0, 10, byte)) }
    :decimal(code) => :decimal(try add_digit(code, 10, byte))
    :hexadecimal(code) => :hexadecimal(try add_digit(code, 16, byte))
  }
}

inline fn add_digit(code: Code, radix: u8, byte: u8) -> Code? {
  Code.of(Int(code) * radix + try byte.to_digit(radix))
}
