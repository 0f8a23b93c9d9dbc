// Reads commands from bytes that arrive in chunks of any size. The grammar is the table `rule`.
// Usual numbers take a fast path, which leaves whatever it doesn't know to the table.

part proofs/scanner

import ./command { Letter, Operands, Slot }
import ./notation { Item, Reader }
import ./number { Number, Significand }
import ./numeral
import ./plain_number

pub table Mistake  | message: Str {
  unexpected_byte  | "this character isn't part of the notation"
  no_first_move    | "a path has to start with M or m"
  expected_command | "expected a command letter"
  expected_number  | "expected a number"
  expected_flag    | "expected an arc's flag, which is 0 or 1"
  expected_digit   | "expected a digit"
  too_many_digits  | "the number has more digits than can be kept exactly in 40 decimal places"
}

pub type State =
  | path_start
  | closed         // after Z, which takes no numbers
  | complete       // after a command's last number
  | before_number  // after a letter or a comma
  | between_numbers
  | before_flag    // after a comma
  | between_flags  // after an arc's rotation or its first flag
  | sign
  | whole
  | bare_point  // after a point that has no digit before it
  | fraction
  | exponent_mark
  | exponent_sign
  | exponent

type Class = space | comma | newline | bit | digit | sign | point | e | move | letter | other

// `repeat` and `end_number` leave their byte to be read again in the next state.
type Action =
  | go(State)
  | refuse(Mistake)
  | take_letter
  | repeat
  | take_sign
  | take_whole_digit
  | take_fraction_digit
  | take_exponent_sign
  | take_exponent_digit
  | end_number
  | take_flag
  | end_path

table class_of(byte: u8) -> Class {
  ' ' or '\t' or '\r' => :space
  ','                 => :comma
  '\n'                => :newline
  '0' or '1'          => :bit
  '2'..='9'           => :digit
  '+' or '-'          => :sign
  '.'                 => :point
  'E' or 'e'          => :e
  'M' or 'm'          => :move
  else                => if command.letter_of(byte) is none { :other } else { :letter }
}

table rule(state: State, class: Class) -> Action {
  // Inside a number. A sign or a second point ends it, as a separator would.
  :sign or :whole                    | :bit or :digit => :take_whole_digit
  :bare_point or :fraction           | :bit or :digit => :take_fraction_digit
  :sign                              | :point         => :go(:bare_point)
  :whole                             | :point         => :go(:fraction)
  :whole or :fraction                | :e             => :go(:exponent_mark)
  :exponent_mark                     | :sign          => :take_exponent_sign
  :exponent_mark or :exponent_sign   | :bit or :digit => :take_exponent_digit
  :exponent                          | :bit or :digit => :take_exponent_digit
  :whole or :fraction or :exponent   | _              => :end_number
  :sign or :bare_point               | _              => :refuse(:expected_digit)
  :exponent_mark or :exponent_sign   | _              => :refuse(:expected_digit)

  // Anywhere else.
  _                                  | :other         => :refuse(:unexpected_byte)
  _                                  | :space         => :go(state)

  // Inside a command.
  :between_numbers                   | :comma         => :go(:before_number)
  :before_number or :between_numbers | :sign          => :take_sign
  :before_number or :between_numbers | :bit or :digit => :take_whole_digit
  :before_number or :between_numbers | :point         => :go(:bare_point)
  :before_number or :between_numbers | _              => :refuse(:expected_number)
  :between_flags                     | :comma         => :go(:before_flag)
  :before_flag or :between_flags     | :bit           => :take_flag
  :before_flag or :between_flags     | _              => :refuse(:expected_flag)

  // Between commands.
  _                                  | :newline       => :end_path
  _                                  | :move          => :take_letter
  :path_start                        | _              => :refuse(:no_first_move)
  _                                  | :letter        => :take_letter
  :closed                            | _              => :refuse(:expected_command)
  :complete                          | _              => :repeat
}

// The tables above, worked out for every byte when the program is built.
const actions = all_actions()
const letters = List.filled_by(256, byte => command.letter_of(u8(byte)))

fn all_actions() -> [[Action; 256]; State.all.size] {
  claim every state: State { is_row(result[Int(state)], state, 256) }

  var all_states = [[Action.end_path; 256]; State.all.size]
  for state in State.all {
    for byte in 0..256 {
      invariant is_row(all_states[Int(state)], state, byte)

      all_states[Int(state)][byte] = rule(state, class_of(u8(byte)))
    }
  }

  all_states
}

// No input is long enough for its zeros to make up for an exponent this large.
const exponent_limit = 100_000_000_000_000_000

// The number that's being read, which is `digits` times ten to the power of `shift` and `exponent`.
type PendingNumber {
  is_negative: Bool = false,
  digits: Significand = Significand {},
  shift: Int = 0,
  is_exponent_negative: Bool = false,
  exponent: Int = 0,
}

fn PendingNumber.add_digit(edit self, byte: u8) {
  if not @digits.is_full() {
    @digits = @digits.then(byte - '0')
  } else if byte == '0' {
    @shift += 1
  } else {
    fail Mistake.too_many_digits
  }
}

fn PendingNumber.add_exponent_digit(edit self, byte: u8) {
  if @exponent >= exponent_limit { fail Mistake.too_many_digits }
  @exponent = @exponent * 10 + (byte - '0')
}

fn PendingNumber.value(self) -> Number {
  exponent = if @is_exponent_negative { -@exponent } else { @exponent }
  number.from_digits(@is_negative, @digits, @shift + exponent)
}

pub type Event = command | end_of_path

// After a `command` event, `letter` and `operands` hold that command.
pub type Scanner {
  pub readonly letter: Letter = Letter { verb: :move, is_relative: false },
  pub readonly operands: Operands = Operands {},
  state: State = :path_start,
  slot: Slot = 0,
  has_first_flag: Bool = false,
  is_after_flag: Bool = false,
  pending: PendingNumber = PendingNumber {},
  pub readonly reader: ProofOnly<Reader> = proof_only(Reader {}),
}

// Whether the scanner is where its `reader` is. That holds until it fails.
pub spec fn Scanner.is_in_step(self) -> Bool { @agrees_with(@reader) and not @has_just_repeated() }

// Whether the event is all that its `reader` has found since it had `before`.
pub spec fn Scanner.reports(self, event: Event?, before: [Item]) -> Bool {
  match event {
    some(:command) => @reader.items == before + [:command(@letter.with_operands(@operands))]
      and (@letter.verb is :move or not notation.is_path_start(before))
    some(:end_of_path) => @reader.items == before + [:end_of_path]
    none => @reader.items == before
  }
}

pub fn Scanner.new() -> Scanner {
  claim result.is_in_step(), result.reader == Reader {}

  Scanner {}
}

// Reads from `at` to the next event, or returns none at the end of the chunk. If it fails, `at` is
// the byte that showed the problem, and the scanner can't go on.
pub fn Scanner.next(edit self, chunk: [u8], edit at: Size) -> Event? {
  proved require @is_in_step(), at <= chunk.size

  // It follows the notation, by the table or by the fast path, and refuses only what that does.
  spec at_the_end = (old @reader).read(chunk[old at..])
  claim if fails { at_the_end is none }
  claim if succeeds {
    @is_in_step() and at <= chunk.size and @reader.read(chunk[at..]) == at_the_end
  }

  // Each event is the next thing that the text spells, and every number has the value of its text.
  spec before = old @reader.items
  claim if succeeds {
    @reports(result, before) and (result is not none or at == chunk.size)
  }

  claim if succeeds and result is some(:end_of_path) { at > 0 and chunk[at - 1] == '\n' }

  claim if succeeds and result is not none {
    @work_left(chunk, at) < (old self).work_left(chunk, old at)
  }

  while at < chunk.size {
    decreases @work_left(chunk, at)
    invariant @work_left(chunk, at) <= (old self).work_left(chunk, old at)
    invariant at <= chunk.size, @agrees_with(@reader), @reader.items == before
    invariant if at < chunk.size { @may_meet(chunk[at]) } else { not @has_just_repeated() }

    if @is_after_flag { @look_past_flag(chunk[at]) }
    if @state is :before_number | :between_numbers
        and chunk.slice(at, at + plain_number.window_size) is some(window)
        and plain_number.parse(window, @state is :between_numbers) is some(found) {
      spec start = Int(chunk[at] == ' ' or (chunk[at] == ',' and @state is :between_numbers))
      proof skip_number(@reader, chunk, at, start, found.size, found.value)
      at += found.size
      @add_number(found.value)
      if @state is :complete { return :command }
      continue
    }

    spec (reader, from) = (@reader, at)
    proof notation.read_first(reader, chunk, from)
    event = @follow_table(chunk[at], edit at)
    proof notation.read_first(@reader, chunk, from)
    if event is not none { return event }
  }

  none
}

inline fn action_for(state: State, byte: u8) -> Action {
  claim result == rule(state, class_of(byte))

  actions[Int(state)][byte]
}

// Takes one step, which either passes the byte or leaves it to be read again.
inline fn Scanner.follow_table(edit self, byte: u8, edit at: Size) -> Event? {
  proved require @agrees_with(@reader), @may_meet(byte)

  spec next = (old @reader).then(byte)
  claim if fails { next is none }
  claim if succeeds {
    @agrees_with(@reader) and @reports(result, old @reader.items)
  }

  claim if succeeds and at != old at { at == old at + 1 and @reader == next }
  claim if succeeds and at == old at { @reader.then(byte) == next and @may_meet(byte) }
  claim if succeeds and result is some(:end_of_path) { at != old at and byte == '\n' }
  claim if succeeds and at == old at { rereads_left(@state) < rereads_left(old @state) }
  claim if succeeds and @has_just_repeated() { at == old at and result is none }

  proof {
    letters_agree(byte)
    cases @state
  }

  match action_for(@state, byte) {
    :go(state) => @state = state
    :refuse(mistake) => fail mistake
    :take_letter => {
      @begin(letters[byte] else panic("the table only takes a command's letter"))
      if @state is :closed {
        @pass(byte, edit at)
        return :command
      }
    }
    :repeat => {
      @begin(@letter.implied() else panic("the table never repeats Z"))
      @state = :between_numbers
      return none
    }
    :take_sign => {
      @pending.is_negative = byte == '-'
      @state = :sign
    }
    :take_whole_digit => {
      proof add_digit_to(@pending, @reader.numeral, byte)
      @pending.add_digit(byte)
      @state = :whole
    }
    :take_fraction_digit => {
      proof add_digit_to(@pending, @reader.numeral, byte)
      @pending.add_digit(byte)
      @pending.shift -= 1
      @state = :fraction
    }
    :take_exponent_sign => {
      @pending.is_exponent_negative = byte == '-'
      @state = :exponent_sign
    }
    :take_exponent_digit => {
      @pending.add_exponent_digit(byte)
      @state = :exponent
    }
    :end_number => {
      proof has_its_value(@pending, @reader.numeral, @state)
      @add_number(@pending.value())
      @pending = PendingNumber {}
      return if @state is :complete { :command } else { none }
    }
    :take_flag => @add_flag(byte == '1')
    :end_path => {
      @state = :path_start
      @pass(byte, edit at)
      return :end_of_path
    }
  }

  @pass(byte, edit at)
  none
}

inline fn Scanner.pass(edit self, byte: u8, edit at: Size) {
  @reader = proof_only(@reader.then(byte) else @reader)
  at += 1
}

fn Scanner.begin(edit self, letter: Letter) {
  @letter = letter
  @slot = letter.verb.first_slot
  @state = if letter.verb is :close { :closed } else { :before_number }
}

fn Scanner.add_number(edit self, value: Number) {
  proved require is_in_command(@state), not is_at_flag(@state), @has_place_of(@reader)
  claim (old @reader).add(value.units()) == @reader, @has_place_of(@reader)
  claim @state is :complete | :between_flags | :between_numbers, not @has_just_repeated()
  claim @letter == old @letter, @pending == old @pending
  claim @reports(if @state is :complete { :command } else { none }, old @reader.items)

  @reader = proof_only(@reader.add(value.units()) else @reader)
  @operands.slots[@slot] = value
  @slot += 1
  @state = if @slot == @letter.verb.end_slot {
    :complete
  } else if @letter.verb is :arc and @slot == command.endpoint {
    :between_flags
  } else {
    :between_numbers
  }
}

fn Scanner.add_flag(edit self, flag: Bool) {
  if @has_first_flag {
    @operands.is_clockwise = flag
  } else {
    @operands.is_large_arc = flag
    @operands.has_joined_flags = false
  }

  @state = if @has_first_flag { :between_numbers } else { :between_flags }
  @has_first_flag = not @has_first_flag
  @is_after_flag = true
}

// Notes whether a reader that takes flags for numbers would read this byte as part of the flag.
fn Scanner.look_past_flag(edit self, byte: u8) {
  if byte is '0'..='9' | '.' { @operands.has_joined_flags = true }
  @is_after_flag = false
}
