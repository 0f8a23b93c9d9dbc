// Writes commands with as few letters and separators as will read back the same.

part proofs/writer

import ./command { Letter, Operands, Verb }
import ./digits { Digits, Lead }
import ./notation { Item, Reader }
import ./numeral { Numeral }
import ./scanner

// What has just been written. It's `open` after a letter or a flag, which nothing can run into.
pub type Tail = open | whole | fraction

// What goes between two numbers.
pub table Joint | size: Int | byte: u8 {
  nothing       | 0         | 0
  space         | 1         | ' '
  point         | 1         | '.'
}

// After a fraction, `.0` is no longer than a space and `0`, and lets the next fraction run on.
pub table joint(tail: Tail, lead: Lead) -> Joint {
  :open     | _      => :nothing
  _         | :minus => :nothing
  :fraction | :point => :nothing
  :fraction | :zero  => :point
  _         | _      => :space
}

// Whether the scanner's table ends a number that has this tail when it meets this byte.
spec fn is_ended_by(tail: Tail, byte: u8) -> Bool {
  state: scanner.State = if tail is :fraction { :fraction } else { :whole }
  scanner.rule(state, scanner.class_of(byte)) is :end_number
}

spec fn can_start(lead: Lead, byte: u8) -> Bool {
  match lead {
    :minus => byte == '-'
    :point => byte == '.'
    :zero => byte == '0'
    :digit => '1' <= byte <= '9'
  }
}

// No number runs into the one before it.
pub proof fn numbers_stay_apart(tail: Tail, lead: Lead, first_byte: u8) {
  require tail is not :open, can_start(lead, first_byte)

  spec between = joint(tail, lead)
  claim is_ended_by(tail, if between is :nothing { first_byte } else { between.byte })

  // A point that's put in front of a number doesn't change its value.
  claim if between is :point { lead is :zero }
}

// The same table as an array, since its branches would be unpredictable.
const joints = all_joints()

fn all_joints() -> [[Joint; Lead.all.size]; Tail.all.size] {
  claim every tail: Tail {
    every lead: Lead { result[Int(tail)][Int(lead)] == joint(tail, lead) }
  }

  var all_tails = [[Joint.space; Lead.all.size]; Tail.all.size]
  for tail in Tail.all {
    for lead in Lead.all { all_tails[Int(tail)][Int(lead)] = joint(tail, lead) }
  }

  all_tails
}

fn joint_before(digits: Digits, tail: Tail) -> Joint {
  claim result == joint(tail, digits.lead())

  joints[Int(tail)][Int(digits.lead())]
}

fn tail_after(before: Joint, digits: Digits) -> Tail {
  if digits.has_point() | (before is :point) { :fraction } else { :whole }
}

fn has_flags_before(verb: Verb, slot: Int) -> Bool { verb is :arc and slot == command.endpoint }

// A space, since a flag would run into the number before it, and then the two flags.
const flags_size = 3

pub data Extent { size: Int, tail: Tail }

// Returns how many bytes a command's operands would take after `tail`, and how they would end.
pub fn measure(verb: Verb, operands: Operands, tail: Tail) -> Extent {
  var extent = Extent { size: 0, tail }
  for slot in verb.first_slot..verb.end_slot {
    if has_flags_before(verb, slot) {
      extent = Extent { size: extent.size + flags_size, tail: :open }
    }

    digits = Digits(operands.slots[slot])
    before = joint_before(digits, extent.tail)
    extent.size += before.size + digits.size()
    extent.tail = tail_after(before, digits)
  }

  extent
}

// Whether a command's first number can follow the last one of another with no space between them.
pub fn runs_on(verb: Verb, operands: Operands, tail: Tail) -> Bool {
  tail is not :open and joint_before(Digits(operands.slots[verb.first_slot]), tail) is not :space
}

pub type Writer {
  output: List<u8> = [],
  implied: Letter? = none,
  tail: Tail = :open,
  pub readonly discarded: ProofOnly<List<u8>> = proof_only([]),
  pub readonly items: ProofOnly<List<Item>> = proof_only([]),  // all that it was given to write
}
  // The bytes read back as exactly those commands, with every letter that was left out. A reader
  // would supply `implied` next.
  claim reads_as(@discarded + @output, @tail, Reader { items: @items, letter: @implied })
  claim if @implied is some(next) {
    next.verb is not :close and not notation.is_path_start(@items)
  }

// All that has been written.
pub spec fn Writer.text(self) -> [u8] { @discarded + @output }

// Whether this is the `earlier` writer, with nothing done to it but to add bytes.
pub spec fn Writer.continues(self, earlier: Writer) -> Bool {
  @discarded == earlier.discarded and earlier.bytes().is_prefix_of(@bytes())
}

// Whether the text is whole lines, which spell the items.
pub spec fn Writer.is_at_line_start(self) -> Bool {
  Reader {}.read(@text()) == Reader { items: @items }
}

pub fn Writer.new() -> Writer {
  claim result.text() == [], result.items == []

  Writer {}
}

pub fn Writer.bytes(self) -> [u8] { @output }

// Forgets the first bytes, once they've been passed on.
pub fn Writer.discard(edit self, count: Size) {
  claim @discarded == old @discarded + (old @output)[..count]
  claim @text() == (old self).text(), @items == old @items

  spec first = @output
  @output.remove_range(0, count)
  @discarded = proof_only(@discarded + first[..count])
}

// Leaves out the letter whenever it's implied, since a separator is never longer.
pub fn Writer.write(edit self, letter: Letter, operands: Operands) {
  proved require letter.verb is :move or not notation.is_path_start(@items)

  spec written = letter.with_operands(operands)
  claim @items == old @items + [:command(written)]
  claim @continues(old self)

  spec var reader = Reader { items: @items, letter: @implied }
  if @implied != letter {
    proof add_letter(@discarded + @output, @tail, reader, letter)
    spec reader = reader.begin(letter) else reader
    @output.push(letter.byte())
    @tail = :open
  }

  prove is_partway(reader, @items, written, 0) by { cases letter.verb }
  for slot in letter.verb.first_slot..letter.verb.end_slot {
    invariant reads_as(@discarded + @output, @tail, reader), (old @output).is_prefix_of(@output)
    invariant is_partway(reader, @items, written, command.count_before(letter.verb, slot))

    if has_flags_before(letter.verb, slot) {
      proof add_flags(
        @discarded + @output,
        @tail,
        reader,
        operands.is_large_arc,
        operands.is_clockwise,
      )
      spec reader = Reader { ..reader, values: written.values[..5], mark: :nothing }
      @output.extend([' ', '0' + u8(operands.is_large_arc), '0' + u8(operands.is_clockwise)])
      @tail = :open
    }

    digits = Digits(operands.slots[slot])
    before = joint_before(digits, @tail)

    proof add_number(@discarded + @output, @tail, reader, digits, operands.slots[slot].units())
    spec reader = reader.add(operands.slots[slot].units()) else reader

    // This too avoids a branch.
    @output.push(before.byte)
    @output.truncate(@output.size - 1 + before.size)

    digits.write(edit @output)
    @tail = tail_after(before, digits)
  }

  @implied = letter.implied()
  @items = proof_only(@items + [:command(written)])
}

pub fn Writer.end_path(edit self) {
  claim @items == old @items + [:end_of_path]
  claim @continues(old self), @is_at_line_start(), @bytes() == (old self).bytes() + ['\n']

  @output.push('\n')
  @implied = none
  @tail = :open
  @items = proof_only(@items + [:end_of_path])
}
