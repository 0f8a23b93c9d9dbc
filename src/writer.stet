// Writes commands with as few letters and separators as will read back the same.

part proofs/writer

import ./command { Letter, Operands, Verb }
import ./digits { Lead }
import ./notation { Item, Reader }
import ./number { Number }
import ./numeral { Numeral }
import ./spelling { Spelling }

// What has just been written. It's `open` after a letter or the flags, which nothing can run into.
// An exponent counts as a `fraction`, since a point can't join either. So does `hundreds`, whose
// last two zeros are turned into `e2` if the next number needs that.
pub type Tail = open | whole | fraction | hundreds

// What goes between two numbers.
pub table Joint | size: Int | byte: u8 {
  nothing       | 0         | 0
  space         | 1         | ' '
  point         | 1         | '.'
}

// After a fraction, `.0` is no longer than a space and `0`, and lets the next fraction run on.
pub table joint(tail: Tail, lead: Lead) -> Joint {
  :open                  | _      => :nothing
  _                      | :minus => :nothing
  :fraction or :hundreds | :point => :nothing
  :fraction or :hundreds | :zero  => :point
  _                      | _      => :space
}

// The same table as an array, since its branches would be unpredictable.
const joints = all_joints()

fn all_joints() -> [[Joint; Lead.all.size]; Tail.all.size] {
  claim every tail: Tail {
    every lead: Lead { result[Int(tail)][Int(lead)] == joint(tail, lead) }
  }

  var all_tails = [[Joint.space; Lead.all.size]; Tail.all.size]
  for tail in Tail.all {
    for lead in Lead.all { all_tails[Int(tail)][Int(lead)] = joint(tail, lead) }
  }

  all_tails
}

inline fn spell_after(tail: Tail, value: Number) -> Spelling {
  Spelling(value, tail is :fraction | :hundreds)
}

inline fn joint_before(word: Spelling, tail: Tail) -> Joint {
  claim result == joint(tail, word.lead())

  joints[Int(tail)][Int(word.lead())]
}

inline fn tail_after(before: Joint, word: Spelling) -> Tail {
  if word.is_hundreds() { return :hundreds }
  if word.takes_point() & (before is not :point) { :whole } else { :fraction }
}

fn has_flags_before(verb: Verb, slot: Int) -> Bool { verb is :arc and slot == command.endpoint }

// How an arc's flags are written.
pub type Spacing = joined | apart

// The first space is always needed, since a flag would run into the number before it.
spec fn flags_text(operands: Operands, spacing: Spacing) -> [u8] {
  (first, second) = ('0' + u8(operands.is_large_arc), '0' + u8(operands.is_clockwise))
  if spacing is :joined { return [' ', first, second] }
  if operands.slots[command.endpoint].units() < 0 { return [' ', first, ' ', second] }
  [' ', first, ' ', second, ' ']
}

fn write_flags(operands: Operands, spacing: Spacing, edit output: List<u8>) {
  claim output == old output + flags_text(operands, spacing)

  (first, second) = ('0' + u8(operands.is_large_arc), '0' + u8(operands.is_clockwise))
  if spacing is :joined {
    output.extend([' ', first, second])
  } else {
    output.extend([' ', first, ' ', second])
    if not has_minus_after_flags(operands) { output.push(' ') }
  }
}

fn flags_size(operands: Operands, spacing: Spacing) -> Int {
  claim result == flags_text(operands, spacing).size

  if spacing is :joined { 3 } else if has_minus_after_flags(operands) { 4 } else { 5 }
}

fn has_minus_after_flags(operands: Operands) -> Bool {
  operands.slots[command.endpoint].is_negative()
}

pub data Extent { size: Int, tail: Tail }

// Returns how many bytes a command's operands would take after `tail`, and how they would end.
pub inline fn measure(verb: Verb, operands: Operands, tail: Tail, spacing: Spacing) -> Extent {
  var extent = Extent { size: 0, tail }
  for slot in verb.first_slot..verb.end_slot {
    if has_flags_before(verb, slot) {
      extent = Extent { size: extent.size + flags_size(operands, spacing), tail: :open }
    }

    word = spell_after(extent.tail, operands.slots[slot])
    before = joint_before(word, extent.tail)
    extent.size += before.size + word.size()
    extent.tail = tail_after(before, word)
  }

  extent
}

// Whether a number is better off right after `tail` than after a space or a letter. `.0001` isn't,
// as it could then be `1e-4`. `.0` is, as the next number may run on from it.
fn gains_from(value: Number, tail: Tail) -> Bool {
  word = spell_after(tail, value)
  joint_before(word, tail) is not :space and word.size() == spell_after(:open, value).size()
}

// Whether a command is better off right after the last number of another than after its own letter.
pub fn runs_on(verb: Verb, operands: Operands, tail: Tail) -> Bool {
  tail is not :open and gains_from(operands.slots[verb.first_slot], tail)
}

// Room for any number, with the separator and the flags before it.
const max_operand_size = 64
const max_command_size = 1 + command.slot_count * max_operand_size

pub type Writer {
  output: List<u8> = [],
  implied: Letter? = none,
  tail: Tail = :open,
  unsettled_size: Size = 0,  // of the last command, if its end may still change
  pub readonly discarded_size: Int = 0,
  pub readonly discarded: ProofOnly<List<u8>> = proof_only([]),
  pub readonly items: ProofOnly<List<Item>> = proof_only([]),  // all that it was given to write
}
  // The bytes read back as exactly those commands, with every letter that was left out. A reader
  // would supply `implied` next.
  claim reads_as(@discarded + @output, @tail, Reader { items: @items, letter: @implied })
  claim @discarded_size == @discarded.size
  claim @unsettled_size <= min(@output.size, max_command_size)
  claim if @tail is :hundreds {
    @unsettled_size >= 2
      and can_end_in_e2(@discarded + @output, Reader { items: @items, letter: @implied })
  }

  claim if @implied is some(next) {
    next.verb is not :close and not notation.is_path_start(@items)
  }

// All that has been written.
pub spec fn Writer.text(self) -> [u8] { @discarded + @output }

// Whether this is the `earlier` writer, with no change to the bytes that it had settled.
pub spec fn Writer.continues(self, earlier: Writer) -> Bool {
  @discarded == earlier.discarded and earlier.settled().is_prefix_of(@settled())
}

// Whether the text is whole lines, which spell the items.
pub spec fn Writer.is_at_line_start(self) -> Bool {
  Reader {}.read(@text()) == Reader { items: @items }
}

pub fn Writer.new() -> Writer {
  claim result.text() == [], result.items == []

  Writer {}
}

pub fn Writer.bytes(self) -> [u8] { @output }

// The bytes of the commands that no later one can change.
pub fn Writer.settled(self) -> [u8] { @output[..@output.size - @unsettled_size] }

// These two count from the start of the text, and so include what has been discarded.
pub fn Writer.text_size(self) -> Int { @discarded_size + @output.size }

pub fn Writer.settled_size(self) -> Int { @text_size() - @unsettled_size }

// Forgets the first bytes, once they've been passed on.
pub fn Writer.discard(edit self, count: Size) {
  require count <= @settled().size
  claim @discarded == old @discarded + (old @output)[..count]
  claim @text() == (old self).text(), @items == old @items

  spec first = @output
  @output.remove_range(0, count)
  @discarded_size += count
  @discarded = proof_only(@discarded + first[..count])
}

// Returns a writer that goes on from the same text, but doesn't hold the settled bytes.
pub fn Writer.fork(self) -> Writer {
  claim result.discarded == @discarded + @settled(), result.items == @items

  Writer {
    output: @output.last_items(@unsettled_size),
    implied: @implied,
    tail: @tail,
    unsettled_size: @unsettled_size,
    discarded_size: @settled_size(),
    discarded: proof_only(@discarded + @settled()),
    items: @items,
  }
}

// Whether the fork's text is the same as this one's, up to the first byte that the fork holds.
pub spec fn Writer.can_adopt(self, fork: Writer) -> Bool {
  kept = fork.discarded.size - @discarded.size
  0 <= kept <= @settled().size and fork.discarded == @discarded + @bytes()[..kept]
}

// Replaces all that came after a fork was made with the fork's own bytes.
pub fn Writer.adopt(edit self, fork: Writer) {
  proved require @can_adopt(fork)
  claim @items == fork.items, @discarded == old @discarded
  claim @discarded.size + @settled().size >= fork.discarded.size

  @output.truncate(fork.discarded_size - @discarded_size)
  @output.extend(fork.output)
  @implied = fork.implied
  @tail = fork.tail
  @unsettled_size = fork.unsettled_size
  @items = fork.items
}

// Leaves out the letter whenever it's implied, since a separator is never longer.
pub fn Writer.write(edit self, letter: Letter, operands: Operands, spacing: Spacing) {
  proved require letter.verb is :move or not notation.is_path_start(@items)

  spec written = letter.with_operands(operands)
  claim @items == old @items + [:command(written)]
  claim @continues(old self)

  start = @output.size
  spec var reader = Reader { items: @items, letter: @implied }
  if @implied != letter {
    proof add_letter(@discarded + @output, @tail, reader, letter)
    spec reader = reader.begin(letter) else reader
    @output.push(letter.byte())
    @tail = :open
  }

  prove is_partway(reader, @items, written, 0) by { cases letter.verb }
  for slot in letter.verb.first_slot..letter.verb.end_slot {
    invariant reads_as(@discarded + @output, @tail, reader),
      (old self).settled().is_prefix_of(@output)
    invariant 0 <= @output.size - start <= 1 + slot * max_operand_size
    invariant if @tail is :hundreds {
      can_end_in_e2(@discarded + @output, reader)
        and @output.size >= (old self).settled().size + 2
        and (slot == letter.verb.first_slot or @output.size >= start + 2)
    }

    invariant is_partway(reader, @items, written, command.count_before(letter.verb, slot))

    if has_flags_before(letter.verb, slot) {
      proof add_flags(@discarded + @output, @tail, reader, operands, spacing)
      spec reader = Reader { ..reader, values: written.values[..5], mark: :nothing }
      write_flags(operands, spacing, edit @output)
      @tail = :open
    }

    value = operands.slots[slot]
    spec text = @discarded + @output
    if @tail is :hundreds {
      @tail = settle_hundreds(edit @output, value)
      prove @discarded + @output
        == if @tail is :whole { text } else { text[..text.size - 2] + ['e', '2'] }
    }

    word = spell_after(@tail, value)
    before = joint_before(word, @tail)

    proof add_number(@discarded + @output, @tail, reader, word, value.units())
    proof if word.is_hundreds() {
      add_hundreds(@discarded + @output, @tail, reader, word, value.units())
    }

    spec reader = reader.add(value.units()) else reader

    // This too avoids a branch.
    @output.push(before.byte)
    @output.truncate(@output.size - 1 + before.size)

    word.write(edit @output)
    @tail = tail_after(before, word)
  }

  @unsettled_size = if @tail is :hundreds { @output.size - start } else { 0 }
  @implied = letter.implied()
  @items = proof_only(@items + [:command(written)])
}

// Turns the `00` that the output ends with into `e2`, if only that lets the next number run on.
fn settle_hundreds(edit output: List<u8>, next: Number) -> Tail {
  claim result is :whole | :fraction
  claim output
    == if result is :whole { old output } else { (old output)[..old output.size - 2] + ['e', '2'] }

  if not gains_from(next, :fraction) or gains_from(next, :whole) { return :whole }

  output.truncate(output.size - 2)
  output.extend(['e', '2'])
  :fraction
}

pub fn Writer.end_path(edit self) {
  claim @items == old @items + [:end_of_path]
  claim @continues(old self), @is_at_line_start(), @bytes() == (old self).bytes() + ['\n']
  claim @settled() == @bytes()

  @output.push('\n')
  @implied = none
  @unsettled_size = 0
  @tail = :open
  @items = proof_only(@items + [:end_of_path])
}
