// Chooses a letter for each move, so that the whole path is as short as it can be.
//
// A move's letter only affects the next move, by letting it leave out its own letter, and that
// saves at most one byte. So a form that's a byte longer than the best can never catch up, and only
// ties need lookahead. Tied moves are held until a later move has a single best form, and are then
// decided from last to first. If too many are held, those that no later move can affect make room.

part proofs/chooser

import ./command { Letter, Verb }
import ./notation { Item }
import ./pen { Move }
import ./writer { Spacing, Tail, Writer }

// If this many ties in a row each depend on the next, they're decided anyway. That can cost a byte.
pub const lookahead = 16

type LetterSet { bits: u32 = 0 }

fn bit_of(letter: Letter) -> u32 { u32(1) << (2 * Int(letter.verb) + Int(letter.is_relative)) }

fn LetterSet.of(letter: Letter) -> LetterSet { LetterSet { bits: bit_of(letter) } }

fn LetterSet.is_empty(self) -> Bool { @bits == 0 }

fn LetterSet.is_single(self) -> Bool { @bits.count_ones() == 1 }

// Keeps the letters after which `next` can be left out.
fn LetterSet.implying(self, next: Letter) -> LetterSet {
  claim result.bits & ~@bits == 0

  implying = match next.verb {
    :move | :close => 0
    :line => bit_of(next) | bit_of(Letter { ..next, verb: :move })
    else => bit_of(next)
  }

  LetterSet { bits: @bits & implying }
}

fn LetterSet.pick(self, preferred: Letter) -> Letter {
  claim if @bits != 0 { @bits & bit_of(result) != 0 }

  if @bits & bit_of(preferred) != 0 { return preferred }
  first = @bits.trailing_zeros()
  Letter { verb: Verb.all[first / 2], is_relative: first % 2 == 1 }
}

// The letters that the shortest spellings of the path so far give to its last move.
type Ties { letters: LetterSet = LetterSet {}, ending_in_fraction: LetterSet = LetterSet {} }

// Returns the tail that `next` would follow in the best of those spellings.
fn Ties.tail_before(self, next: Letter) -> Tail {
  if @letters.implying(next).is_empty() { return :open }
  if @ending_in_fraction.implying(next).is_empty() { :whole } else { :fraction }
}

fn Ties.add(edit self, letter: Letter, tail: Tail) {
  @letters.bits |= bit_of(letter)
  if tail is :fraction | :hundreds { @ending_in_fraction.bits |= bit_of(letter) }
}

// A shorthand drops at least two bytes, so its long form never needs to be tried.
inline fn Ties.after(self, move: Move, spacing: Spacing) -> Ties {
  claim result.letters.suits(move)

  var ties = Ties {}, shortest = Int.max_value()
  for form in 0..if move.is_still { 4 } else { 2 } {
    invariant if form == 0 {
      shortest == Int.max_value() and ties.letters.bits == 0
    } else {
      ties.letters.suits(move)
    }

    letter = Letter {
      verb: if form < 2 { move.verb } else { :vertical },
      is_relative: form % 2 == 1,
    }

    tail = @tail_before(letter)
    extent = writer.measure(letter.verb, move.operands(letter), tail, spacing)
    size = Int(tail is :open) + extent.size
    if size < shortest { (ties, shortest) = (Ties {}, size) }
    proof add_offered(ties.letters, move, letter)
    if size == shortest { ties.add(letter, extent.tail) }
  }

  ties
}

// `original` is the letter that the input had, and `earlier` is the ties of the move before.
type Held { move: Move, original: Letter, spacing: Spacing, letters: LetterSet, earlier: Ties }

// Returns the letters that rely on the move before to imply them. The rest can follow any letter,
// since leaving them out would only trade them for a space.
fn Held.reliant_letters(self) -> LetterSet {
  var reliant = LetterSet {}, rest = @letters
  while not rest.is_empty() {
    decreases rest.bits

    letter = rest.pick(@original)
    rest.bits ^= bit_of(letter)
    if writer.runs_on(letter.verb, @move.operands(letter), @earlier.tail_before(letter)) {
      reliant.bits |= bit_of(letter)
    }
  }

  reliant
}

pub type Chooser { ties: Ties = Ties {}, held: List<Held> = [] }
  // Whatever breaks a tie, the letter is one that the move offers.
  claim every held in @held { held.letters.suits(held.move) }

// The moves that haven't been written yet.
pub spec fn Chooser.waiting(self) -> [Move] { @held.map(held => held.move) }

// Whether `after` is `before`, and then one offered form of each move, in order.
pub spec fn adds_forms(before: [Item], moves: [Move], after: [Item]) -> Bool {
  after.size == before.size + moves.size
    and before.is_prefix_of(after)
    and every i in 0..moves.size { moves[i].has_form(after[before.size + i]) }
}

// Whether the first of the moves have been written, and all the others are still waiting.
pub spec fn writes_first(before: [Item], moves: [Move], after: [Item], waiting: [Move]) -> Bool {
  count = moves.size - waiting.size
  count >= 0 and adds_forms(before, moves[..count], after) and waiting == moves[count..]
}

pub spec fn Chooser.can_write_to(self, output: Writer) -> Bool {
  @waiting().size == 0 or @waiting()[0].can_follow(output.items)
}

pub fn Chooser.new() -> Chooser {
  claim result.waiting().size == 0

  Chooser {}
}

// A run is 5% slower unless this, `Ties.after` and `writer.measure` are all inlined.
pub inline fn Chooser.add(
  edit self,
  move: Move,
  original: Letter,
  spacing: Spacing,
  edit output: Writer,
) {
  proved require @can_write_to(output), @waiting().size > 0 or move.can_follow(output.items)
  claim @can_write_to(output), output.continues(old output)

  spec moves = (old self).waiting() + [move]
  claim writes_first(old output.items, moves, output.items, @waiting())
  claim if moves.size <= lookahead { @waiting().size < lookahead }

  earlier = @ties
  @ties = earlier.after(move, spacing)
  @held.push(Held { move, original, spacing, letters: @ties.letters, earlier })
  if @ties.letters.is_single() {
    @decide(@held.size, none, edit output)
  } else if @held.size == lookahead {
    (count, next) = @find_settled() else (lookahead, none)
    @decide(count, next, edit output)
  }
}

// Counts the held moves that no later one can affect, because a single spelling of them suits every
// letter of the move after them. Also returns the letter that it has to imply, if any.
fn Chooser.find_settled(self) -> (Size, Letter?)? {
  claim if result is some((count, _)) { 0 < count < @held.size }

  for index in reverse 1..@held.size {
    held = @held[index]
    reliant = held.reliant_letters()
    if reliant.is_empty() { return (index, none) }
    if reliant.is_single() { return (index, reliant.pick(held.original)) }
  }

  none
}

pub fn Chooser.end_path(edit self, edit output: Writer) {
  proved require @can_write_to(output)
  claim output.continues(old output), output.is_at_line_start(), output.bytes().last() == '\n'
  claim @waiting().size == 0, output.items.last() == :end_of_path
  claim adds_forms(old output.items, (old self).waiting(), output.items[..output.items.size - 1])

  @decide(@held.size, none, edit output)
  @ties = Ties {}
  output.end_path()
}

// Writes the first `count` moves, so that they imply `following`. A tie that nothing breaks goes to
// the input's own letter, so running out of lookahead can't make a path longer than it was.
fn Chooser.decide(edit self, count: Size, following: Letter?, edit output: Writer) {
  proved require @can_write_to(output), count <= @held.size
  claim @can_write_to(output), output.continues(old output)

  spec moves = (old self).waiting()
  claim @waiting() == moves[count..], adds_forms(old output.items, moves[..count], output.items)

  var next = following
  for index in reverse 0..count {
    invariant holds(@held, moves)

    edit held = @held[index]
    if next is some(letter) and not held.letters.implying(letter).is_empty() {
      proof part_suits(held.letters, held.letters.implying(letter), held.move)
      held.letters = held.letters.implying(letter)
    }

    chosen = held.letters.pick(held.original)
    proof is_offered(held.letters, held.move, chosen)
    held.letters = LetterSet.of(chosen)
    next = chosen
  }

  for done, held in @held[..count] {
    invariant holds(@held, moves), adds_forms(old output.items, moves[..done], output.items)

    letter = held.letters.pick(held.original)
    proof is_offered(held.letters, held.move, letter)
    output.write(letter, held.move.operands(letter), held.spacing)
  }

  if @held.last() is some(last) { @ties.letters = last.letters }
  @ties.ending_in_fraction.bits &= @ties.letters.bits
  @held.remove_range(0, count)
}
