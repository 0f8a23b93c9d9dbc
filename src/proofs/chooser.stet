part of chooser

spec fn offered_bits(move: Move) -> u32 {
  (u32(3) << (2 * Int(move.verb))) | if move.is_still { 3 << (2 * Int(Verb.vertical)) } else { 0 }
}

// Whether it has a letter, and only letters that the move offers.
spec fn LetterSet.suits(self, move: Move) -> Bool {
  opaque
  @bits != 0 and @bits & ~offered_bits(move) == 0
}

spec fn holds(held: [Held], moves: [Move]) -> Bool {
  held.size == moves.size
    and every i in 0..held.size { held[i].move == moves[i] and held[i].letters.suits(moves[i]) }
}

proof fn is_offered(letters: LetterSet, move: Move, letter: Letter) {
  require letters.suits(move), letters.bits & bit_of(letter) != 0
  claim move.offers(letter), LetterSet.of(letter).suits(move)
}

proof fn part_suits(letters: LetterSet, part: LetterSet, move: Move) {
  require letters.suits(move), part.bits != 0, part.bits & ~letters.bits == 0
  claim part.suits(move)
}

proof fn add_offered(letters: LetterSet, move: Move, letter: Letter) {
  require letters.bits == 0 or letters.suits(move), move.offers(letter)
  claim LetterSet { bits: letters.bits | bit_of(letter) }.suits(move)
}
