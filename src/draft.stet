// One version of the output: the text that's written, and the moves that still wait for a letter.

part proofs/draft

import ./chooser { Chooser }
import ./command { Letter }
import ./drawing { Drawing }
import ./notation { Item }
import ./pen { Move }
import ./writer { Spacing, Writer }

// An unfinished path is held back up to this size, so that a short one is never partly written.
pub const max_held_bytes = 1 << 16

pub data Draft { chooser: Chooser = Chooser.new(), writer: Writer = Writer.new() }

// Whether its text, and then its waiting moves, draw these items, and it can take more.
pub spec fn Draft.draws(self, items: [Item]) -> Bool {
  @chooser.can_write_to(@writer)
    and @chooser.waiting().size < chooser.lookahead
    and drawing.draw(items) is some(so_far)
    and leads_to(@writer.items, @chooser.waiting(), so_far)
    and (notation.is_path_start(items)
      or @chooser.waiting().size > 0
      or not notation.is_path_start(@writer.items))
}

// Whether the move draws the last of the items, and the draft draws all the others.
pub spec fn Draft.awaits(self, move: Move, items: [Item]) -> Bool {
  if notation.is_path_start(items) { return false }

  earlier = items[..items.size - 1]
  @draws(earlier)
    and move.can_follow(earlier)
    and drawing.draw(earlier) is some(before)
    and drawing.draw(items) is some(after)
    and move.draws(before, after)
}

// Whether a path has just ended, so that no move waits and every byte is settled.
pub spec fn Draft.is_between_paths(self) -> Bool {
  @chooser.waiting().size == 0
    and @writer.is_at_line_start()
    and @writer.bytes().last() == '\n'
    and @writer.settled() == @writer.bytes()
}

// `items` is all that has been read, up to and including this move.
pub inline fn Draft.add(
  edit self,
  move: Move,
  original: Letter,
  spacing: Spacing,
  items: ProofOnly<List<Item>>,
) {
  proved require @awaits(move, items)
  claim @draws(items), @writer.continues(old @writer)

  spec (written, moves) = (@writer.items, @chooser.waiting() + [move])
  spec next = drawing.draw(items) else Drawing {}
  @chooser.add(move, original, spacing, edit @writer)
  proof the_rest_wait(written, moves, @writer.items, @chooser.waiting(), next)
}

// `items` is all that has been read before the end of this path.
pub inline fn Draft.end_path(edit self, items: ProofOnly<List<Item>>) {
  proved require @draws(items)
  claim @draws(items + [:end_of_path]), @writer.continues(old @writer)
  claim @is_between_paths()

  spec (written, waiting) = (@writer.items, @chooser.waiting())
  spec so_far = drawing.draw(items) else Drawing {}
  @chooser.end_path(edit @writer)
  proof any_forms_will_do(written, waiting, @writer.items[..@writer.items.size - 1], so_far)
}

// How long the whole output would be if the path ended here, counting its newline.
pub fn Draft.size_if_ended(self) -> Int {
  proved require @chooser.can_write_to(@writer)

  var ending = @fork()
  ending.chooser.end_path(edit ending.writer)
  ending.writer.text_size()
}

// Returns a draft that goes on from this one, but doesn't hold its settled bytes.
pub fn Draft.fork(self) -> Draft { Draft { chooser: @chooser, writer: @writer.fork() } }

// Replaces all that came after a fork was made with the fork's own version.
pub fn Draft.adopt(edit self, take fork: Draft) {
  proved require @writer.can_adopt(fork.writer)

  @writer.adopt(fork.writer)
  @chooser = fork.chooser
}
