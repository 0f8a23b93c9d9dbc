// Adds each move to a draft, and decides which arcs have their flags apart under `--space-flags`.
//
// Flags that came apart can stay so without making a path longer. Parting those that came together
// may cost more than the path saves. So from such an arc on, a second, spaced draft has all its
// flags apart. At the end of that stretch, it's adopted if the path can pay for it. A stretch ends
// with its path, or sooner if it holds back too much output.

import ./command { Letter }
import ./draft { Draft, max_held_bytes }
import ./notation { Item }
import ./pen { Move }

pub type Spacer {
  pub readonly space_flags: Bool,
  pub readonly joined_arcs_in: Int = 0,  // these two count the stretches that have ended
  pub readonly joined_arcs_out: Int = 0,
  stretch: Stretch? = none,
  path_start: Int = 0,  // an offset in the output
}

type Stretch { spaced: Draft, joined_arcs: Int }

// The offset in the output where the two drafts begin to differ.
fn Stretch.start(self) -> Int { @spaced.writer.discarded_size }

// Whether the draft draws these items, and so does any spaced draft, which it could adopt.
pub spec fn Spacer.has_drafted(self, draft: Draft, items: [Item]) -> Bool {
  stretch = @stretch else return draft.draws(items)
  @space_flags
    and draft.draws(items)
    and stretch.spaced.draws(items)
    and draft.writer.can_adopt(stretch.spaced.writer)
    and not notation.is_path_start(items)
}

// The start of the output, as far as neither a later move nor the spaced draft can change it.
pub spec fn Spacer.final_text(self, draft: Draft) -> [u8] {
  stretch = @stretch else return draft.writer.discarded + draft.writer.settled()
  stretch.spaced.writer.discarded
}

// Whether the rest of the output is short enough to be held back.
pub spec fn Spacer.holds_little(self, draft: Draft) -> Bool {
  draft.writer.text().size - @final_text(draft).size <= max_held_bytes
}

// Whether the draft is the `earlier` one, with no less of it final and no more of it passed on.
pub spec fn Spacer.continues(self, draft: Draft, before: Spacer, earlier: Draft) -> Bool {
  draft.writer.discarded == earlier.writer.discarded
    and @final_text(draft).size >= before.final_text(earlier).size
}

pub fn Spacer.new(space_flags: Bool) -> Spacer { Spacer { space_flags } }

// How much of the draft's text can no longer change, counting from the start of the output.
pub fn Spacer.final_size(self, draft: Draft) -> Int {
  claim result == @final_text(draft).size

  if @stretch is some(stretch) { stretch.start() } else { draft.writer.settled_size() }
}

// `input_size` is how many bytes of this path have been read, up to the end of the move.
pub inline fn Spacer.add(
  edit self,
  move: Move,
  original: Letter,
  has_joined_flags: Bool,
  input_size: Int,
  edit draft: Draft,
  items: ProofOnly<List<Item>>,
) {
  proved require draft.awaits(move, items), @has_drafted(draft, items[..items.size - 1])
  claim @has_drafted(draft, items), @holds_little(draft), @continues(draft, old self, old draft)

  if not @space_flags {
    draft.add(move, original, :joined, items)
    return
  }

  if has_joined_flags and move.verb is :arc { @count_joined_arc(draft) }
  draft.add(move, original, if has_joined_flags { :joined } else { :apart }, items)
  if edit @stretch is some(stretch) {
    stretch.spaced.add(move, original, :apart, items)
    is_full = draft.writer.text_size() - stretch.start() > max_held_bytes
    if is_full { @end_stretch(input_size, edit draft, items) }
  }
}

// Starts a stretch, unless the arc is in one already.
fn Spacer.count_joined_arc(edit self, draft: Draft) {
  if edit @stretch is some(stretch) {
    stretch.joined_arcs += 1
  } else {
    @stretch = Stretch { spaced: draft.fork(), joined_arcs: 1 }
  }
}

// `input_size` is how many bytes this path had, counting its newline.
pub inline fn Spacer.end_path(
  edit self,
  input_size: Int,
  edit draft: Draft,
  items: ProofOnly<List<Item>>,
) {
  proved require @has_drafted(draft, items)
  claim @has_drafted(draft, items + [:end_of_path]), draft.is_between_paths()
  claim @final_text(draft).size == draft.writer.text().size
  claim draft.writer.discarded == (old draft).writer.discarded

  if @stretch is not none { @end_stretch(input_size, edit draft, items) }
  draft.end_path(items)
  @path_start = draft.writer.text_size()
}

// Adopts the spaced draft if the path so far can pay for it.
fn Spacer.end_stretch(edit self, input_size: Int, edit draft: Draft, items: ProofOnly<List<Item>>) {
  proved require @has_drafted(draft, items), @stretch is not none
  claim draft.draws(items), @stretch is none, @continues(draft, old self, old draft)

  stretch = @stretch.take() else panic("there's a stretch to end")
  @joined_arcs_in += stretch.joined_arcs

  // Partway through a path, these two count a newline and `input_size` doesn't. That leaves a byte
  // spare, which is the most that the input can gain from running on into its next move.
  spaced_size = stretch.spaced.size_if_ended() - @path_start
  unspaced_size = draft.size_if_ended() - @path_start

  // With no saving, the spaced draft could only fit by settling a long run of ties better. A second
  // run must change nothing, so that doesn't count.
  if spaced_size <= input_size and unspaced_size < input_size {
    draft.adopt(stretch.spaced)
  } else {
    @joined_arcs_out += stretch.joined_arcs
  }
}
