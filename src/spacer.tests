import random
import ./chooser
import ./feeder { shorten_paths }
import ./model
import ./random_path { Grid, draw_path }
import ./speller { Style }

// Shortens with `space_flags`, and checks the rules that hold for every input.
fn space_in_chunks(input: Str, chunk_size: Int) -> Text {
  output = shorten_paths(input, chunk_size, mode: :spaced_paths)
  expect output.size <= input.size
  expect shorten_paths(output, 1000, mode: :spaced_paths) == output
  output
}

const mostly_arcs = "AaAaAaMlHcZ"

test "flags that came apart stay apart, and no such spelling is shorter" (seed: Int, grid: Grid) {
  var rng = random.new(seed)
  for count in [2, 5, chooser.lookahead] {
    strokes = draw_path(edit rng, grid, count, mostly_arcs)
    shortest = model.shortest_text(strokes, space_flags: true)
    for input in [shortest, speller.loose_text(edit rng, strokes)] {
      output = space_in_chunks(input, 1 + rng.below(200))
      expect model.read_as_older_editor(output) == strokes
      expect output.size == shortest.size
    }
  }
}

test "spacing flags changes no path that has no arc" (seed: Int, grid: Grid, style: Style) {
  var rng = random.new(seed)
  input = speller.any_text(edit rng, draw_path(edit rng, grid, 20, "MLHVCSQTZmlhvcsqtz"), style)
  expect space_in_chunks(input, 1 + rng.below(200)) == shorten_paths(input, 1000)
}

fn space(input: Str) -> Text { space_in_chunks(input, each(1, 5, 1000)) }

test "flags that came together are parted if their path can pay, before or after them" {
  expect space("M0 0a5 5 0 019 9") == "M0 0a5 5 0 019 9"
  expect space("M0 0a5 5 0 01 9 9") == "M0 0a5 5 0 019 9"
  expect space("M 0 0 a5 5 0 019 9") == "M0 0a5 5 0 0 1 9 9"
  expect space("M0 0a5 5 0 019 9h1.0") == "M0 0a5 5 0 0 1 9 9h1"
  expect space("M20 0A5 5 0 0115 5") == "M20 0A5 5 0 0115 5"
  expect space("M20 0 A5 5 0 0115 5") == "M20 0a5 5 0 0 1-5 5"
  expect space("M0 0a5 5 0 019 9 5 5 0 0 1 9 9") == "M0 0a5 5 0 019 9 5 5 0 0 1 9 9"
}

test "one path doesn't pay for another's spaces" {
  (loose, tight) = ("M 0.0 0.0 a 5 5 0 019 9\n", "M0 0a5 5 0 019 9\n")
  expect space(loose + tight + loose) == "M0 0a5 5 0 0 1 9 9\n{tight}M0 0a5 5 0 0 1 9 9\n"
}

test "hundreds just before a stretch can still take an exponent" {
  start = "M9 9a5 5 0 0 1 1 1e2.5.5.0"
  expect space("{start} 011 1") == "{start} 011 1"
  expect space("{start} 011 1.0") == "{start} 0 1 1 1"
}

test "flags are apart unless that would lengthen the path" (seed: Int, grid: Grid, style: Style) {
  var rng = random.new(seed)
  strokes = draw_path(edit rng, grid, 2 + rng.below(10), mostly_arcs)
  (joined, apart) = (model.shortest_text(strokes), model.shortest_text(strokes, space_flags: true))
  var inputs: List<Text> = [speller.any_text(edit rng, strokes, style)]
  for size in joined.size..=apart.size { inputs.push(joined.pad_end(size)) }
  for input in inputs {
    output = space_in_chunks(input, 1 + rng.below(200))
    expect model.read_path(output) == strokes
    if input.size >= apart.size {
      expect model.read_as_older_editor(output) == strokes
      expect output.size == apart.size
    } else if input.starts_with(joined) {
      expect output == shorten_paths(input, 1000)
    }
  }
}

test "a long path's flags are parted for as long as it can pay, however it's cut" {
  (start, joined, apart) = ("M1e-9 1e-9h1z", "a5 5 0 019 9z", "a5 5 0 0 1 9 9z")
  chunk_size = each(1000, 1_000_000)

  // A stretch takes this many arcs, each with the `z` before it.
  count = max_held_bytes / joined.size + 1
  for parted in 1..=2 {
    for spare in 0..=1 {
      input = " ".repeat(2 * count * parted + spare) + start + joined.repeat(3 * count)
      paid = count * (parted - 1 + spare)
      expect space_in_chunks(input, chunk_size)
        == start + apart.repeat(paid) + joined.repeat(3 * count - paid)
    }
  }
}

test "a stretch leaves a byte for the input to gain by running on into its next move" {
  joined = "a5 5 0 019 9z"
  count = max_held_bytes / joined.size

  // The stretch ends after the first `h`, whose point would be the last byte that it needs.
  input = "{" ".repeat(2 * count - 1)}M1e-9 1e-9h1z{joined.repeat(count)}h123..5"
  expect space_in_chunks(input, 1000) == input.trim().replace("..", " .")
}

test "a second run doesn't part flags by settling long runs of ties another way" {
  // These arcs are as long either way, and each runs on from the last.
  (apart, joined) = ("-1 1 0 0 1", "-1 1 0 01")
  ties = "{apart}-1 10{apart}-1-10".repeat(chooser.lookahead / 2 - 1)

  // Parting the flags saves a byte here, by breaking the ties.
  saver = "M0 0M-120 0a{joined}110-5" + "{ties}{apart}-1 10{apart}-10-10".repeat(2)

  // Here it moves where the lookahead runs out, to a letter that the first run changes.
  shifter = "M19 0a{joined}-9-1{joined}-130-2{joined}110-2{ties}"
    + "A{apart}-25 5{apart}-26-5{apart} 49-7{joined}19-8{joined}10-9"
  _ = space(saver.repeat(each(0..8)) + shifter)
}
