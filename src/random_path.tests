// Draws paths for tests.

import big { Integer }
import random
import ./model { Stroke }

// Few values, so that points often line up and forms often tie, or else any count of digits. The
// last two have runs of zeros, which an exponent can replace.
pub table Grid | places: Int | max_digits: Int {
  units        | 0           | 1
  halves       | 1           | 1
  icon         | 2           | 4
  fine         | 40          | 46
  hundreds     | 4           | 1
  scaled       | 40          | 3
}

fn Grid.draw(self, edit rng: random.Rng) -> Integer {
  var digits = "0"
  for _ in 0..rng.below(@max_digits + 2) { digits.add_int(rng.below(10)) }
  if digits == "0" { return model.decimal(0) }

  value = match self {
    :units | :icon => model.from_text(digits, -@places)
    :halves => model.decimal(5 * rng.below(5), -@places)
    :hundreds => model.decimal(rng.below(3), [0, 3, 6, 6][rng.below(4)] - @places)
    :scaled => model.from_text(digits, rng.below(@places + 4) - @places)
    :fine => {
      zeros = rng.below(@places - 5)
      model.from_text(digits[..max(digits.size - zeros, 1)], zeros - @places)
    }
  }

  if rng.below(2) == 0 { value.neg() } else { value }
}

pub fn draw_path(
  edit rng: random.Rng,
  grid: Grid,
  count: Int,
  letters: Str = "MLHVCSQTAZmlhvcsqtaz",
) -> List<Stroke> {
  var strokes = List<Stroke>(), letter: u8 = 'M'
  for _ in 0..count {
    strokes.push(model.stroke_after(strokes, model.phrase_with(letter, () => grid.draw(edit rng))))
    if rng.below(2) == 0 { letter = letters[rng.below(letters.size)] }
  }

  strokes
}
