// Helps tests to draw their inputs.

import random

// Returns one of the choices, which have a bar between them. Any of them may be empty.
pub fn pick(edit rng: random.Rng, choices: Str) -> Text {
  list = choices.split('|').list()
  list[rng.below(list.size)]
}
