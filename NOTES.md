# Notes

## Open questions about the spec
None.

## Rules that must always hold
1. Every endpoint and curve control point keeps exactly its value, to the 40th place. Nothing is
   rounded or taken for zero, and no move is added, dropped or turned into another kind.
2. A shorthand curve is used only when its implied control point is the true one.
3. A separator is dropped only where the numbers still read back the same.
4. A path never gets longer, whatever its spelling, and a second run changes nothing. The savings
   that are reported are real.
5. A path that can't be read exactly is refused, with its line and column. It's never guessed at.
6. Memory doesn't grow with the input, however long a path or a number is.

## Other rules
- An arc's flags run together, so `a5 5 0 0 1 9 9` is written `a5 5 0 019 9`.
- Blank lines are kept. CR counts as a space, so CR LF becomes LF, and CR alone doesn't end a path.
  No final newline is added.
- A comma may only stand between two operands. A byte-order mark is refused.
- Where forms are equally short, it prefers a shorthand, then a letter that lets the next one be
  left out, and then the input's own.
- An exponent has a lower-case `e`, no plus sign and no padding. Of two that are equally short,
  counting separators, it takes the one with no point: `.5 1e-5`, but `.5.1e-9`.
- After a fraction or an exponent, zero is written `.0`, so that `.5 0 .5` becomes `.5.0.5`.
- Before a zero, hundreds always take an exponent, which costs nothing and may save a byte later:
  `100 0` becomes `1e2.0`.
- If an exponent on either of two neighbors would save the same byte, the second has it: `100 1e-4`.
- A coordinate runs from -10,000,000,000 up to but not including 10,000,000,000.
- An implied control point has to be in range too. An offset, a radius or a rotation has to be under
  20 billion in size, and an exponent can have at most 18 digits after its leading zeros.
- The first refused path stops the run. The paths before it have been printed, and none of it has,
  unless more than 64 KB of its output was ready.
- `--out` is only all or nothing for a regular file. After a refusal, a pipe that it names may have
  been given just some of the paths before.
- A run with `--out` that's interrupted or killed leaves a hidden `.saving~` file beside its output,
  which the next run that saves there removes.
- A refusal's column counts bytes, and for a range or a precision it's just past the number or the
  command. A number with more than 52 significant digits is refused at the first that doesn't fit.
- The savings count every byte, including newlines, and the percentage is rounded down.
