# Notes

## Rules that must always hold
1. Every endpoint and curve control point keeps exactly its value, to the 40th place. Nothing is
   rounded or taken for zero, and no move is added, dropped or turned into another kind.
2. A shorthand curve is used only when its implied control point is the true one.
3. A separator is dropped only where the numbers still read back the same.
4. No path or file gets longer, whatever its spelling, and a second run changes nothing. The savings
   that are reported are real.
5. A path that can't be read exactly is refused, with its line and column. It's never guessed at.
6. Memory doesn't grow with the input, however long a path, number, name, comment or embedded
   image is.
7. Outside the paths' `d` values, every byte of a document is kept, in order.
8. A crash or a refusal never leaves a file half replaced, and a file that's reported as refused or
   not saved hasn't been changed by the run.

## Other rules
### Reading paths
- Among bare paths, blank lines are kept. CR counts as a space, so CR LF becomes LF, and CR alone
  doesn't end a path. No final newline is added, and a byte-order mark is refused.
- A comma may only stand between two operands.
- A coordinate, even of an implied control point, can be -10 billion but has to be under 10 billion.
  An offset, a radius or a rotation has to be under 20 billion in size. A number can have at most 52
  significant digits, and its exponent at most 18 digits after any leading zeros.

### Spelling
- Where forms are equally short, it prefers a shorthand, then a letter that lets the next one be
  left out, and then the input's own.
- An exponent has a lower-case `e`, no plus sign and no padding. Of two that are equally short,
  counting separators, it takes the one with no point: `.5 1e-5`, but `.5.1e-9`. If an exponent on
  either of two neighbors would save the same byte, the second has it: `100 1e-4`.
- After a fraction or an exponent, zero is written `.0`, so that `.5 0 .5` becomes `.5.0.5`.
  Hundreds before a zero always take an exponent, which is free and may save a byte later: `100 0`
  becomes `1e2.0`.

### Refusals and savings
- The first refusal stops its input. The bare paths before it have been printed, though a pipe that
  `--out` names may have been given just some of them. Nothing of the refused path or document has
  been printed, unless more than 64 KB of its output was ready.
- A refusal's line and column are those of the whole input. Lines end at LF, and columns count
  bytes, so a byte-order mark takes three.
- A range or a precision is refused just past the number or the command, and too many digits at the
  first that doesn't fit. In a document, the closing quote ends a path, and an early end is refused
  just past the last byte.
- The savings count every byte, including newlines, and the percentage is rounded down.

### Saving
- `--out` is only all or nothing for a regular file.
- With `--in-place`, or an `--out` that's the input under any name, including a link or standard
  input, a file that's seen to change during the run counts as one that can't be saved. That's so
  even if the change made it malformed or unreadable. An export that lands after the last look,
  while the new file is being synced and renamed, is lost.
- Output that's added to the input file, as by `shorten < f >> f`, isn't read: the run stops where
  the file ended. If that's standard input, and is partly read or open for writing, the run exits
  with 2 before it writes anything. So it does if the input and the output are one pipe.
- A save that fails once the new file has its name says "was replaced" even if the name was free,
  or "may have been replaced" if the disk can't show which. Such a file has no savings line.
- A save that's interrupted or killed leaves a hidden `.saving~` file beside its output. Only a
  later save of the same file removes that.

### With `--space-flags`
- Flags that are apart have a space before each, and one after the second unless a minus sign comes
  next. Those spaces count when the shortest form is chosen.
- Flags came together if a digit or a point came right after either one.
- If parting such flags would make their path longer, or the path has no saving at all, all of those
  in that path are written as they are without the option. That isn't an error, so it exits with 0.
- To keep rule 6, the 64 KB stretches of a long path's output each start at such an arc. A stretch's
  flags are parted if the path, up to that stretch's end, still saves a byte.

### With `--svg`
- A path is the value of `d`, in either kind of quote, on an element named exactly `path` or
  `svg:path`. It comes out as it would alone on a line, so a blank one comes out empty.
- Nothing is a path in a comment, a CDATA section, an instruction, the DOCTYPE, text, another
  attribute or an end tag. A `<` before white space is text.
- In a path, a line break counts as a space, and so does a character reference to a space, tab, CR
  or LF, with any number of leading zeros. Any other `&`, even `&#XA;`, is refused at its own
  column.
- An animation is refused at the closing quote of its `attributeName`, on any element and in either
  kind of quote. The value has to be written exactly `d`, so `attributeName="&#100;"` isn't refused,
  although XML reads that as `d`.
- The elements that have to be closed are `svg` and `svg:svg`, and no others. Nested ones count, and
  a tag that ends in `/>` closes itself. An end tag of either name closes one of either, and is
  ignored if none is open.
- A bad path refuses the document. So does a zero byte, an attribute without a quoted value, an end
  inside a tag, a comment or the like, or a start other than `<` after any UTF-8 byte-order mark and
  white space, which includes an empty document. Nothing else is checked.

### With `--in-place`
- It's a wrong option with `--out`, with `-`, with an empty name or with no file.
- Files are done in the order given. Anything but a regular file, or a link to one, is unreadable.
- A file can't be saved unless the user may write both it and its folder. One that has no need to be
  saved isn't touched, so it succeeds even where it couldn't be.
- A saved file loses any set-user-ID or set-group-ID bit, and its other hard links keep the old
  contents.
- Each file's message or savings line has its name, with any control characters escaped. If several
  were named, a `total: ` line sums those that succeeded, even if none did. `--quiet` always drops
  the total.
