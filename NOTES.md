# Notes

## Open questions about the spec
- **Should `attributeName="&#100;"` count as animating a path?** XML reads that as `d`. The ticket
  says "exactly the value `d`", and that every other input keeps its answer, so today it doesn't.

## Rules that must always hold
1. Every endpoint and curve control point keeps exactly its value, to the 40th place. Nothing is
   rounded or taken for zero, and no move is added, dropped or turned into another kind.
2. A shorthand curve is used only when its implied control point is the true one.
3. A separator is dropped only where the numbers still read back the same.
4. A path never gets longer, whatever its spelling, and a second run changes nothing. The savings
   that are reported are real.
5. A path that can't be read exactly is refused, with its line and column. It's never guessed at.
6. Memory doesn't grow with the input, however long a path, number, name, comment or embedded
   image is.
7. Outside the paths' `d` values, every byte of a document is kept, in order.
8. No file grows, and a crash or a refusal never leaves a file half replaced.
9. A file that's reported as refused or not saved hasn't been changed by the run.

## Other rules
- Without `--space-flags`, an arc's flags run together: `a5 5 0 0 1 9 9` is written `a5 5 0 019 9`.
- Without `--svg`, blank lines are kept. CR counts as a space, so CR LF becomes LF, and CR alone
  doesn't end a path. No final newline is added, and a byte-order mark is refused.
- A comma may only stand between two operands.
- Where forms are equally short, it prefers a shorthand, then a letter that lets the next one be
  left out, and then the input's own.
- An exponent has a lower-case `e`, no plus sign and no padding. Of two that are equally short,
  counting separators, it takes the one with no point: `.5 1e-5`, but `.5.1e-9`.
- After a fraction or an exponent, zero is written `.0`, so that `.5 0 .5` becomes `.5.0.5`.
- Before a zero, hundreds always take an exponent, which costs nothing and may save a byte later:
  `100 0` becomes `1e2.0`.
- If an exponent on either of two neighbors would save the same byte, the second has it: `100 1e-4`.
- A coordinate runs from -10,000,000,000 up to but not including 10,000,000,000.
- An implied control point has to be in range too. An offset, a radius or a rotation has to be under
  20 billion in size, and an exponent can have at most 18 digits after its leading zeros.
- The first refused path stops its input. Without `--svg`, the paths before it have been printed,
  and none of it has, unless more than 64 KB of its output was ready.
- `--out` is only all or nothing for a regular file. After a refusal, a pipe that it names may have
  been given just some of the paths before.
- With `--in-place`, or an `--out` that's the input under any name, including a link or standard
  input, a file that's seen to change during the run is kept and counts as one that can't be saved.
  That's so even if the change made it malformed or unreadable. An export that lands after the last
  look, while the new file is being synced and renamed, is lost.
- Output that's added to the input file, as by `shorten < f >> f`, isn't read: the run stops where
  the file ended. If that's standard input, and is partly read or open for writing, the run exits
  with 2 before it writes anything. So it does if the input and the output are one pipe.
- If a save fails once the new file has its name, the message says that the file was replaced and
  may not have reached the disk, even if the name was free. If the disk can't even show that, it
  says "may have been replaced". Either way the exit code is 3, and the file has no savings line.
- A run with `--out` or `--in-place` that's interrupted or killed leaves a hidden `.saving~` file
  beside its output, which the next run that saves there removes.
- A refusal's column counts bytes, and for a range or a precision it's just past the number or the
  command. A number with more than 52 significant digits is refused at the first that doesn't fit.
- The savings count every byte, including newlines, and the percentage is rounded down.

### With `--space-flags`
- Flags that are apart have a space before each, and one after the second unless a minus sign comes
  next. Those spaces count when the shortest form is chosen.
- An arc whose flags came apart always has them apart. They came together if a digit or a point came
  right after either one.
- Flags that came together are parted too, unless that would make their path longer or the path has
  no saving at all. Then all of those in that path are written as they are without the option. One
  path's saving never pays for another's spaces.
- To keep rule 6, a path with more than 64 KB of output after such an arc is decided 64 KB at a
  time. Each stretch's flags are parted if the path, up to that stretch's end, still saves a byte.
- A savings line ends with the count of arcs whose flags are still together, if there are any. They
  aren't an error, so the exit code is 0. `--quiet` keeps such an input's line, but never the total.

### With `--svg`
- A path is the value of `d`, in either kind of quote, on an element named exactly `path` or
  `svg:path`. It comes out as it would alone on a line, so a blank one comes out empty.
- Nothing is a path in a comment, a CDATA section, an instruction, the DOCTYPE, text, another
  attribute or an end tag. A `<` before white space is text.
- In a path, a line break counts as a space, and so does a character reference to a space, tab, CR
  or LF, with any number of leading zeros. Any other `&`, even `&#XA;`, is refused at its own
  column, as it is on a line.
- A document animates a path if any element has an `attributeName` whose value is written exactly
  `d`, in either kind of quote. It's refused at that value's closing quote.
- A document can't end with an `svg` or `svg:svg` element still open. Nested ones count, and a tag
  that ends in `/>` closes itself. An end tag of either name closes one of either, and is ignored if
  none is open. Other elements needn't be closed.
- A bad path refuses the document. So does a zero byte, an attribute without a quoted value, an end
  inside a tag, a comment or the like, or a start other than `<` after any UTF-8 byte-order mark and
  white space, which includes an empty document. Nothing else is checked.
- A refusal's line and column are the document's. Lines end at LF, a byte-order mark takes three
  columns, and the closing quote ends a path. An early end is refused just past the last byte.
- Nothing of a refused document is printed, unless more than 64 KB of its output was ready.

### With `--in-place`
- Files are done in the order given. One that's refused, unreadable or can't be saved stays as it
  was and is named in the message, and the rest are still done. The exit code is the highest earned.
- Anything but a regular file, or a link to one, is unreadable.
- A file keeps its permissions, apart from any set-user-ID or set-group-ID bit, and a symbolic link
  stays a link. Its other hard links keep the old contents.
- A file can't be saved unless the user may write both it and its folder.
- A result of the same size is saved if `--space-flags` leaves fewer arcs with their flags together.
  Any other file that gets no smaller isn't touched, so it succeeds even where it couldn't be saved.
- Each file that succeeds gets a savings line that starts with its name, with any control characters
  escaped. If several were named, a `total: ` line sums those that succeeded, even if none did.
- It's a wrong option with `--out`, with `-`, with an empty name or with no file, and so are several
  files without it.
