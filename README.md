# Icon Path Shortener

`shorten` rewrites drawing paths in their shortest spelling, without changing any coordinate. It
reads one path on each line, in SVG's path notation (the text of a `d` attribute).

    $ stet build -o tmp/shorten
    $ echo 'M 12,2 L 12,22 C 12,22 20.50,18 20.50,12 C 20.50,6 12,2 12,2 Z' | tmp/shorten
    M12 2V22s8.5-4 8.5-10S12 2 12 2Z
    63 -> 33 bytes, saved 30 (47.6%)

`shorten FILE` reads a file. The savings go to standard error, unless you pass `--quiet`. With
`--out FILE` the result is saved all or nothing, and that may be the input file.

Numbers can have 24 decimal places, and coordinates can go up to 10 billion either way. Nothing is
ever rounded, so a path that needs more is refused, as a malformed one is:

    $ echo 'M0 0 L5' | tmp/shorten
    shorten: line 1, column 8: expected a number

It exits with 1 for a refused path, 2 for a wrong option or unreadable input, and 3 for lost output.

## How it works
| In src/ | Its job |
|-|-|
| scanner.stet | reads commands by a state table, with a fast path in plain_number.stet |
| pen.stet | works out each move's absolute, relative and shorthand forms, in number.stet's decimals |
| chooser.stet | picks the shortest form, looking up to 16 moves ahead to break ties |
| writer.stet | drops the letters and separators that aren't needed, and digits.stet the zeros |
| shortener.stet | joins those into a stream |

On one core it reads about 100 MB of icons a second, or 150 MB of maps. A single path of 5 GB took
34 seconds, in under 1 MB of memory.

## What's proved
- Adding and subtracting coordinates is exact.
- Each form that the pen offers for a move has exactly the original's endpoint and control points,
  and an arc's radii, rotation and flags. That includes the control point that a shorthand implies.
- The pen ends each move in the right place, and refuses one only if a point is out of range.
- The table of separators never lets a number run into the one before it, by the scanner's table.

## What's only tested
- Turning text into numbers and back, including that the scanner and the writer follow their tables,
  and that the fast path agrees with the table.
- That the chooser writes one of the offered forms for each move, in order. Generated paths are read
  back by a separate, plain reader, which also checks the program's table of commands.
- That no spelling without exponents is shorter, against an exhaustive search. The exception is a
  path with 16 ties in a row, where each such run can cost a byte.
- That a path with no exponents never gets longer.
- The savings, the refusals, `--out` under crashes, and constant memory on inputs of 100 MB.

Indexes and overflow are checked at run time wherever the compiler can't rule them out.
