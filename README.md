# Icon Path Shortener

`shorten` rewrites drawing paths in their shortest spelling, without changing any coordinate. It
reads one path on each line, in SVG's path notation (the text of a `d` attribute).

**Join a wrapped path into one line first, or parts of it may move.** Each line is taken for a whole
path, with its pen starting at 0,0, so its first letter may change case. You get no warning, since
the input can't show that a path was wrapped.

    $ stet build -o tmp/shorten
    $ echo 'M 12,2 L 12,22 C 12,22 20.50,18 20.50,12 C 20.50,6 12,2 12,2 Z' | tmp/shorten
    M12 2V22s8.5-4 8.5-10S12 2 12 2Z
    63 -> 33 bytes, saved 30 (47.6%)

`shorten FILE` reads a file. The savings go to standard error, unless you pass `--quiet`. With
`--out FILE` the result is saved all or nothing, and that may be the input file.

No path gets longer. A number is written with an exponent wherever that makes the path shorter,
counting separators, so `M1000 100` becomes `M1e3 100`, and `M100 .5` becomes `M1e2.5`.

Any number can have 40 decimal places, which holds 17 digits down to 1e-24, and coordinates can go
up to 10 billion either way. Nothing is ever rounded or taken for zero, so a path that needs more is
refused, as a malformed one is:

    $ echo 'M0 0 L5' | tmp/shorten
    shorten: line 1, column 8: expected a number

It exits with 1 for a refused path, 2 for a wrong option or unreadable input, and 3 for lost output.

## How it works
| In src/ | Its job |
|-|-|
| scanner.stet | reads commands by a state table, with a fast path in plain_number.stet |
| pen.stet | works out each move's absolute, relative and shorthand forms, in number.stet's decimals |
| chooser.stet | picks the shortest form, looking up to 16 moves ahead to break ties |
| writer.stet | drops the letters and separators that aren't needed |
| spelling.stet | writes a number as digits.stet's decimal, or with an exponent in place of its zeros |
| shortener.stet | joins those into a stream |

On one core it reads about 100 MB of icons a second, or 150 MB of maps. A single path of 5 GB took
31 seconds, in under 1 MB of memory.

## What's proved
The proofs compare the program with a plain definition, which shares none of its tables or
arithmetic. numeral.stet says what a number's text is worth, notation.stet what commands a text
spells, and drawing.stet what those draw. The lemmas are in src/proofs/.

For any input, however it's cut into chunks:
- **The output draws exactly what the input does.** It has the same paths, with the same kinds of
  move in the same order. Every endpoint and control point has exactly its value, to the 40th place,
  including one that a shorthand implies, and so do an arc's radii, rotation and flags.
- **An input is refused if it's malformed or past a limit in NOTES.md, and for nothing else.**
- The two sizes in the savings are the counts of the bytes that were taken in and passed on.
- No chunk makes it loop forever. After each one it holds back fewer than 16 moves, and at most
  64 KB of output.

The first two are claimed on `Shortener.feed` and `finish`, and rest on a claim for each stage:

| Stage | What's proved of it |
|-|-|
| scanner | It finds the commands that the text spells. Each number has the value of its text, by the table or by the fast path. |
| pen | Each form that it offers for a move draws the same stroke as the original. |
| chooser | It writes each move once, in order, in a form that was offered. |
| spelling | A number's text has exactly its value, with an exponent or without. |
| writer | Its bytes read back as the commands that it was given. So no numbers or flags run together, and a letter that's left out is the one that a reader supplies. |

### Where the proofs stop
- They start at the file or standard input. A run that succeeds has taken in all of it, once and in
  order, provided that it didn't change meanwhile.
- They end at the bytes that `drain` counts as passed on. That just those are printed or saved is
  only tested.
- They're about runs that don't panic. Indexes and overflow are checked at run time wherever the
  compiler can't rule them out.
- They say nothing about what has been printed when a run is refused.
- They can't show that the definition is the notation that your other tools use.

## What's only tested
- That the definition is right. A separate, plain reader reads the output of generated paths, which
  have commas, signs, padding and exponents, and points on both sides of the limits.
- That no spelling is shorter, against an exhaustive search. The exception is a run of ties
  that each depend on the next, which can cost a byte for every 16 moves in it.
- That a path never gets longer, and that a second run changes nothing.
- That an exponent is only written where it saves a byte, or is free and comes before a zero.
- A refusal's line, column and reason, and that just the paths before it are printed.
- That damaged input causes no panic.
- The line that reports the savings, the exit codes, and `--out` under crashes.
- Constant memory on inputs of 100 MB, including one path, one number, and one run of ties or zeros.
