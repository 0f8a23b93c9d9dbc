# Icon Path Shortener

`shorten` makes SVG files smaller, a folder's worth at a time. It rewrites their paths in the
shortest spelling, without changing any coordinate, and copies every other byte.

    $ stet build -o tmp/shorten
    $ tmp/shorten --svg --in-place icons/*.svg
    icons/a.svg: 48 -> 36 bytes, saved 12 (25.0%)
    shorten: icons/bad.svg: line 1, column 22: expected a number
    icons/c.svg: 34 -> 28 bytes, saved 6 (17.6%)
    total: 82 -> 64 bytes, saved 18 (21.9%)

A morph needs the same letters in each of its shapes, and shortening can change a path's. So a
document that animates one with `attributeName="d"` is refused. **A morph made by CSS or a script
isn't noticed,** and may stop working, so leave such files out.

A document that ends with an `svg` element still open is refused too, as an unfinished export.

| Option | What it does |
|-|-|
| `--svg` | Reads a whole document, and shortens the `d` of each `path` or `svg:path`. |
| `--space-flags` | Keeps an arc's two flags apart, [for older editors](#older-editors). |
| `--in-place FILE...` | Replaces each file, all or nothing, keeping its permissions and any symbolic link. A file that's refused, can't be saved, or would get neither smaller nor any flags spaced, stays as it was, and the rest are still done. |
| `--out FILE` | Saves one result, all or nothing. That may be the input file, and then, as with `--in-place`, it isn't replaced if it changes during the run. |
| `--quiet` | Drops the savings, which go to standard error, but no errors, and not the line of an input whose flags stayed together. |

Without `--in-place` it reads one file, or else standard input, and prints the result unless you
pass `--out`.

It exits with 1 for a refused path or document, 2 for a wrong option, unreadable input or output
that would be read back as input, and 3 for output that was lost or couldn't be saved. For several
files, it exits with the highest of those. If the disk fails just after a file has been replaced,
that's 3 too, but the message says that it was replaced and may not have reached the disk.

## Older editors
Use `--space-flags` if an editor or an importer opens your exports but not the shortened files. Some
read an arc's two flags as ordinary numbers, and so take the `019` in `a5 5 0 019 9` for nineteen.
The option writes `a5 5 0 0 1 9 9`, which costs up to two bytes an arc.

**Run it on your exports, and not on files that are already shortened.** Flags that came apart
always stay apart. But no path ever gets longer, so those that came together are only parted if
their path saves enough to pay for the spaces, which a very long path has to do 64 KB at a time. The
savings line counts any that weren't, even with `--quiet`:

    $ echo 'M0 0a5 5 0 019 9' | tmp/shorten --space-flags
    M0 0a5 5 0 019 9
    17 -> 17 bytes, saved nothing; too little saved to space the flags of 1 arc

## Bare paths
Without `--svg` it reads one path on each line, in SVG's path notation (the text of a `d`
attribute).

**Join a wrapped path into one line first, or parts of it may move.** Each line is taken for a whole
path, with its pen starting at 0,0, so its first letter may change case. You get no warning, since
the input can't show that a path was wrapped.

    $ echo 'M 12,2 L 12,22 C 12,22 20.50,18 20.50,12 C 20.50,6 12,2 12,2 Z' | tmp/shorten
    M12 2V22s8.5-4 8.5-10S12 2 12 2Z
    63 -> 33 bytes, saved 30 (47.6%)

## Numbers
No path gets longer. A number is written with an exponent wherever that makes the path shorter,
counting separators, so `M1000 100` becomes `M1e3 100`, and `M100 .5` becomes `M1e2.5`.

Any number can have 40 decimal places, which holds 17 digits down to 1e-24, and coordinates can go
up to 10 billion either way. Nothing is ever rounded or taken for zero, so a path that needs more is
refused, as a malformed one is:

    $ echo 'M0 0 L5' | tmp/shorten
    shorten: line 1, column 8: expected a number

## Limits to know about
- A path of `d="none"` isn't in the notation, so it refuses its whole document.
- Every value is kept exactly, but a viewer that adds in 32-bit floats rounds each offset. On long
  paths with large coordinates, such as a map's, the drawing can drift in such a viewer.
- A terminal cuts a pasted line at 4,095 bytes, without warning, so read a long path from a file.
- `shorten k | shorten -o k` saves whatever the pipe gave, even nothing, if the first run stops
  early. Use `shorten --in-place k` instead.
- If you change a file's permissions with `chmod` while it's being saved, the save undoes that.

## How it works
| In src/ | Its job |
|-|-|
| scanner.stet | reads commands by a state table, with a fast path in plain_number.stet |
| pen.stet | works out each move's absolute, relative and shorthand forms, in number.stet's decimals |
| chooser.stet | picks the shortest form, looking up to 16 moves ahead to break ties |
| writer.stet | drops the letters and separators that aren't needed |
| spelling.stet | writes a number as digits.stet's decimal, or with an exponent in place of its zeros |
| draft.stet | pairs a chooser with a writer, as one version of the output |
| spacer.stet | keeps a second, spaced draft for `--space-flags`, and adopts it if the path can pay |
| shortener.stet | joins those into a stream |
| markup.stet | finds the paths in a document, a byte at a time |
| document.stet | gives each of those paths to a shortener, and copies the rest |
| stream.stet | lets main.stet read lines or a document with one loop |
| source.stet | looks at the input file, and tells whether the output goes there too |
| destination.stet | saves a file unless the input changed, and tells whether a failed save replaced it |
| failure.stet | gives each failure its message and its exit code |

On one core it reads about 100 MB of icons a second, or 150 MB of maps. A single path of 5 GB took
31 seconds, in under 1 MB of memory. A document of 2 GB took 21 seconds, in under 2 MB. In place it
took 41, since a dry run comes first to see whether the file gets smaller.

## What's proved
The proofs compare the program with a plain definition, which shares none of its tables or
arithmetic. numeral.stet says what a number's text is worth, notation.stet what commands a text
spells, and drawing.stet what those draw. The lemmas are in src/proofs/.

The proofs hold with `--space-flags` or without, but **that the option spaces any flags is only
tested.** The definition reads `019` as two flags and a 9, so it can't speak for an older editor.

Input is read a chunk at a time. For any input of bare paths, wherever its chunks end:
- **The output draws exactly what the input does.** It has the same paths, with the same kinds of
  move in the same order. Every endpoint and control point has exactly its value, to the 40th place,
  including one that a shorthand implies, and so do an arc's radii, rotation and flags.
- **An input is refused if it's malformed or past a limit in NOTES.md, and for nothing else.**
- The two sizes in the savings are the counts of the bytes that were taken in and passed on.
- No chunk makes it loop forever. After each one it holds back fewer than 16 moves, and at most
  64 KB of output. That leaves out the spaced draft that `--space-flags` may keep, whose size is only
  tested.

The first two are claimed on `Shortener.feed` and `finish`, and rest on a claim for each stage:

| Stage | What's proved of it |
|-|-|
| scanner | It finds the commands that the text spells. Each number has the value of its text, by the table or by the fast path. |
| pen | Each form that it offers for a move draws the same stroke as the original. |
| chooser | It writes each move once, in order, in a form that was offered. |
| spelling | A number's text has exactly its value, with an exponent or without. |
| writer | Its bytes read back as the commands that it was given. So a separator or a letter is only left out where that changes nothing. |

### Documents and files
**Finding a document's paths and its bad markup is only tested,** and so is finding its animations
and svg tags, and telling which character references stand for a space. That's because picture.stet,
the definition of a document, leaves those jobs to markup.stet, as the program does. For any
document, wherever its chunks end:
- **Every byte outside the paths that were found is kept, in order, and each of those paths draws
  exactly what it did.**
- It's refused if a bad path, bad markup or an animated path was found, or if the svg tags that were
  found leave one open, and for nothing else.
- Output is held back until there's more than 64 KB of it, or the whole document has been accepted.
- Its savings count the bytes that were taken in and passed on, and no chunk makes it loop forever.

`--in-place` prints nothing to standard output. While it works on a file, it changes no other. It
saves that file at most once, all or nothing, and only after a dry run has counted fewer bytes, or
as many bytes and fewer arcs with their flags together.
Without `--in-place`, the only file that can change is the one that `--out` names.

### Where the proofs stop
- They start at the file or standard input. A run that succeeds has taken in all of it, once and in
  order, provided that it didn't change meanwhile.
- They end where the output is passed on to be printed or saved. That just those bytes reach the
  screen or the file is only tested.
- That good input is never refused is proved of the shortening itself. That the command around it
  adds no refusal of its own is only tested.
- They're about runs that don't panic. Indexes and overflow are checked at run time wherever the
  compiler can't rule them out.
- They say nothing about what has been printed when a run on bare paths is refused.
- They can't show that the definition is the notation that your other tools use.

## What's only tested
- That the definition is right. A separate, plain reader reads the output of generated paths, which
  have commas, signs, padding and exponents, and points on both sides of the limits.
- That no spelling is shorter, against an exhaustive search. The exception is a run of ties
  that each depend on the next, which can cost a byte for every 16 moves in it.
- That a path or a document never gets longer, and that a second run changes nothing. Before it
  replaces a file, `--in-place` also checks that the sizes are those of its dry run.
- Which arcs have their flags apart with `--space-flags`, and the count of the others. A reader that
  takes flags for numbers reads the output, and a path with no arc comes out as it does without it.
- That an exponent is only written where it saves a byte, or is free and comes before a zero.
- That a document's paths, animations, svg tags and bad markup are found, and that each path comes
  out as it would alone on a line. A separate, plain reader cuts the paths out of generated and
  damaged documents, and out of exports that are cut off at each byte.
- A refusal's line, column and reason, and what's printed before it: just the earlier bare paths,
  or nothing of a short document.
- That damaged input causes no panic.
- The lines that report the savings, the exit codes, and `--out` and `--in-place` under crashes.
- That `--in-place` keeps permissions and links, and the time of a file that it has no need to save.
- What `--in-place` and `--out` do when an export changes the file, and two `--in-place` runs at once.
- That a file that's reported as refused or not saved is as it was, whichever disk call fails.
- That a run doesn't read its own output. It tells which files its standard streams are by
  /dev/stdin, /dev/stdout and /dev/stderr, and can't see through a pipe, as in `cat f | shorten >> f`.
- Constant memory on inputs of 100 MB, including one path, one number, one run of ties, zeros or
  arcs, and one name, comment, character reference or embedded image.
