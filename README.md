# Icon Path Shortener

`shorten` is a command that makes SVG icons and maps smaller without changing what they draw. An
outline in such a file is a *path*, which is a long string of drawing commands. `shorten` rewrites
each path in its shortest spelling, keeps every coordinate exactly, and copies every other byte.

Run these commands in the project's folder. They build the program, make a folder of two icons, and
replace each icon with a smaller one:

    $ stet build -o tmp/shorten
    $ mkdir -p tmp/icons
    $ echo '<svg><path d="M 10,10 L 20,10 L 20,20 Z"/></svg>' > tmp/icons/corner.svg
    $ echo '<svg><path d="M 0.50 0.50"/></svg>' > tmp/icons/dot.svg
    $ tmp/shorten --svg --in-place tmp/icons/*.svg
    tmp/icons/corner.svg: 49 -> 37 bytes, saved 12 (24.4%)
    tmp/icons/dot.svg: 35 -> 29 bytes, saved 6 (17.1%)
    total: 84 -> 66 bytes, saved 18 (21.4%)
    $ cat tmp/icons/corner.svg
    <svg><path d="M10 10H20V20Z"/></svg>

It's proved that the shortened paths draw exactly what the originals did. It's only tested that they
are as short as can be, and that all of a document's paths are found. [What's proved](#whats-proved)
and [What's only tested](#whats-only-tested) give the details.

## Before you use it
- **Leave out files that morph a path by CSS or a script.** A morph needs the same letters in each
  of its shapes, and shortening can change a path's. A document that animates a path with
  `attributeName="d"` is refused, but those other morphs aren't noticed, and may stop working.
- **Without `--svg`, join a wrapped path into one line first,** or parts of it may move without
  warning. See [Bare paths](#bare-paths).
- **Older editors may not open the shortened files,** unless you pass `--space-flags` the first
  time. See [Older editors](#older-editors).

## Options
Without `--in-place`, it reads one file, or else standard input, and prints the result unless you
pass `--out`. It reports the savings and any errors on standard error.

| Option | What it does |
|-|-|
| `--svg` | It reads a whole document, and shortens the `d` of each `path` or `svg:path`. A document that ends with an `svg` element still open is refused, as an unfinished export. |
| `--space-flags` | It keeps an arc's two flags apart, for older editors. |
| `--in-place FILE...` | It replaces each file, all or nothing, and keeps its permissions and any symbolic link. A file stays as it was if it's refused, can't be read or saved, or would get neither smaller nor any flags spaced. The rest are still done. |
| `--out FILE` | It saves one result, all or nothing. That may be the input file, and then, as with `--in-place`, it isn't replaced if it changes during the run. |
| `--quiet` | It leaves out the savings, unless an input's flags stayed together. Errors are still reported. |

It exits with 1 for a refused path or document, 2 for a wrong option, unreadable input or output
that would be read back as input, and 3 for output that was lost or couldn't be saved. For several
files, it exits with the highest of those. If the disk fails just after a file has been replaced,
that's 3 too, but the message says that it was replaced and may not have reached the disk.

## Older editors
Use `--space-flags` if an editor or an importer opens your exports but not the shortened files.
Without it, an arc's two flags run together with the next number, as in `a5 5 0 019 9`. Some editors
read flags as ordinary numbers, and so take that `019` for nineteen. The option writes
`a5 5 0 0 1 9 9`, which costs up to two bytes an arc.

**Run it on your exports, and not on files that are already shortened.** Flags that came apart
always stay apart. But no path ever gets longer, so those that came together are only parted if
their path saves enough to pay for the spaces, which a very long path has to do 64 KB at a time. One
path's saving never pays for another's. The savings line counts the arcs whose flags stayed
together:

    $ echo 'M0 0a5 5 0 019 9' | tmp/shorten --space-flags
    M0 0a5 5 0 019 9
    17 -> 17 bytes, saved nothing; too little saved to space the flags of 1 arc

## Bare paths
Without `--svg` it reads one path on each line, in SVG's path notation (the text of a `d`
attribute).

Each line is taken for a whole path, with its pen starting at 0,0, so its first letter may change
case. That's why **a path that's wrapped over several lines may move.** You get no warning, since
the input can't show that a path was wrapped.

    $ echo 'M 12,2 L 12,22 C 12,22 20.50,18 20.50,12 C 20.50,6 12,2 12,2 Z' | tmp/shorten
    M12 2V22s8.5-4 8.5-10S12 2 12 2Z
    63 -> 33 bytes, saved 30 (47.6%)

## Numbers
No path gets longer. A number is written with an exponent wherever that makes the path shorter,
counting separators, so `M1000 100` becomes `M1e3 100`, and `M100 .5` becomes `M1e2.5`.

Any number can have 40 decimal places, which holds 17 digits down to 1e-24, and coordinates can go
up to 10 billion either way. Nothing is ever rounded or taken for zero, so a path that needs more is
refused, as a malformed one is:

    $ echo 'M0 0 L5' | tmp/shorten
    shorten: line 1, column 8: expected a number

## Limits to know about
- A path of `d="none"` isn't in the notation, so it refuses its whole document.
- Every value is kept exactly, but a viewer that adds in 32-bit floats rounds each offset. On long
  paths with large coordinates, such as a map's, the drawing can drift in such a viewer.
- A terminal cuts a pasted line at 4,095 bytes, without warning, so read a long path from a file.
- `shorten k | shorten -o k` saves whatever the pipe gave, even nothing, if the first run stops
  early. Use `shorten --in-place k` instead.
- If you change a file's permissions with `chmod` while it's being saved, the save undoes that.

## How it works
| In src/ | Its job |
|-|-|
| scanner.stet | reads commands by a state table, with a fast path in plain_number.stet |
| pen.stet | works out each move's absolute, relative and shorthand forms, in number.stet's decimals |
| chooser.stet | picks the shortest form, looking up to 16 moves ahead to break ties |
| writer.stet | drops the letters and separators that aren't needed |
| spelling.stet | writes a number as digits.stet's decimal, or with an exponent in place of its zeros |
| draft.stet | pairs a chooser with a writer, as one version of the output |
| spacer.stet | keeps a second, spaced draft for `--space-flags`, and adopts it if the path can pay |
| shortener.stet | joins those into a stream |
| markup.stet | finds the paths in a document, a byte at a time, and counts its open svg elements |
| document.stet | gives each of those paths to a shortener, and copies the rest |
| stream.stet | lets main.stet read lines or a document with one loop |
| source.stet | looks at the input file, and tells whether the output goes there too |
| destination.stet | saves a file unless the input changed, and tells whether a failed save replaced it |
| failure.stet | gives each failure its message and its exit code |

On one core it reads about 100 MB of icons a second, or 150 MB of maps. A single path of 5 GB took
31 seconds, in under 1 MB of memory. A document of 2 GB took 21 seconds, in under 2 MB. In place it
took 41, since a first pass, the dry run, sees whether the file would get smaller.

## What's proved
`stet prove` checks these for every input. The proofs compare the program with a plain definition,
which shares none of its tables or arithmetic. numeral.stet says what a number's text is worth,
notation.stet what commands a text spells, and drawing.stet what those draw. The lemmas are in
src/proofs/.

The proofs hold with `--space-flags` or without, but **that the option spaces any flags is only
tested.** The definition reads `019` as two flags and a 9, so it can't speak for an older editor.

Input is read a chunk at a time. For any input of bare paths, wherever its chunks end:
- **The output draws exactly what the input does.** It has the same paths, with the same kinds of
  move in the same order. Every endpoint and control point has exactly its value, to the 40th place,
  including one that a shorthand implies, and so do an arc's radii, rotation and flags.
- **An input is refused if it's malformed or past a limit in NOTES.md, and for nothing else.**
- The two sizes in the savings are the counts of the bytes that were taken in and passed on.
- No chunk makes it loop forever. After each one it holds back fewer than 16 moves, and at most 64
  KB of output. That leaves out the spaced draft that `--space-flags` may keep, whose size is only
  tested.

The first two are claimed on `Shortener.feed` and `finish`, and rest on a claim for each stage:

| Stage | What's proved of it |
|-|-|
| scanner | It finds the commands that the text spells. Each number has the value of its text, by the table or by the fast path. |
| pen | Each form that it offers for a move draws the same stroke as the original. |
| chooser | It writes each move once, in order, in a form that was offered. |
| spelling | A number's text has exactly its value, with an exponent or without. |
| writer | Its bytes read back as the commands that it was given. So a separator or a letter is only left out where that changes nothing. |

### Documents and files
**Finding a document's paths and its bad markup is only tested,** and so is finding its animations
and svg tags, and telling which character references stand for a space. That's because picture.stet,
the definition of a document, leaves those jobs to markup.stet, as the program does. For any
document, wherever its chunks end:
- **Every byte outside the paths that were found is kept, in order, and each of those paths draws
  exactly what it did.**
- It's refused if a bad path, bad markup or an animated path was found, or if the svg tags that were
  found leave one open, and for nothing else.
- Output is held back until there's more than 64 KB of it, or the whole document has been accepted.
- Its savings count the bytes that were taken in and passed on, and no chunk makes it loop forever.

`--in-place` prints nothing to standard output. While it works on a file, it changes no other. It
saves that file at most once, all or nothing, and only after a dry run has counted fewer bytes, or
as many bytes and fewer arcs with their flags together.
Without `--in-place`, the only file that can change is the one that `--out` names.

### Where the proofs stop
- They start at the file or standard input. A run that succeeds has taken in all of it, once and in
  order, provided that it didn't change meanwhile.
- They end where the output is passed on to be printed or saved. That just those bytes reach the
  screen or the file is only tested.
- That good input is never refused is proved of the shortening itself. That the command around it
  adds no refusal of its own is only tested.
- They're about runs that don't panic. Indexes and overflow are checked at run time wherever the
  compiler can't rule them out.
- They say nothing about what has been printed when a run on bare paths is refused.
- They can't show that the definition is the notation that your other tools use.

## What's only tested
`stet test --thorough --scripts` tries these on chosen and generated inputs.

- The definition agrees with a separate, plain reader. That reads the output of generated paths,
  which have commas, signs, padding and exponents, and points on both sides of the limits.
- No spelling is shorter, as far as an exhaustive search can find. The exception is a run of ties
  that each depend on the next, which can cost a byte for every 16 moves in it.
- A path or a document never gets longer, and a second run changes nothing. Before it replaces a
  file, `--in-place` also checks that the sizes are those of its dry run.
- `--space-flags` parts the right arcs' flags, and counts the others. A reader that takes flags for
  numbers reads the output, and a path with no arc comes out as it does without the option.
- An exponent is only written where it saves a byte, or is free and comes before a zero.
- A document's paths, animations, svg tags and bad markup are found, and each path comes out as it
  would alone on a line. A separate, plain reader cuts the paths out of generated and damaged
  documents, and out of exports that are cut off at each byte.
- A refusal has the right line, column and reason. Just the earlier bare paths are printed before
  it, and nothing of a short document.
- Damaged input causes no panic.
- The savings lines and the exit codes are right.
- A crash leaves a file of `--out` or `--in-place` either as it was or wholly saved. A file that's
  reported as refused or not saved is as it was, whichever disk call fails.
- `--in-place` keeps permissions and links, and the time of a file that it has no need to save.
- `--in-place` and `--out` keep an export that changes the file during a run, until the save's last
  steps. Two `--in-place` runs can work on one file at once.
- A run doesn't read its own output. It tells which files its standard streams are by /dev/stdin,
  /dev/stdout and /dev/stderr, and can't see through a pipe, as in `cat f | shorten >> f`.
- Memory stays constant on inputs of 100 MB. Those include one path, one number, one run of ties,
  zeros or arcs, and one name, comment, character reference or embedded image.
