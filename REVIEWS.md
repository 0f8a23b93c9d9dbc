# Reviews

## 2027-01-08, at c539c79
**No bug found.** The cases under "For the owner" can hurt a user, but break no stated rule.

### What was tried
- 60,000 random paths, with `--space-flags` and without, bare and in a document, against a separate
  exact reader and a search for the shortest spelling. Each drew the same, was as short as could be,
  didn't grow, and didn't change on a second run. The flags and their count were as NOTES.md says.
- About 2,000 paths of up to 30,000 moves, many across the 64 KB stretches and near break-even, with
  the same checks but for the shortest spelling and which flags get parted.
- 2,000 nested documents with lookalike paths in comments, CDATA, instructions, the DOCTYPE, text
  and other attributes, compared before and after by an XML parser.
- Files that were named twice, linked, oddly named, someone else's, cut short or replaced during a
  run. Also a kill during a save, two runs at once, a full disk, and output appended to the input.
- Inputs of 50 to 108 MB with `--space-flags` (under 4 s each), and 20,000 files in place (13 s).
- Not tried: a file or folder that the user may not write, and a real older editor.

### For the owner to decide, worst first
1. **`--space-flags` can leave flags together and still exit with 0,** so the file still won't open
   in an older editor. The ticket has no such exception. NOTES.md puts "never longer" first, and asks
   about it. Only the savings line tells, and `--quiet` drops that. Should the option win?
   - Shorten `<svg><path d="M 0,0 A 5,5 0 0 1 9,9"/></svg>` with `--svg --in-place`, and then again
     with `--space-flags --quiet` too. It stays `M0 0A5 5 0 019 9`, with no message. README.md says to
     use the export, but the first run has replaced it, so this tool can't mend the file.
   - It also happens where nothing would have to grow. With `--in-place`,
     `<svg><path d="M 0,0 a5 5 0 019 9"/></svg>` is left alone, though spaced it's the same 41 bytes.
     The bare path `M0 0`, 6,000 of `a5 5 0 019 9z` and 6,000 of `l 1.000000 1.000000` saves 88,096
     bytes, yet 5,048 arcs stay together for "too little saved".
   - `<svg><path d="M 10.000,10.000 L 20.000,20.000"/><path d="M0 0a5 5 0 019 9"/></svg>` saves 19
     bytes and keeps its `019`, since one path doesn't pay for another.
2. **`--out` onto its own input overwrites a newer export, without warning.** Start
   `--svg --out k.svg k.svg` on 108 MB, and move a new export to k.svg 0.3 s later. It exits with 0,
   and k.svg holds the old drawing. A line that's appended during such a run is lost too. With
   `--in-place`, the new export is kept and the run says so. Neither README.md nor NOTES.md gives the
   difference. Should `--out` check as well?
3. **`--in-place` can cut off an export that has paused between two tags.** A program writes
   `<svg><path d="M 1 1"/>` and a newline, and keeps the file open. The run takes that for a whole
   document, replaces it and exits with 0, and all that the program writes afterwards is lost.
   NOTES.md says that nothing else of the markup is checked. Should an unclosed `<svg>` be refused?
4. **An animation can stop morphing, without warning,** as README.md says. A path
   `M 10,10 L 20,10 L 20,20` becomes `M10 10H20V20`, while its `<animate attributeName="d">` keeps
   `M 10,10 L 25,15 L 20,30`. With `--in-place` the original is gone. Should such a file be refused?
5. **A wrapped bare path can move, without warning,** as README.md says. The lines `M 100,100` and
   `M 101,101 L 102,102` become `M100 100` and `m101 101 1 1`, which together start a line at 201,201.
6. **One unusual path refuses its whole document.** That's loud and loses nothing, but other tools
   write these: `d="none"`, a comma before a letter (`M0 0,L5 5`), and a script's near-zero such as
   `7.498798913309288e-33`, which is cos(π/2) × sin(π). Should such a path be copied as it is?

## 2027-01-08, at f9605e9
This second review looked where the first didn't. It found **one minor bug, which needs a disk error
and loses no drawing,** and no wrong path. The six cases above are still open.

### What was tried
- 249,000 spellings of paths that are full of ties, some with runs past the lookahead, and many
  already as short as a separate search could make them. None grew or changed on a second run.
  Unless `--space-flags` met flags that came together, none lost more than a byte for 16 moves.
- 543 real SVG files, mostly Adwaita's icons, with `--space-flags` and without, against an XML
  parser and an exact reader. None was refused or drew differently. With the option, 36 of them
  kept some flags together, so case 1 above does come up.
- 8,000 inputs, over half of them refused, whole and a few bytes at a time. The answers, places of
  refusal and earlier output agreed.
- Files and folders that may not be read or written (as root without its capabilities), owners,
  ACLs and attributes. Also errors injected by strace into reads, writes, syncs and renames.
- About 70 odd command lines, signals, a terminal, closed, slow and non-blocking streams, and 64,000
  files, links or folders in one run with only 256 descriptors (under 7 s, in a RAM disk).
- 13 inputs of 40 MB, most of them worst cases, against a build from before `--space-flags`. Without
  the option each had the same answer, in at most 11% more time. None took 4 s, even with it.
- Not tried: a real renderer or older editor, and a disk that really fails.

### Bug
1. **A file that "couldn't be saved" has been replaced, if the sync of its folder fails.**
   - Input: a.svg holds `<svg><path d="M 1 1"/></svg>`. Run
     `strace -o /dev/null -e inject=fsync:error=EIO:when=2 tmp/main --svg --in-place a.svg`.
   - Right answer: a.svg is unchanged, or the message doesn't call it unsaved. NOTES.md says that a
     file that can't be saved "stays as it was", and README.md says so of any file that fails.
   - What it did: it printed `shorten: a.svg: couldn't be saved: the system reported an error` and
     exited with 3, yet a.svg holds `<svg><path d="M1 1"/></svg>`. The new file is whole and right,
     but the export is gone. `--out` likewise says "the output was lost" of a file that it replaced.

### For the owner to decide, worst first
7. **A pipe into `--out` can cut its own source short, and exit with 0.** Let k hold the lines
   `M 1 1`, `M 2 2`, `M 3` and `M 4 4`. In `shorten k | shorten -o k` the first run refuses line 3,
   and the second saves two lines over k. An empty input, as in `shorten -o k < /dev/null`, empties
   the file. Should an empty input at least be refused there, as it is with `--svg`?
8. **A long path that's pasted into a terminal is cut off, without warning.** Linux's terminal keeps
   4,095 bytes of a line. `M0 0` and 600 of ` h10.25 v10.25` comes out as half the path, ending in a
   wrong `h1`, with exit 0. Only the savings' 4,096 bytes hint at it. Should README.md warn of that?
9. **A change during an `--in-place` save can be undone, with exit 0.** A `chmod 600` while a file
   of 100 MB is being written leaves it at 644 again, which NOTES.md doesn't mention. An export that
   lands during the sync is lost, as NOTES.md says. I held the sync for a second to see that.
10. **A map with large coordinates can drift in a viewer that adds in 32-bit floats.** The values are
    exact, but offsets pile up the viewer's rounding. In a simulated one, 50,000 points near
    4,500,000 were off by up to 0.25 before and 24 after. Near 500 it was only 0.003. Should
    README.md warn of that?
11. **Bare paths on lines that end in CR alone are merged,** as NOTES.md says. `M 1 1`, CR, `m 2 2`
    becomes `M1 1m2 2`, so the second starts at 3,3, and `--in-place` saves that without warning.
12. **A killed run's `.saving~` file is only removed by a later save of the same file.** NOTES.md's
    "the next run that saves there" can be read as any save in that folder, which leaves it.
