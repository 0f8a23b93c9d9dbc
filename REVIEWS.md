# Reviews

## 2027-01-08, at c539c79
**No bug found.** The cases under "For the owner" can hurt a user, but break no stated rule.

### What was tried
- 60,000 random paths, with `--space-flags` and without, bare and in a document, against a separate
  exact reader and a search for the shortest spelling. Each drew the same, was as short as could be,
  didn't grow, and didn't change on a second run. The flags and their count were as NOTES.md says.
- About 2,000 paths of up to 30,000 moves, many across the 64 KB stretches and near break-even, with
  the same checks but for the shortest spelling and which flags get parted.
- 2,000 nested documents with lookalike paths in comments, CDATA, instructions, the DOCTYPE, text
  and other attributes, compared before and after by an XML parser.
- Files that were named twice, linked, oddly named, someone else's, cut short or replaced during a
  run. Also a kill during a save, two runs at once, a full disk, and output appended to the input.
- Inputs of 50 to 108 MB with `--space-flags` (under 4 s each), and 20,000 files in place (13 s).
- Not tried: a file or folder that the user may not write, and a real older editor.

### For the owner to decide, worst first
1. **`--space-flags` can leave flags together and still exit with 0,** so the file still won't open
   in an older editor. The ticket has no such exception. NOTES.md puts "never longer" first, and asks
   about it. Only the savings line tells, and `--quiet` drops that. Should the option win?
   - Shorten `<svg><path d="M 0,0 A 5,5 0 0 1 9,9"/></svg>` with `--svg --in-place`, and then again
     with `--space-flags --quiet` too. It stays `M0 0A5 5 0 019 9`, with no message. README.md says to
     use the export, but the first run has replaced it, so this tool can't mend the file.
   - It also happens where nothing would have to grow. With `--in-place`,
     `<svg><path d="M 0,0 a5 5 0 019 9"/></svg>` is left alone, though spaced it's the same 41 bytes.
     The bare path `M0 0`, 6,000 of `a5 5 0 019 9z` and 6,000 of `l 1.000000 1.000000` saves 88,096
     bytes, yet 5,048 arcs stay together for "too little saved".
   - `<svg><path d="M 10.000,10.000 L 20.000,20.000"/><path d="M0 0a5 5 0 019 9"/></svg>` saves 19
     bytes and keeps its `019`, since one path doesn't pay for another.
2. **`--out` onto its own input overwrites a newer export, without warning.** Start
   `--svg --out k.svg k.svg` on 108 MB, and move a new export to k.svg 0.3 s later. It exits with 0,
   and k.svg holds the old drawing. A line that's appended during such a run is lost too. With
   `--in-place`, the new export is kept and the run says so. Neither README.md nor NOTES.md gives the
   difference. Should `--out` check as well?
3. **`--in-place` can cut off an export that has paused between two tags.** A program writes
   `<svg><path d="M 1 1"/>` and a newline, and keeps the file open. The run takes that for a whole
   document, replaces it and exits with 0, and all that the program writes afterwards is lost.
   NOTES.md says that nothing else of the markup is checked. Should an unclosed `<svg>` be refused?
4. **An animation can stop morphing, without warning,** as README.md says. A path
   `M 10,10 L 20,10 L 20,20` becomes `M10 10H20V20`, while its `<animate attributeName="d">` keeps
   `M 10,10 L 25,15 L 20,30`. With `--in-place` the original is gone. Should such a file be refused?
5. **A wrapped bare path can move, without warning,** as README.md says. The lines `M 100,100` and
   `M 101,101 L 102,102` become `M100 100` and `m101 101 1 1`, which together start a line at 201,201.
6. **One unusual path refuses its whole document.** That's loud and loses nothing, but other tools
   write these: `d="none"`, a comma before a letter (`M0 0,L5 5`), and a script's near-zero such as
   `7.498798913309288e-33`, which is cos(π/2) × sin(π). Should such a path be copied as it is?
