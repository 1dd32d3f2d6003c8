# Reviews

## 2027-01-08, at 04467d8

### What was tried
- 1,473 random small commands against a separate model, which took only the plain deck, its caption
  and the order of ties from the program. They mixed shapes, walls, all six stencil formats, named,
  plain and added starts, and tied colors. Every print, stage, listed line and refusal agreed.
- 33 odd spellings of a color, for both `--start` and `--paper`, and options at their limits.
- Every order at about four million pixels, with named starts, dots, lines, noise and lettering, in
  14 seconds or less each. A 4096x4096 print with 40,000 named starts had every color once, and every
  `Started` line was true. Canvases with one pixel too many were refused.
- Stencils and folders reached by links, `..`, pipes and `/dev/stdin`, and a stencil that was cut
  short or replaced during a run. No stencil was lost.
- 60 pairs of runs into one folder at once, and 200 runs killed at random. No print was left beside
  another's map or stages.
- Write-protected pictures couldn't be tried, since the review ran as root.

### Bugs
1. **If `bloom.ppm` is a symbolic link to a stage or the map, the print is lost and the run reports
   success.** It takes a link that the artist made, so it should be rare.

       mkdir out && ln -s stage-2-of-3.ppm out/bloom.ppm
       bloom out --size 16x16

   The right answer is a finished print in `out/bloom.ppm` (NOTES.md's rules 1 and 2), or else exit
   code 3, which README.md gives for a picture that can't be saved. The program exits with 0 and says
   "Placed 256 of the 343 colors". But `out/bloom.ppm` shows the half-grown stage, with 128 pixels
   unpainted, and no file has the finished print.

   - With the link to `compromises.ppm`, and `--start 0,0=blue`, it says "Started 0,0 with #0000ff",
     but `out/bloom.ppm` shows the map, with #141424 there. That breaks rule 11.
   - With the link to an earlier run's `stage-2-of-8.ppm`, a run with three stages leaves that name in
     the folder, holding the finished print. README.md says that earlier stages are removed.

### For the owner to decide
Each of these was seen, and looks deliberate or is a known gap.

- **A kept print is overwritten through a link.** Move `out/bloom.ppm` to `out/kept/best.ppm`, link
  `out/bloom.ppm` to it, and run with another seed. The kept print is replaced without a word. A
  linked stage or map is spared, and neither README.md nor NOTES.md says that the print differs.
- **Tens of thousands of named starts take minutes.** A 200x200 grid of them at 4096x4096, as when
  seeding a print from a photograph, took 412 seconds, against 99 with no names.
- **An earlier start can take the very color that a later one names** (NOTES.md's open question).
  `--size 8x8 --start 0,0=#0000f0 --start 7,7=blue` gives 0,0 #0000ff, and 7,7 only #0055ff.
- **A binary stencil whose header ends in CR LF is read one byte off,** with no warning. The LF counts
  as a pixel, as the format says, and the spare last byte is ignored. So
  `printf 'P5\r\n4 1\r\n255\r\n\377\377\377\0'` opens 0,0 and not 3,0.
- **A plain stencil that's cut inside its last number passes.** `P2 2 1 255 0 255` opens one pixel, and
  without its last byte it opens two.
- **A refusal doesn't mention the stencil when that's the cause.** One with no dark pixel gives "the
  shape and walls leave no pixel open", though the command has neither.
- **Thin walls that cross at a shallow angle trap single pixels.** At 200x200, `--wall-width 1
  --wall 0,0:199,199 --wall 0,3:199,196` is refused for 64 of them.
- **Rounding closes pixels on the rim of a ring's hole.** A 25x25 ring has 412 open pixels, and would
  have 420 in exact arithmetic.

## 2027-01-08, a second review, at 8ab6e37
The code is the same as in the first review, so its bug still stands.

### What was tried
- What the first review's model took on trust or left out, but for the order of ties. For 400 small
  blooms, with a stage for every pixel, a separate model checked the cube, the order by hue or
  lightness, `--first-hue`, the map's rings and that a worse match never glows less. All agreed.
- 900 walls with ends up to two billion pixels off the canvas. All matched exact arithmetic.
- 600 random commands against builds of 5192507 and 26b7757 (NOTES.md's rules 4 and 12). The exit
  codes were the same, and so was every picture of the 362 that succeeded.
- The largest canvases: strips of 16,777,216x1, 1x16,777,216 and 67,108,864x1, and 16.7 million areas
  at 8192x8192. At 4096x4096, a dithered picture, a comb, a mesh, dots, dashes and 1,000 crossing
  walls. None crashed or took over 2 GB, and only the dashes took over 75 seconds.
- About 40 ways to write the folder, repeated options, 3,000 stages, pipes and looping links with a
  picture's name, files that resemble a save's leftovers, a limit on file size and closed outputs.
- Write-protected pictures are still untried, since this review also ran as root.

### Bugs
1. **A folder whose path ends in `/.` gets no pictures, and that's found only after the bloom has
   grown.** A script can easily write one, as `"$PWD/$(dirname word.pbm)"` does.

       mkdir out
       bloom out/. --size 4x4

   The right answer is the pictures in `out`, and exit code 0. README.md says that a run saves them in
   the folder that it names, and `out/.` is a writable folder. `out`, `out/./`, `out/..` and `.` all
   work. The program saves nothing, and exits with 3 and a message that names no folder:

       bloom: "(an invalid path, such as one with a name that's empty, . or .., or contains a slash)": the path or the operation is invalid

   `./.`, `../.` and `"$PWD/."` go the same way. At 4096x4096 it failed after 46 seconds of work. An
   earlier run's pictures are left as they were.

### For the owner to decide
Each of these was seen, and an owner could fairly have wanted it or put up with it.

- **A second `--wall-width` changes every wall, without a word.** `--wall-width 1 --wall 0,10:40,10
  --wall-width 9 --wall 0,50:40,50` makes both walls 9 thick. Nor is anything said when `--first-hue`
  is given with `--order light`, where it does nothing.
- **A stencil in a linked subfolder is refused.** If `stencils` is a symbolic link to a folder
  elsewhere, `bloom . --stencil stencils/s.pbm` says "access is denied", and tells the artist to edit
  package.stet. NOTES.md speaks only of a stencil that's itself a link.
- **A dithered stencil without `--auto-start` floods the terminal,** since every area is reported. One
  of 4096x4096 gave 2.9 million lines, or 244 MB, with the offer of `--auto-start` last.
- **Millions of tiny areas can take minutes in hue order.** A 4096x4096 stencil of 3x1 dashes, one
  pixel apart, took 151 seconds with `--auto-start`, against 15 with `--order shuffle`. The whole cube
  has over twice the pixels, and grew in 46. 100,000 dots of 10x10 took 12.
- **`flock out bloom out` hangs,** since the program waits for the same lock that `flock` holds.
  It was stopped after 3 seconds, on a print of 8x8.
