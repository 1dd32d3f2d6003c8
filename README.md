# Every Color Exactly Once

`bloom` sorts a cube of colors onto a canvas, one pixel each. The starting points are painted
first. Each later color goes to the empty pixel on the growing edge whose painted neighbors, on
average, are closest to it. The result looks like colored smoke.

Build it with `stet build -o tmp/bloom`, and try:

    tmp/bloom tmp/smoke
    tmp/bloom tmp/burst --shape oval --order shuffle --paper ivory
    tmp/bloom tmp/wreath --shape ring --first-hue 180 --start 256,40 --start 256,470 --seed 7
    tmp/bloom tmp/maze --order light --start 80,80 --wall 170,0:170,380 --wall 340,511:340,130 --stages 8

Each saves these in the folder that it names, and prints its five worst compromises:

| File | What it shows |
|-|-|
| `bloom.ppm` | The finished print. |
| `stage-1-of-3.ppm`, … | The bloom at evenly spaced moments of its growth. |
| `compromises.ppm` | A faint copy of the print, where poorer matches glow red, then yellow, then white. The five worst are ringed. |

A run removes an earlier run's stages from the folder, however many there were. To keep one, rename
it or move it to a subfolder. If a picture's name is a symbolic link to a file that you've kept in the
folder or below it, the new picture takes the link's place, and the kept file stays as it was.

`--help` lists the options. The top left pixel is 0,0. The default 512x512 canvas holds a whole
64x64x64 cube, and takes under a second. `--size 4096x4096` holds all 16,777,216 colors, and takes
about 75 seconds and 600 MB.

A canvas that can't be filled is refused before anything is grown or saved, with exit code 1:

    $ tmp/bloom tmp/split --wall 100,0:100,511
    bloom: a walled-off area of 50,688 pixels has no starting point, such as --start 0,0
    bloom: any --start takes the place of the default one, so also give --start 256,256
    bloom: or give --auto-start, which starts every area

The line about the default start is there only if the command had no `--start`.

A bad command line exits with 2, and a picture that can't be saved with 3. If the pictures are saved
but the list can't be printed, the code is 101, or 141 for a closed pipe.

## Lettering and silhouettes
`--stencil` takes a PBM, PGM or PPM, and the bloom grows where it's dark, or with `--invert` where
it's light. stencils/bloom.pbm has this word, in 31x9 pixels:

    ...............................
    .####..#.....#####.#####.##.##.
    .#..#..#.....#...#.#...#.#####.
    .#..#..#.....#...#.#...#.#.#.#.
    .#####.#.....#...#.#...#.#.#.#.
    .#...#.#.....#...#.#...#.#...#.
    .#...#.#.....#...#.#...#.#...#.
    .#####.#####.#####.#####.#...#.
    ...............................

These fill its letters, and then everything around them:

    tmp/bloom tmp/word --stencil stencils/bloom.pbm --size 930x270 --auto-start --paper ivory
    tmp/bloom tmp/sign --stencil stencils/bloom.pbm --size 930x270 --auto-start --invert

The stencil stretches to `--size`, and without that the canvas has the stencil's size. `--shape` and
walls still close pixels, and walls and starts are in the canvas's pixels.

Each letter is an area of its own. `--auto-start`, with or without a stencil, adds a starting point
near the middle of every area that has no `--start`, and lists the first ten:

    Added 5 starting points: 105,135 239,135 510,135 690,135 825,135

A stencil that can't be read, or that the run would replace or remove, is refused with exit code 1.
So to use a print or a stage as a stencil, copy it or save to another folder.

The program doesn't follow a symbolic link out of the pictures' folder. So if `stencils` is a link to
a folder elsewhere, `bloom . --stencil stencils/s.pbm` is refused with "access is denied". Name the
stencil by its real path, as in `--stencil "$(realpath stencils/s.pbm)"`. The message may begin with
a line about package.stet, which you can ignore.

A command that leaves no pixel open is refused too:

    $ tmp/bloom tmp/word --stencil pale.pgm
    bloom: the stencil "pale.pgm", the shape and the walls leave no pixel open
    bloom: a stencil is open where it's dark, or with --invert where it's light

## A color for each start
`--start X,Y=COLOR` names the color that a start begins with, written as for `--paper`, such as `blue`
or `#ffd700`. This gives one to each letter:

    $ tmp/bloom tmp/colors --stencil stencils/bloom.pbm --size 930x270 --paper ivory \
        --start 105,135=blue --start 239,135=gold --start 510,135=crimson \
        --start 690,135=green --start 825,135=violet
    Placed 84,600 of the 85,184 colors of a 44x44x44 cube.
    Started 105,135 with #0000ff
    Started 239,135 with #ffd500
    Started 510,135 with #db113b
    Started 690,135 with #008200
    Started 825,135 with #ed82ed
    The worst compromises, ringed in compromises.ppm:
    …

The print has the same colors as it would without the names, so a start gets the nearest of those.
If an earlier start took that one, it gets the nearest that's left. The other colors keep their
order, and starts with no color get the first of them.

A letter only begins in its color, and takes on others as it grows. In hue order, `--first-hue` still
decides which colors grow first.

Each named color is looked for among all that are dealt. A thousand of them add about 7 seconds at
4096x4096.

## What's proved
In all of the rules below, these parts are only tested:
- The canvas's size, which pixels the shape and the walls close, and which of a stencil's are dark.
- Reading the command line and printing the messages, including how a color, a point or the folder is
  written.

**The stencil** (src/stencil.stet, src/canvas.stet and src/main.stet)
- A pixel is open exactly if the shape and the walls leave it open, and the stencil's pixel under its
  center is dark, or light with `--invert`. On a boundary, that's the one to the right or below.
- No file is made, saved or removed until the stencil has passed a check that the run won't replace
  or remove it. That this check gives the right answer is only tested.

**Added starting points** (src/plan.stet)
- `--auto-start` adds exactly one to each area that has none of the artist's, and no others. So it's
  never refused for a walled-off area, nor for a point that it added.
- Each is the pixel of its area that's nearest the middle pixel of the smallest box around that area.
  A tie goes to the first in reading order.
- The artist's points come first and then the added ones, as if she had typed them all.
  The order among the added ones is only tested.

**A start's color** (src/deck.stet, src/artwork.stet, src/report.stet and src/main.stet)
- Naming colors doesn't change which ones are dealt. If none is named, their order is the same too.
- Starts that name a color choose in the order given, and each gets the nearest that's left. A tie
  goes to the color that would have been dealt earlier. The other colors keep their order.
- Each of those starts has a `Started` line, in the same order, made from the color that the print has
  at its point.

**Walled-off areas** (src/plan.stet, in the words of src/routes.stet)
- A canvas is accepted only if each open pixel has a route, from neighbor to neighbor, from a
  starting point. Until then no color is dealt and no file is changed.
- Every refusal of a canvas or a starting point is true. One for walled-off areas lists each area
  that's really cut off, once and with its size, and no other. Refusals that name the stencil are only
  tested.
- If the artist adds the starting points that such a refusal names, no area is left walled off.
- The search for walled-off areas always finishes.

**The print** (src/artwork.stet and src/deck.stet, in the words of src/rules.stet)
- A canvas is refused for too few colors only if it needs more than all 16,777,216, counting one for
  paper that shows. Once they're dealt, the bloom grows to the end, and no pixel is painted twice.
- Every dealt color is on an open pixel, every open pixel has a dealt color, and the rest is paper.
  An open pixel's color is nowhere else in the print, not even as the paper's.
- The starting points are painted first. Apart from those that starts got by name, colors are placed
  in the order that they were dealt. That this is the order which `--order`, `--first-hue` and `--seed`
  ask for is only tested.
- The starting points and the paper are those that the artist chose (src/main.stet).
- Each later color goes to a pixel on the edge, and no other pixel on the edge matches it better or
  wins a tie against it. Neighbors, their average and the distance between colors are as NOTES.md says.
- Of two pixels that tie, exactly one wins, whichever is looked at first. Which one is only tested.

**What's saved and listed** (src/main.stet, src/pictures.stet and src/compromises.stet)
- A run that succeeds has saved the print, each stage and the map, all from the one bloom that it
  grew. Each is a PPM that has every pixel of its picture in its place. That none replaces another is
  only tested.
- Every picture is saved by a call that's told to replace a symbolic link, and not to write through
  it. That this spares what the link leads to is only tested.
- Before a run saves any picture, it lists the folder and removes each file there that has a stage's
  name. It removes nothing else but the map, and nothing once it has begun to save.
- A name counts as a stage's exactly if a stage of some count would be saved under it
  (src/file_names.stet).
- Before a run removes or saves a picture, it waits for a lock, if the disk has locks. That this keeps
  other runs out of the folder until it's done is only tested.
- Stage 1 of 3 has the first quarter of the colors, rounded down, just where the print has them, and
  paper elsewhere. The other stages, and other numbers of them, go the same way.
- The compromises that are picked for the list and the rings are the five worst, or all of them if
  there are fewer. The worst is first, and none is picked twice.

The proofs don't cover running out of memory or stack, and they end where a picture's bytes are
handed to the library's call that writes them. The search for
walled-off areas and the growing of the print are proved never to crash. Elsewhere, a bad index or a
sum that's too large would stop the program.

## What's only tested
- The same command gives the same print, in later builds too. src/main.tests and
  test/kept-prints.sh pin prints of every shape and order, and other tests pin the shuffle and the
  order of ties.
- The shapes and the walls, which are compared pixel by pixel with models in exact arithmetic.
- Reading a stencil's file and refusing a bad one.
- That a print is never left beside another's map or stages: not by a failing disk, a kill or a power
  cut, nor by two runs at once on a disk that has locks.
- Telling a file from a subfolder, a pipe or a link, and stopping at a write-protected picture.
- That the default starting point is the nearest to the middle pixel.
- That the cube is the smallest that will do, and the hue and lightness that the deck is sorted by.
- The map's glow and its rings.
- The files' names and the exit codes.

Small blooms are also compared, placement by placement, with a model that has no index.
slow/whole-cube.sh counts the colors in a 4096x4096 print, and pins it.
