# Every Color Exactly Once

`bloom` is a command for generative artists. It makes prints in which no two painted pixels share a
color. It deals out a cube of colors, paints the starting points first, and puts each later color on
the empty pixel whose painted neighbors, on average, are closest to it. The result looks like colored
smoke.

## Making a print
Build the program, and try these from the top of the project:

    stet build -o tmp/bloom
    tmp/bloom tmp/smoke
    tmp/bloom tmp/burst --shape oval --order shuffle --paper ivory
    tmp/bloom tmp/wreath --shape ring --first-hue 180 --start 256,40 --start 256,470 --seed 7
    tmp/bloom tmp/maze --order light --start 80,80 --wall 170,0:170,380 --wall 340,511:340,130 --stages 8

Each run saves the pictures below in the folder that it names. It also lists its five worst
compromises, which are the colors that matched their neighbors most poorly.

| File | What it shows |
|-|-|
| `bloom.ppm` | The finished print. |
| `stage-1-of-3.ppm`, … | The bloom at evenly spaced moments of its growth. |
| `compromises.ppm` | A faint copy of the print, where poorer matches glow red, then yellow, then white. The five worst are ringed. |

A run replaces the earlier print and map in its folder, and removes the earlier stages, however many
there were. To keep a picture, rename it or move it to a subfolder. The same command always gives the
same print, and another `--seed` gives another.

`tmp/bloom --help` lists the options. The top left pixel is 0,0. The default 512x512 canvas holds a
whole 64x64x64 cube, and takes under a second. `--size 4096x4096` holds all 16,777,216 colors, and
takes about 75 seconds and 600 MB.

## Lettering and silhouettes
`--stencil` takes a PBM, PGM or PPM, and the bloom grows where it's dark, or with `--invert` where
it's light. stencils/bloom.pbm has this word, in 31x9 pixels:

    ...............................
    .####..#.....#####.#####.##.##.
    .#..#..#.....#...#.#...#.#####.
    .#..#..#.....#...#.#...#.#.#.#.
    .#####.#.....#...#.#...#.#.#.#.
    .#...#.#.....#...#.#...#.#...#.
    .#...#.#.....#...#.#...#.#...#.
    .#####.#####.#####.#####.#...#.
    ...............................

These fill its letters, and then everything around them:

    tmp/bloom tmp/word --stencil stencils/bloom.pbm --size 930x270 --auto-start --paper ivory
    tmp/bloom tmp/sign --stencil stencils/bloom.pbm --size 930x270 --auto-start --invert

The stencil stretches to `--size`, and without that the canvas has the stencil's size. `--shape` and
walls still close pixels, and walls and starts are in the canvas's pixels.

Each letter is an area of its own. `--auto-start`, with or without a stencil, adds a starting point
near the middle of every area that has no `--start`, and lists the first ten:

    Added 5 starting points: 105,135 239,135 510,135 690,135 825,135

## A color for each start
`--start X,Y=COLOR` names the color that a start begins with, written as for `--paper`, such as `blue`
or `#ffd700`. This gives one to each letter:

    $ tmp/bloom tmp/colors --stencil stencils/bloom.pbm --size 930x270 --paper ivory \
        --start 105,135=blue --start 239,135=gold --start 510,135=crimson \
        --start 690,135=green --start 825,135=violet
    Placed 84,600 of the 85,184 colors of a 44x44x44 cube.
    Started 105,135 with #0000ff
    Started 239,135 with #ffd500
    Started 510,135 with #db113b
    Started 690,135 with #008200
    Started 825,135 with #ed82ed
    The worst compromises, ringed in compromises.ppm:
    …

The print has the same colors as it would without the names, so a start gets the nearest of those.
If an earlier start took that one, it gets the nearest that's left. The other colors keep their
order, and starts with no color get the first of them.

A letter only begins in its color, and takes on others as it grows. In hue order, `--first-hue` still
decides which colors grow first.

## When a command is refused
A canvas that can't be filled is refused before anything is grown or saved. Here a wall cuts off an
area that has no starting point:

    $ tmp/bloom tmp/split --wall 100,0:100,511
    bloom: a walled-off area of 50,688 pixels has no starting point, such as --start 0,0
    bloom: any --start takes the place of the default one, so also give --start 256,256
    bloom: or give --auto-start, which starts every area

The line about the default start is there only if the command had no `--start`. A command that leaves
no pixel open is refused too:

    $ echo 'P2 2 1 255 200 255' > tmp/pale.pgm
    $ tmp/bloom tmp/word --stencil tmp/pale.pgm
    bloom: the stencil "tmp/pale.pgm", the shape and the walls leave no pixel open
    bloom: a stencil is open where it's dark, or with --invert where it's light

A stencil is refused if it can't be read, or if the run would replace or remove it. So to use a print
or a stage as a stencil, copy it or save to another folder.

| Exit code | What it means |
|-|-|
| 1 | The canvas, a starting point or the stencil was refused. |
| 2 | The command line was bad. |
| 3 | A picture couldn't be saved. |
| 101, or 141 for a closed pipe | The pictures were saved, but the list couldn't be printed. |

## What's proved
Stet's prover checks that these hold for every command, unless memory or stack runs out.

- **Every color appears once.** Every dealt color is on one open pixel, every open pixel has one, and
  the rest is paper of another color. A canvas is refused for too few colors only if all 16,777,216
  wouldn't do (src/artwork.stet, src/deck.stet).
- **Each color goes to the best place.** After the starting points, no other pixel on the growing edge
  matches it better, or wins a tie (src/rules.stet).
- **No area is walled off.** No color is dealt and no file is changed unless a start can reach every
  open pixel. Each refusal of a canvas or a start is true. One for walled-off areas lists them all, and
  adding the starts that it names is enough (src/plan.stet).
- **`--auto-start` adds one start to each area that has none,** at the pixel nearest the middle of the
  area's box (src/automatic_starts.stet).
- **A stencil stretches exactly.** It opens or closes each pixel by what's under that pixel's center
  (src/stencil.stet).
- **A start gets the nearest color that's left** to the one that it names, and its `Started` line is
  made from the print. The other colors keep their order (src/deck.stet, src/report.stet).
- **The pictures are all of one bloom.** A run that succeeds has saved the print, its evenly spaced
  stages and the map as PPMs, and has picked the five worst compromises, or all if there are fewer. The
  proof follows each picture's bytes into the library's call that writes them (src/picture_folder.stet).
- **Every earlier stage is removed before any picture is saved.** The program asks to remove nothing
  else but the map (src/picture_folder.stet).

## What's only tested
The proofs rely on these parts, or leave them out:

- The command line is read correctly, and the messages, files' names and exit codes are right.
- The canvas has the right size, shape and walls, and a stencil's file is read or refused correctly.
- The default start is nearest the middle, and added starts come in the right order.
- The cube is the smallest that will do, and it's dealt as `--order`, `--first-hue` and `--seed` ask.
- The same command gives the same print in later builds, with the same winner of each tie.
- The map's glow and rings are drawn correctly.
- A run tells files from links, pipes and subfolders. It spares its stencil and what a link leads to,
  stops at a write-protected picture, and saves none of its pictures over another.
- A print is never left beside another's map or stages by a failing disk, a kill, a power cut or a
  second run on a disk that has locks.
- The program doesn't crash. Finding the areas and growing the print are proved not to, but the run as
  a whole isn't.

`stet prove --thorough` checks the proofs, and `stet test --thorough --scripts` runs the tests. Each
module's tests are beside it, those of the whole command are in src/end_to_end/, and the scripts in
test/ run the built program. `PROGRAM=tmp/bloom sh slow/whole-cube.sh` checks a 4096x4096 print.
NOTES.md has the rules that must always hold, and the finer ones that this page leaves out.

## Links and other rare troubles
- If a picture's name is a symbolic link to a file that you've kept in the folder or below it, the new
  picture takes the link's place, and the kept file stays as it was.
- The program doesn't follow a symbolic link out of the pictures' folder. A stencil behind such a link
  is refused with "access is denied", so name it by its real path, which `realpath` prints. The message
  may begin with a line about package.stet, which you can ignore.
- Each named color is looked for among all that are dealt. A thousand of them add about 7 seconds at
  4096x4096.
- The last `--wall-width` counts for every wall, and `--first-hue` matters only in hue order.
- A binary stencil whose header ends in CR LF is read one byte off. A plain one that's cut short inside
  its last number is accepted.
- A dithered stencil without `--auto-start` can give millions of lines of refusal. With it, millions of
  tiny areas can take minutes in hue order.
- A run locks its own folder, so under `flock`, as in `flock out bloom out`, it waits for ever.
- A folder such as `new/../a` exits with 3 if `new` doesn't exist.
