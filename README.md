# Every Color Exactly Once

`bloom` sorts a cube of colors onto a canvas, one pixel each. The first colors go to the starting
points. Each later one goes to the empty pixel on the growing edge whose painted neighbors, on
average, are closest to it. The result looks like colored smoke.

Build it with `stet build -o tmp/bloom`, and try:

    tmp/bloom tmp/smoke
    tmp/bloom tmp/burst --shape oval --order shuffle --paper ivory
    tmp/bloom tmp/wreath --shape ring --first-hue 180 --start 256,40 --start 256,470 --seed 7
    tmp/bloom tmp/maze --order light --start 80,80 --wall 170,0:170,380 --wall 340,511:340,130 --stages 8

Each saves these in the folder that it names, and prints its five worst compromises:

| File | What it shows |
|-|-|
| `bloom.ppm` | The finished print. |
| `stage-1-of-3.ppm`, … | The bloom at evenly spaced moments of its growth. |
| `compromises.ppm` | A faint copy of the print, where poorer matches glow red, then yellow, then white. The five worst are ringed. |

`--help` lists the options. The top left pixel is 0,0. The default 512x512 canvas holds a whole
64x64x64 cube, and takes under a second. `--size 4096x4096` holds all 16,777,216 colors, and takes
about 75 seconds and 600 MB.

A canvas that can't be filled is refused before anything is grown or saved, with exit code 1:

    $ tmp/bloom tmp/split --wall 100,0:100,511
    bloom: a walled-off area of 50,688 pixels has no starting point, such as --start 0,0

A bad command line exits with 2, and a picture that can't be saved with 3.

## What's proved
These hold for every run that finishes:
- In the finished picture, every dealt color is on an open pixel, every open pixel has a dealt color,
  and no two open pixels share one. All other pixels are left as paper (src/artwork.stet).
- Colors are placed in the order that they were dealt, the first of them on the starting points.
- Each later color goes to a pixel on the edge, and no other pixel on the edge matches it better or
  wins a tie against it. The index never misses one (src/rules.stet has the exact words).
- Of two pixels that tie, exactly one wins, whichever is looked at first.

The proofs take the program's own word for which pixels are open, which are neighbors and how far
apart two colors are. Those three are only tested.

## What's only tested
- Walled-off areas are all found, so that the edge doesn't run out early. If it did, or if a pixel
  were about to be painted twice, a check at run time would stop the program.
- The shapes, the walls, the choice of cube, the orders of dealing, and that the paper's color is
  kept out of the print.
- The same command gives the same print.
- The stages, the map, the list of compromises, the PPM encoding and the command line.

Small blooms are also compared, placement by placement, with a model that has no index.
slow/whole-cube.sh counts the colors in a 4096x4096 print.
