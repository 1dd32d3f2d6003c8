# Notes

## Open questions about the spec
- Should a denied stencil's exit code depend on how its path is written? If `out/stage-1-of-3.ppm` is a link to `../out/kept/s.pbm`, then `bloom out --stencil out/stage-1-of-3.ppm` blames the stencil and exits with 1, but `--stencil ./out/stage-1-of-3.ppm` blames the stage and exits with 3. Neither changes a file. With one answer for both, `is_denial_of` in src/stencil_file.stet wouldn't have to compare paths as text.

## Rules that must always hold
1. No two open pixels of my print share a color, and every dealt color is there.
2. A pixel gets a color exactly if it's inside my shape, it's on no wall and my stencil, if I have one, leaves it open.
3. After the starting points, each color goes to the empty pixel on the growing edge whose neighbors match it best.
4. Ties are settled the same way every time, so the same command gives me the same pictures, pixel for pixel, in later versions too.
5. If I've walled off an area with no starting point, I'm told before any work begins. If I add every `--start` that the report names, and change nothing else, I'm not refused for a walled-off area or a starting point.
6. With `--auto-start` I'm never refused for a walled-off area, and my print is the one I'd get by typing the added points as `--start` after my own.
7. The color that a `Started` line gives is the one at that point in my print.
8. After a run that succeeds, whatever was in my folder before, `bloom.ppm` is the finished print, and the map and every stage there show how this very print grew. No run changes or removes a file of my own, be it my stencil or one that a picture's name links to.

## Other rules that an artist would notice

### The canvas
- A canvas has at most 67,108,864 pixels.
- A pixel is inside a shape if its center is. The shapes stretch to the canvas's sides, and a ring's hole is two fifths as wide and as high as the ring. Rounding decides for a center that's exactly on the hole's rim, and closes a few at some odd sizes, such as eight at 25x25.
- A wall may run off the canvas. Its ends are round, and one of even width lies half a pixel up and to the left.
- A pixel's neighbors are the eight around it, except that two which touch only at a corner aren't neighbors if both pixels beside that corner are closed. So a wall one pixel thick holds at any slant. A single pixel that's trapped between thin walls is an area like any other.

### Colors
- The seed picks which of the cube's colors are left out. Colors that rank the same in the chosen order, such as those of one degree of hue, are dealt as the seed shuffled them. Grays count as red.
- If no pixel is closed, the paper's color may be dealt, and in a stage that pixel then looks empty.
- A match is the straight-line distance in RGB from the color to the average of the pixel's painted neighbors. That average is first rounded to the nearest color, with halves going up. A tie goes to the earlier pixel in one fixed, scrambled order of positions, which doesn't depend on the seed.
- A compromise is measured when its color is placed, and not against the neighbors that it ends up with. A start is never one. The map's glow is relative to that print's worst.

### Starting points
- Starts are painted in the order given. One that's off the canvas, closed or repeated is refused, whatever its color.
- With no `--start` and no `--auto-start`, the bloom starts at the open pixel nearest the canvas's middle pixel. An added start goes by the middle pixel of the smallest upright box that holds its area. The added starts are in the reading order of their areas' first pixels.
- For both, the middle of an even side is the pixel just right of or below the true center, and a tie goes to the first pixel in reading order. So a 14x13 ring starts at 9,4, though 7,3 is nearer the true center.
- A start's nearest color goes by straight-line distance in RGB, and a tie goes to the one that would have been dealt earlier. An earlier start that names a color may take the very one that a later start names, but one that names none can't.
- A start's color that `--paper` wouldn't take, or nothing after the `=`, is a bad command line. If the point is badly written too, the message is about the point.

### What's printed
- The caption has "an" before a cube whose side is 8, 11, 18 or 80 to 89, and "a" before the rest.
- If any starts were added, the `Added` line follows the caption, and counts those that it doesn't list. Each start that names a color then has a `Started` line, in the order given.

### Stencils
- A stencil may be P1 to P6, with a maximum value from 1 to 65535. Anything after its last pixel is ignored. It's refused with 1 if it isn't such a picture, is cut short, has a value above its maximum, or has no pixels or more than a canvas may.
- A comment counts as one space, together with the CR or LF that ends it. So binary pixels begin right after a comment that touches the header's last number. Plain pixels may have comments between them.
- A pixel is dark if it's a 1 in a PBM, or if its gray, or 0.299 red + 0.587 green + 0.114 blue, is under half the maximum, without rounding. What a stencil closes counts as outside the shape. `--invert` without `--stencil` is a bad command line.
- A canvas pixel whose center is on a boundary takes the stencil's pixel to the right or below.
- If a command with a usable stencil leaves no pixel open, whatever closed them, the message names the stencil, and comes in place of any about a starting point.
- A stencil that the run would replace or remove is refused however its path is written. But a hard link to one of the folder's pictures may be a stencil. So may a file that a picture is only a symbolic link to, unless the stencil is itself named by a symbolic link, which might lead through that one.
- Whenever a stencil is refused because access to it is denied, for any cause, the message's last line advises its real path.

### The folder
- A stage is a file directly in the folder, with a name that some run could have written, such as `stage-02-of-12.ppm` but not `stage-2-of-12.ppm` or `stage-9-of-8.ppm`. A subfolder stays whatever its name, and if it has the name of a picture that's to be saved, the run exits with 3.
- The earlier map and stages are removed before the print is saved, even with `--stages 0`. So a run that stops partway may leave some missing. The new ones get a new file's permissions.
- The print is replaced as a whole. If it, the map or any stage is write-protected, the run exits with 3 and changes no picture. A refused canvas or stencil, or a bad command line, removes nothing.
- A symbolic link with a stage's name is removed if it leads to a file or to nothing. One that leads to a subfolder stays. One that leads out of the folder, even to come back in, can't be checked, so the run exits with 3 and changes no picture.
- If `bloom.ppm` is a symbolic link to a file or a missing name, in the folder or below it, the print takes the link's place in one step, with a new file's permissions. What it led to stays, unless that's a stage or the map. If it leads to a subfolder, a pipe or a write-protected file, through a file as if that were a folder, out of the folder or round in a loop, the run exits with 3 and changes no picture.
- A folder that's written with `/.` at its end, once or more, acts as it does without. A message names it as if it ended in `/`.
- Runs that share a folder take turns at saving, unless its disk has no locks. The last to save wins.
