# Notes

## Open questions about the spec
- **Is a symbolic link with a stage's name a stage?** If it leads to a file or to nothing, the link is removed, and never what it leads to. One that leads to a subfolder stays. One that leads out of the folder can't be checked, so the run exits with 3 and changes no picture. Links could all count as the artist's own instead, but an animation would then pick them up.

## Rules that must always hold
1. No two open pixels of my print share a color, and every dealt color is there.
2. Every open pixel is filled, and no color lands on a wall or outside my shape.
3. After the starting points, each color goes to the empty pixel on the growing edge whose neighbors match it best.
4. Ties are settled the same way every time, so the same command gives me the same print, in later versions too.
5. If I've walled off an area with no starting point, I'm told before any work begins.
6. The stages and the map of compromises show how this very print grew.
7. After a run that succeeds, every stage in my folder is of that print, and no file of my own has been removed.
8. If I add every `--start` that a report of walled-off areas names, and change nothing else, I'm not refused for a walled-off area or a starting point.

## Other rules that an artist would notice
- The cube is the smallest that has enough colors, and the seed picks which of them are left out.
- The caption has "an" before a cube whose side is 8, 11, 18 or 80 to 89, and "a" before the rest.
- A pixel's neighbors are the eight around it, except that two which touch only at a corner aren't neighbors if both pixels beside that corner are closed. So a wall one pixel thick holds at any slant.
- A match is the straight-line distance in RGB from the color to the average of the pixel's painted neighbors. That average is first rounded to the nearest color, with halves going up.
- A tie goes to the earlier pixel in one fixed, scrambled order of positions, which doesn't depend on the seed.
- Colors that rank the same in the chosen order, such as those of one degree of hue, are dealt as the seed shuffled them. Grays count as red.
- Starting points get the first colors in the order that they're given. One that's off the canvas, closed or repeated is refused. With none, the bloom starts at the open pixel nearest the middle one, such as 256,256 at 512x512, and a tie goes to the first in reading order.
- The middle of an even side is the pixel just right of or below the true center. So a 14x13 ring starts at 9,4, though 7,3 is nearer the true center.
- A pixel is inside a shape if its center is. The shapes stretch to the canvas's sides, and a ring's hole is two fifths as wide and as high as the ring.
- Rounding decides whether a pixel whose center is exactly on the rim of a ring's hole is open. A few are closed at some odd sizes, such as eight at 25x25.
- A wall may run off the canvas. Its ends are round, and one of even width lies half a pixel up and to the left.
- A canvas is refused if a walled-off area has no starting point, and every such area is reported. A single pixel that's trapped between thin walls is still open, and is reported like any other area.
- If any pixel is closed, the paper's color isn't dealt. If none is, it may be, and in a stage that pixel then looks empty.
- A canvas has at most 67,108,864 pixels, and no more of them may be open than there are colors.
- A compromise is measured when its color is placed, and not against the neighbors that it ends up with. The map's glow is relative to that print's worst one.
- A stage is a file directly in the folder, with a name that some run could have written, such as `stage-02-of-12.ppm` but not `stage-2-of-12.ppm` or `stage-9-of-8.ppm`. A subfolder stays whatever its name, and if it has the name of a picture that's to be saved, the run exits with 3.
- The earlier map and stages, of any count, are removed before the print is saved, even with `--stages 0`. So a run that stops partway may leave some missing. The new ones get a new file's permissions.
- The print is replaced as a whole. If it, the map or any stage is write-protected, the run exits with 3 and changes no picture. A refused canvas or a bad command line removes nothing.
- Runs that share a folder take turns at saving, unless its disk has no locks. The last to save wins.
