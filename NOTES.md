# Notes

## Open questions about the spec
- **What if the open pixels don't number a perfect cube?** The smallest cube that's large enough is used, and the seed picks which of its colors are left out. So the whole cube appears only when the numbers agree, as they do at 512x512.
- **What does "whose neighbors match it best" measure?** The straight-line distance in RGB from the color to the average of the pixel's painted neighbors. Going by the single closest neighbor was tried too, and looks like crystals and not smoke. The average is rounded first, which now and then picks another pixel than the exact one would.
- **Is a walled-off area only reported, or refused?** It's refused, since going on would leave open pixels empty. Thin walls that cross at a shallow angle can trap dozens of single pixels, each of which then needs a starting point. Such specks could count as wall instead.
- **Is a pixel open if its center is exactly on the rim of a ring's hole?** Rounding decides, so a few are closed at some odd sizes, such as eight at 25x25. Opening them would be tidier, but would change those prints for an artist who has kept their commands.
- **Where is the middle of an even side?** It's taken as the pixel just right of or below the true center. If that pixel is closed, the default start may not be the nearest to the true center: a 14x13 ring starts at 9,4, though 7,3 is nearer. Measuring from the true center would change kept prints.
- **Should an earlier run's other stages be removed?** After `--stages 8` and then a run with 3 into the same folder, the eight stay, though their print is gone. Removing them would keep the folder to one print, but would delete pictures that the run doesn't replace.
- **Should a report of walled-off areas name the default start too?** It doesn't, and giving any `--start` turns the default off. So an artist who gave none, and adds just the points that are suggested, is refused once more, for the middle area.

## Rules that must always hold
1. No two open pixels of my print share a color, and every dealt color is there.
2. Every open pixel is filled, and no color lands on a wall or outside my shape.
3. After the starting points, each color goes to the empty pixel on the growing edge whose neighbors match it best.
4. Ties are settled the same way every time, so the same command gives me the same print, in later versions too.
5. If I've walled off an area with no starting point, I'm told before any work begins.
6. The stages and the map of compromises show how this very print grew.

## Other rules that an artist would notice
- A pixel's neighbors are the eight around it, except that two which touch only at a corner aren't neighbors if both pixels beside that corner are closed. So a wall one pixel thick holds at any slant.
- The neighbors' average is rounded to the nearest color, with halves going up.
- A tie goes to the earlier pixel in one fixed, scrambled order of positions, which doesn't depend on the seed.
- Colors that rank the same in the chosen order, such as those of one degree of hue, are dealt as the seed shuffled them. Grays count as red.
- Starting points get the first colors in the order that they're given. One that's off the canvas, closed or repeated is refused. With none, the bloom starts at the open pixel nearest the middle one, such as 256,256 at 512x512, and a tie goes to the first in reading order.
- A pixel is inside a shape if its center is. The shapes stretch to the canvas's sides, and a ring's hole is two fifths as wide and as high as the ring.
- A wall may run off the canvas. Its ends are round, and one of even width lies half a pixel up and to the left.
- Every walled-off area is reported, even a single pixel where walls cross.
- If any pixel is closed, the paper's color isn't dealt. If none is, it may be, and in a stage that pixel then looks empty.
- A canvas has at most 67,108,864 pixels, and no more of them may be open than there are colors.
- A compromise is measured when its color is placed, and not against the neighbors that it ends up with. The map's glow is relative to that print's worst one.
- Pictures of the same name in the folder are replaced, each as a whole, and nothing else there is removed. If one of them is write-protected, none is changed.
- The stages and the map that will be replaced are removed before the print is saved, so a run that stops partway may leave some missing. The new ones get a new file's permissions.
- Runs that share a folder take turns at saving, unless its disk has no locks. The last to save wins.
