# Notes

## Open questions about the spec
- **What if the open pixels don't number a perfect cube?** The smallest cube that's large enough is used, and the seed picks which of its colors are left out. So the whole cube appears only when the numbers agree, as they do at 512x512.
- **What does "whose neighbors match it best" measure?** The straight-line distance in RGB from the color to the average of the pixel's painted neighbors. Going by the single closest neighbor was tried too, and looks like crystals and not smoke.
- **Is a walled-off area only reported, or refused?** It's refused, since going on would leave open pixels empty.

## Rules that must always hold
1. No two open pixels of my print share a color, and every dealt color is there.
2. Every open pixel is filled, and no color lands on a wall or outside my shape.
3. After the starting points, each color goes to the empty pixel on the growing edge whose neighbors match it best.
4. Ties are settled the same way every time, so the same command gives me the same print.
5. If I've walled off an area with no starting point, I'm told before any work begins.
6. The stages and the map of compromises show how this very print grew.
