#!/bin/sh
# Runs the built program with thousands of starts that all name one color.
set -eu

"$PROGRAM" out --stages 0 $(for y in $(seq 0 64 511); do seq -f "--start %g,$y=gray" 0 511; done) > said

python3 - <<'END'
pixels = open("out/bloom.ppm", "rb").read()[-3 * 512 * 512 :]
colors = [pixels[at : at + 3].hex() for at in range(0, len(pixels), 3)]
assert len(set(colors)) == 512 * 512, "a color is repeated"

starts = [(x, y) for y in range(0, 512, 64) for x in range(512)]
said = [line for line in open("said") if line.startswith("Started")]
assert said == [f"Started {x},{y} with #{colors[y * 512 + x]}\n" for x, y in starts]
END
