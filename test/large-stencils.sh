#!/bin/sh
# Runs the built program on stencils with very many areas, and on the largest that's allowed.
set -eu

python3 - <<'END'
def save(name, width, rows):
    open(name, "wb").write(b"P4 %d %d\n" % (width, len(rows)) + b"".join(rows))

def outlines(y):
    bits = ("10"[min(x, y, 1199 - x, 1199 - y) % 2] for x in range(1200))
    return int("".join(bits), 2).to_bytes(150, "big")

save("dots.pbm", 1280, [(b"\xee" if y % 4 < 3 else b"\0") * 160 for y in range(1280)])
save("nested.pbm", 1200, [outlines(y) for y in range(1200)])
save("largest.pbm", 1 << 26, [bytes(1 << 22) + b"\xff" * (1 << 22)])
END

"$PROGRAM" out --stencil dots.pbm --auto-start --stages 0 > said
grep -q '^Added 102,400 starting points: 1,1 5,1 .* 37,1 and 102,390 more$' said

"$PROGRAM" out --stencil nested.pbm --auto-start --stages 0 > said
grep -q '^Added 300 starting points' said
"$PROGRAM" typed --stencil nested.pbm --stages 0 $(seq -f '--start %g,600' 1199 -2 601) > said
cmp out/bloom.ppm typed/bloom.ppm

"$PROGRAM" out --stencil largest.pbm --size 5x1 > said
grep -q '^Placed 3 of' said
