#!/bin/sh
# Grows all 16,777,216 colors with the program that $PROGRAM names, and counts them in the print.
# It takes a minute or two.
set -eu

folder=$(mktemp -d)
trap 'rm -r "$folder"' EXIT

"$PROGRAM" "$folder" --size 4096x4096 --stages 0
python3 - "$folder/bloom.ppm" <<'END'
import hashlib
import sys

header = b"P6\n4096 4096\n255\n"
picture = open(sys.argv[1], "rb").read()
assert picture.startswith(header) and len(picture) == len(header) + (3 << 24)
seen = bytearray(1 << 24)
for at in range(len(header), len(picture), 3):
    seen[int.from_bytes(picture[at : at + 3], "big")] = 1
assert all(seen), "a color is missing"
assert hashlib.sha256(picture).hexdigest().startswith("c6df48613dc396e6"), "the print has changed"
print("Every color is there exactly once.")
END
