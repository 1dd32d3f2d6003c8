#!/bin/sh
# Runs the built program, $PROGRAM, in an empty folder.
set -eu

# Prints how many different colors a PPM file has.
count_colors() { tail -n +4 "$1" | od -An -v -tx1 -w3 | sort -u | wc -l; }

"$PROGRAM" first > said
grep -q 'all 262,144 colors' said
[ "$(count_colors first/bloom.ppm)" -eq 262144 ]

"$PROGRAM" second > said
cmp first/bloom.ppm second/bloom.ppm

"$PROGRAM" "$PWD/third/." > said
diff -r first third

# There are more pixels here than colors.
code=0
"$PROGRAM" huge --size 4097x4096 2> said || code=$?
[ "$code" -eq 1 ]
grep -qx 'bloom: 16,781,312 pixels are open, but there are only 16,777,216 colors to deal' said
[ ! -e huge ]
