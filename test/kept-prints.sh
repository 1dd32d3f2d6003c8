#!/bin/sh
# Checks that full-size commands, including README.md's, give the prints that they always have.
# An artist may keep a command in place of its print, so if this fails, mend the code and leave the
# digests alone.
set -eu

# check DIGEST OPTION..., where DIGEST is the start of the print's SHA-256.
check() {
  kept=$1
  shift
  "$PROGRAM" out "$@" > said
  now=$(sha256sum < out/bloom.ppm | cut -c1-16)
  if [ "$now" != "$kept" ]; then
    echo "the print of 'bloom out $*' has changed from $kept to $now" >&2
    exit 1
  fi
}

check eb7c2380c7e4fb67
check 39a83da0147cd2f6 --shape oval --order shuffle --paper ivory
check cd634f4c1d5e9806 --shape ring --first-hue 180 --start 256,40 --start 256,470 --seed 7
check ffb3e1c5d8dd4cf6 --order light --start 80,80 --wall 170,0:170,380 --wall 340,511:340,130 \
  --stages 8
check 64ef6a72ca816e4c --size 641x377 --shape diamond --order dark --wall 200,90:330,250:450,170 \
  --wall-width 12

lettering=$(dirname "$0")/../stencils/bloom.pbm
check 42b17d75b5899910 --stencil "$lettering" --size 930x270 --auto-start --paper ivory
check 786a31237bb975f8 --stencil "$lettering" --size 930x270 --auto-start --invert
check 476d60bfa49e8750 --stencil "$lettering" --size 930x270 --paper ivory --start 105,135=blue \
  --start 239,135=gold --start 510,135=crimson --start 690,135=green --start 825,135=violet
