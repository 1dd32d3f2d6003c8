#!/bin/sh
# Runs the built program into a folder that has links, a pipe and a name that isn't UTF-8.
set -eu

mkdir -p out/kept
not_utf8=$(printf 'out/stage-\377-of-8.ppm')
echo mine > "$not_utf8"
echo mine > out/kept/best.ppm
ln -s kept/best.ppm out/stage-1-of-3.ppm
ln -s nowhere out/stage-2-of-3.ppm
ln -s kept/best.ppm out/stage-1-of-8.ppm
ln -s nowhere out/stage-2-of-8.ppm
ln -s kept out/stage-3-of-8.ppm
mkfifo out/stage-4-of-8.ppm

# A link that leads out of the folder stops the run before anything is changed.
echo mine > outside
for name in stage-5-of-8.ppm bloom.ppm; do
  ln -s ../outside "out/$name"
  ls -AF out > before
  code=0
  "$PROGRAM" out --size 2x2 2> said || code=$?
  [ "$code" -eq 3 ]
  grep -q "$name" said
  ls -AF out | cmp - before
  rm "out/$name"
done

ln -s "$PWD/out/kept/best.ppm" out/bloom.ppm
"$PROGRAM" out --size 2x2 > said
[ ! -L out/bloom.ppm ]
for stage in 1-of-3 2-of-3 1-of-8 2-of-8; do [ ! -L "out/stage-$stage.ppm" ]; done
[ -d out/stage-3-of-8.ppm ]
[ -p out/stage-4-of-8.ppm ]
for file in out/kept/best.ppm "$not_utf8" outside; do [ "$(cat "$file")" = mine ]; done
