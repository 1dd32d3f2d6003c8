#!/bin/sh
# Runs the built program on stencils that are reached by links, or that never end.
set -eu

# refused FOLDER STENCIL WORDS
refused() {
  ls -AFil out > before
  code=0
  "$PROGRAM" "$1" --stencil "$2" 2> said || code=$?
  [ "$code" -eq 1 ]
  grep -F "$2" said | grep -q "$3"
  ls -AFil out | cmp - before
}

# spared STENCIL
spared() {
  "$PROGRAM" out --stencil "$1" > said
  cmp "$1" original
}

echo 'P1 2 1 11' > original
mkdir -p out/kept
ln -s out alias
for name in bloom.ppm compromises.ppm stage-2-of-8.ppm; do
  cp original "out/$name"
  ln -sf "out/$name" link
  for stencil in "$PWD/out/$name" "alias/$name" link; do refused out "$stencil" replaced; done
  for folder in alias alias/. "$PWD/out/./."; do refused "$folder" "out/$name" replaced; done

  # Of two hard links, only the one with a picture's name is lost.
  ln -f "out/$name" twin
  refused out link replaced
  spared twin

  cp original out/kept/mine
  ln -sf kept/mine "out/$name"
  for stencil in "out/$name" link; do refused out "$stencil" replaced; done
  spared out/kept/mine
  rm -f "out/$name"
done

left_by_a_kill='out/.bloom.ppm.6d2bedf013cd51f1.saving~'
cp original "$left_by_a_kill"
refused out "$left_by_a_kill" replaced

# A link can't be followed out of the pictures' folder, but the advice that's given works.
mkdir elsewhere
cp original elsewhere/s.pbm
ln -s ../elsewhere out/stencils
ln -s ../elsewhere/s.pbm out/s.pbm
advice='bloom: if a symbolic link leads to the stencil, name it by its real path'
for stencil in out/stencils/s.pbm out/s.pbm; do
  refused out "$stencil" 'access is denied'
  [ "$(tail -n 1 said)" = "$advice" ]
  spared "$(realpath "$stencil")"
done

# This one can be read, but access is denied when it's checked for being in the way.
ln -s ../out/bloom.ppm elsewhere/print.ppm
refused out out/stencils/print.ppm 'access is denied'
[ "$(tail -n 1 said)" = "$advice" ]

# So can this one, but it's also a stage, and a stage's link may not leave the folder to come back.
ln -sf ../out/kept/mine out/stage-1-of-3.ppm
refused out out/stage-1-of-3.ppm 'access is denied'
[ "$(tail -n 1 said)" = "$advice" ]

# Another stencil isn't blamed for that stage.
code=0
"$PROGRAM" out --stencil original 2> said || code=$?
[ "$code" -eq 3 ]
[ "$(tail -n 1 said)" = 'bloom: "out/stage-1-of-3.ppm": access is denied' ]
rm out/stage-1-of-3.ppm

refused out /dev/zero "isn't a PBM"
yes 'P1 2 1 11' | "$PROGRAM" out --stencil /dev/stdin > said
grep -q 'Placed 2 of' said
