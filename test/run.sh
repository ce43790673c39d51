#!/bin/sh
# Takes the built program, $PROGRAM, through each command on real files. It runs in an empty folder.
set -eu

seq 1 200000 > round.obj
sed '1000,3000s/$/.5/' round.obj > sloped.obj
sed '190000,$s/^/-/' sloped.obj > 'gold cap.obj'

expect_back() {
  for name in "$@"; do
    "$PROGRAM" store get "$name" > printed
    "$PROGRAM" store get "$name" -o saved
    cmp "$name" printed
    cmp "$name" saved
  done
}

"$PROGRAM" store init
"$PROGRAM" store add round.obj sloped.obj 'gold cap.obj'
expect_back round.obj sloped.obj 'gold cap.obj'

"$PROGRAM" store favorite 'gold cap.obj'
"$PROGRAM" store repack
"$PROGRAM" store report > report
grep -q '3, of which 1 whole' report
expect_back round.obj sloped.obj 'gold cap.obj'

"$PROGRAM" store remove round.obj
expect_back sloped.obj 'gold cap.obj'
"$PROGRAM" store verify
