#!/bin/sh
# Takes the built program, $PROGRAM, through each command on real files. It runs in an empty folder.
set -eu

seq 1 200000 > round.obj
sed '1000,3000s/$/.5/' round.obj > sloped.obj
sed '190000,$s/^/-/' sloped.obj > 'gold cap.obj'

expect_back() {
  for name in "$@"; do
    "$PROGRAM" store get "$name" > printed
    "$PROGRAM" store get "$name" -o saved
    cmp "$name" printed
    cmp "$name" saved
  done
}

"$PROGRAM" store init
"$PROGRAM" store add round.obj sloped.obj 'gold cap.obj'
expect_back round.obj sloped.obj 'gold cap.obj'

"$PROGRAM" store favorite 'gold cap.obj'
"$PROGRAM" store repack
"$PROGRAM" store report > report
grep -q '3, of which 1 whole' report
expect_back round.obj sloped.obj 'gold cap.obj'

"$PROGRAM" store remove round.obj
expect_back sloped.obj 'gold cap.obj'

# A new name is only a name, even if no file on the disk could have it.
name='gold cap.obj'
for next in / . ../caps/gold.obj store/catalog sloped.obj/cap - "$(printf '%05000d' 7)" final.obj; do
  "$PROGRAM" store rename "$name" "$next"
  "$PROGRAM" store get "$next" | cmp - 'gold cap.obj'
  name=$next
done

"$PROGRAM" store rename sloped.obj final.obj --replace
"$PROGRAM" store get final.obj | cmp - sloped.obj
"$PROGRAM" store verify
