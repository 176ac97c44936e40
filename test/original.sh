#!/bin/sh
# On a real disk, no link in the output folder leads a repair to change the original.
set -eu

expect_exit() {
  expected=$1
  shift
  code=0
  "$@" > out 2> err || code=$?
  if [ "$code" != "$expected" ]; then
    echo "$*: expected exit code $expected, but got $code: $(cat err)"
    exit 1
  fi
  cmp bad kept
}

"$PROGRAM" generate -o pool --size 5000
"$PROGRAM" damage pool -o bad --roots
cp bad kept

for name in metadata losses.txt ranges.txt; do
  mkdir "soft-$name"
  ln -s ../bad "soft-$name/$name"
  expect_exit 2 "$PROGRAM" repair bad -o "soft-$name"
done

mkdir hard
ln bad hard/losses.txt
expect_exit 0 "$PROGRAM" repair bad -o hard

ln -s . here
expect_exit 2 "$PROGRAM" repair bad -o here
expect_exit 2 "$PROGRAM" damage pool -o bad
expect_exit 2 "$PROGRAM" generate -o bad

# A repair leaves its three files, and no scratch file.
expect_exit 0 "$PROGRAM" repair bad -o fixed
[ "$(ls -A fixed | tr '\n' ' ')" = "losses.txt metadata ranges.txt " ]
