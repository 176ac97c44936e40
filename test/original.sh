#!/bin/sh
# On a real disk, no link in the output folder leads a command to change an original.
set -eu

expect_exit() {
  expected=$1
  shift
  code=0
  "$@" > out 2> err || code=$?
  if [ "$code" != "$expected" ]; then
    echo "$*: expected exit code $expected, but got $code: $(cat err)"
    exit 1
  fi
  cmp bad kept
}

"$PROGRAM" generate -o pool --size 5000
"$PROGRAM" damage pool -o bad --roots
cp bad kept

for name in metadata losses.txt ranges.txt; do
  mkdir "soft-$name"
  ln -s ../bad "soft-$name/$name"
  expect_exit 2 "$PROGRAM" repair bad -o "soft-$name"
done

mkdir hard
ln bad hard/losses.txt
expect_exit 0 "$PROGRAM" repair bad -o hard

ln -s . here
expect_exit 2 "$PROGRAM" repair bad -o here
expect_exit 2 "$PROGRAM" damage pool -o bad
expect_exit 2 "$PROGRAM" generate -o bad

# A repair leaves its three files, and no scratch file.
expect_exit 0 "$PROGRAM" repair bad -o fixed
[ "$(ls -A fixed | tr '\n' ' ')" = "losses.txt metadata ranges.txt " ]

# The same goes for both inputs of resolve.
echo "0 0 9 drop" > decisions
cat fixed/metadata decisions > inputs
for input in fixed/metadata decisions; do
  for name in metadata losses.txt ranges.txt; do
    ln -sf "../$input" "soft-$name/$name"
    expect_exit 2 "$PROGRAM" resolve fixed/metadata decisions -o "soft-$name"
  done

  rm hard/*
  ln "$input" hard/losses.txt
  expect_exit 0 "$PROGRAM" resolve fixed/metadata decisions -o hard
  [ "$(ls -A hard | tr '\n' ' ')" = "losses.txt metadata ranges.txt " ]
  cat fixed/metadata decisions | cmp - inputs
done

# Decisions may come through a pipe, but not from a device that never ends.
(sleep 1; echo "0 0 9 drop") | expect_exit 0 "$PROGRAM" resolve fixed/metadata /dev/stdin -o piped
echo "nonsense" | expect_exit 2 "$PROGRAM" resolve fixed/metadata /dev/stdin -o refused
grep -q "line 1" err
expect_exit 2 "$PROGRAM" resolve fixed/metadata /dev/zero -o refused
[ -z "$(ls -A refused)" ]

# With --replace, a link or a folder is refused, and nothing else in the folder changes.
for name in metadata losses.txt ranges.txt; do
  for make in "ln -s ../bad" "ln -s absent" mkdir; do
    rm -rf try
    cp -R piped try
    rm "try/$name"
    $make "try/$name"
    ls -lAi try > before
    expect_exit 2 "$PROGRAM" repair bad -o try --replace
    expect_exit 2 "$PROGRAM" resolve fixed/metadata decisions -o try --replace
    ls -lAi try | cmp - before
  done
done

# No other way to spell an input or its folder gets it replaced.
ln -s fixed/metadata latest
ln -s fixed alias
for command in "repair latest" "resolve latest decisions" "repair /dev/stdin"; do
  for folder in fixed alias fixed/ absent/../fixed fixed/absent/..; do
    expect_exit 2 "$PROGRAM" $command -o "$folder" --replace < fixed/metadata
    cat fixed/metadata decisions | cmp - inputs
  done
done

# A hard link to an input loses its name, and the input stays as it is.
rm hard/*
ln fixed/metadata hard/metadata
ln decisions hard/ranges.txt
expect_exit 0 "$PROGRAM" resolve fixed/metadata decisions -o hard --replace
diff -r hard piped
cat fixed/metadata decisions | cmp - inputs
