#!/bin/sh
# If the system won't let one of the old files be replaced, all of them stay as they were.
set -eu

trap 'chattr -ia probe try/* 2> /dev/null || true' EXIT
trap 'exit 1' HUP INT TERM
touch probe
if ! chattr +i probe 2> /dev/null; then
  echo "this user or this disk can't lock a file with chattr" > "$SKIP_FILE"
  exit 0
fi

"$PROGRAM" generate -o pool --size 5000
"$PROGRAM" damage pool -o bad --roots --percent 20
"$PROGRAM" repair bad -o fixed || [ $? = 1 ]
cp -R fixed reports
rm reports/metadata
touch decisions

# Copies the folder $1, locks each of its files in turn, and runs both commands with the options $2.
expect_refusals() {
  for name in $(ls "$1"); do
    for lock in i a; do
      for command in "repair pool" "resolve pool decisions"; do
        cp -R "$1" try
        chattr "+$lock" "try/$name"
        ls -lAi try > before
        code=0
        "$PROGRAM" $command -o try $2 2> err || code=$?
        [ "$code" = 2 ]
        grep -q "try/$name.*denied" err
        diff -rq "$1" try
        ls -lAi try | cmp - before
        chattr "-$lock" "try/$name"
        rm -r try
      done
    done
  done
}

expect_refusals fixed --replace
expect_refusals reports --replace
expect_refusals reports ""
