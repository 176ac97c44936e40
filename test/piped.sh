#!/bin/sh
# An input that has no name gives the same result in a folder that exists as in a new one.
set -eu

"$PROGRAM" generate -o pool --seed 77 --volumes 2 --snapshots 1 --size 60 --chunks 150 \
  --generations 6 --requests 2 --fanout 8
"$PROGRAM" damage pool -o bad --seed 77 --roots --percent 15
"$PROGRAM" repair bad -o fixed || [ $? = 1 ]
printf '0 0 59 accept\n1 0 59 drop\n' > decisions

mkdir try
echo "first try" > try/note.txt
cat decisions | "$PROGRAM" resolve fixed/metadata /dev/fd/0 -o try > summary
diff - summary << END
Addresses changed: 0 accepted, 45 dropped and 0 borrowed.

volume  recovered  empty  doubtful  lost
     0         46     14         0     0
     1          6     54         0     0
     2         42     18         0     0

The new metadata is generation 8, and uses 74 of 150 chunks.
Nothing is doubtful or lost.
END

# Each of these passes an input in its own way, and takes the rest of the command's arguments.
by_stdin() { cat decisions | "$PROGRAM" resolve fixed/metadata /dev/stdin "$@"; }
by_other_pipe() { cat decisions | "$PROGRAM" resolve fixed/metadata /dev/fd/7 "$@" 7<&0 < /dev/null; }
by_open_file() { "$PROGRAM" resolve fixed/metadata /dev/fd/7 "$@" 7< decisions; }
by_removed_decisions() { with_removed decisions resolve fixed/metadata /dev/fd/7 "$@"; }
by_removed_pool() { with_removed fixed/metadata resolve /dev/fd/7 decisions "$@"; }
by_removed_original() { with_removed pool repair /dev/fd/7 "$@"; }

# A shell passes a long here-document like this, as an open file that it has removed.
with_removed() {
  cp "$1" removed
  shift
  { rm removed; "$PROGRAM" "$@"; } 7< removed
}

for run in by_stdin by_other_pipe by_open_file by_removed_decisions by_removed_pool by_removed_original; do
  rm -rf new used
  $run -o new > expected
  mkdir used
  for option in "" --replace; do
    $run -o used $option > summary
    diff expected summary
    diff -r new used
  done
done

# An input that does have a name in the folder is still refused, even a pipe.
mkfifo used/pipe
cp decisions used/decisions
for input in used/pipe /dev/fd/7 /dev/fd/8; do
  code=0
  "$PROGRAM" resolve fixed/metadata $input -o used --replace 7<> used/pipe 8< used/decisions 2> err || code=$?
  [ "$code" = 2 ]
  grep -q "inside --out" err
done
