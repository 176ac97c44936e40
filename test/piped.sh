#!/bin/sh
# An input that has no name gives the same result in a folder that exists as in a new one.
set -eu

"$PROGRAM" generate -o pool --seed 77 --volumes 2 --snapshots 1 --size 60 --chunks 150 \
  --generations 6 --requests 2 --fanout 8
"$PROGRAM" damage pool -o bad --seed 77 --roots --percent 15
"$PROGRAM" repair bad -o fixed || [ $? = 1 ]
printf '0 0 59 accept\n1 0 59 drop\n' > decisions

mkdir try
echo "first try" > try/note.txt
cat decisions | "$PROGRAM" resolve fixed/metadata /dev/fd/0 -o try > summary
diff - summary << END
Addresses changed: 0 accepted, 45 dropped and 0 borrowed.

volume  recovered  empty  doubtful  lost
     0         46     14         0     0
     1          6     54         0     0
     2         42     18         0     0

The new metadata is generation 8, and uses 74 of 150 chunks.
Nothing is doubtful or lost.
END
