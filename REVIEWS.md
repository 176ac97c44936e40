# Reviews

## 2027-01-07, at e48c30e
All with the built program. These showed nothing wrong:
- README.md's drill, and 7,400 random pools of 1 to 2,000 addresses, with fanouts from 2 to 252. Each
  had up to three rounds of damage, repair, random decisions and copying the result over the pool,
  with every address compared with a separate model.
- Odd folder names, an input reached through a link or /dev/stdin, files that look like the hidden
  ones, and odd text in DECISIONS.
- `--replace` when killed, interrupted or out of room, and six runs at once.
- 1.2 GB of metadata: 3 s and 26 MB to repair, and 2 s and 24 MB to resolve with 100,000 decisions.

### Bug 1: after a second try is copied over the first, dropped data comes back as recovered
The crew resolves, copies the result over the pool, changes its mind, and does both again:

    thinmend generate -o pool --seed 2
    thinmend damage pool -o bad --roots --percent 20 --seed 2
    thinmend repair bad -o fixed
    for action in accept drop; do
      for v in 0 1 2 3; do echo "$v 0 199999 $action"; done > d.txt
      thinmend resolve fixed/metadata d.txt -o try --replace
      dd if=try/metadata of=bad conv=notrunc
    done
    thinmend check bad                 # consistent, and nothing in it is doubtful
    thinmend repair bad -o again       # (a)
    thinmend damage bad -o worse --roots --percent 10 --seed 2
    thinmend repair worse -o last      # (b)

**Right:** the pool's last commit is the second try, whose ranges.txt has `3 32489 97201 empty
dropped`. So no repair may call those addresses recovered (rule 3 of NOTES.md), and README.md says
that the decisions stand if the result is copied over the damaged pool and repaired. No block is
forged, and `--generation` isn't used.

**Seen:** (b) reports `3 57981 58010 recovered -`. In all, it calls 15,361 addresses recovered that
the pool didn't hold, with no warning. They're doubtful mappings that the crew dropped, so they may
show another volume's data. (a) calls 167,703 addresses doubtful, though the trees are whole. If only
the second try is copied, both repairs are right.

### Bug 2 (small): a `--replace` that's denied access has already removed the old metadata
With the files above, on a disk that has `chattr`:

    chattr +i fixed/ranges.txt
    thinmend repair bad -o fixed --replace

**Right:** it's refused, and leaves the three files as they were (must-hold 2 of the ticket). The
exceptions in README.md are a kill, a power cut and a disk error, and here the file was locked before
the run began.

**Seen:** `"fixed/ranges.txt": access is denied`, and exit code 2. But `metadata` is gone, and the new
losses.txt is beside the old ranges.txt.

### Named gaps that could hurt, for the owner to decide
- **The warning of a missing snapshot doesn't reach `resolve`.** Zero every block of generation 2 in
  `generate --size 60 --volumes 1 --generations 2 --fanout 8`. The repair warns, but after
  `0 0 59 accept`, `resolve` says "Nothing is doubtful or lost" and exits with 0. Volume 1 is missing,
  and neither new report hints at it.
- **`resolve` ignores an unfinished commit.** On a pool at generation 5 that also had the nodes of an
  unfinished 6, spliced in by hand, its result was copied over the pool. After `damage --roots
  --percent 10`, a repair was wrongly certain of 121 addresses, much as in bug 1.
- **Copying a shorter result over a pool leaves old labels, and they're believed.** With generation 102
  copied over 100, and all 165 of its blocks then zeroed, the repair said "The pool's last commit was
  generation 100", and gave recovered and empty ranges as of that commit. 24 of the random pools also
  had an old commit taken for the last.
- **Two runs of `generate` can replace each other's file.** Started together with one `--out`, both
  reported success in 26 of 30 tries. Started 2 ms apart, they never did.

## 2027-01-07, second review, at 7682bbf
The code is the same, so bugs 1 and 2 are still open. With the built program, these showed nothing
wrong:
- 4,000 pools from a separate simulator, which go on taking writes and snapshots after a result is
  copied over them. That made 9,937 repairs and 5,976 runs of `resolve`, and 2,593 of the repairs set
  an unfinished commit aside. Some had generations near 2^31 or 2^32. At every address, what was
  called certain was true, an undamaged pool came back whole, and the decisions were carried out.
- A pool that's renamed over, removed, cut short or written to during a repair, and an output folder
  that's moved or removed. Empty, short, doubled and shifted pools, and the program's own output as
  DECISIONS.
- Trees 41 levels deep, 100,000 generations, and 2^32 - 1 chunks with a mapping in every window (4 s
  to repair, 7 s to resolve). The scratch file was at most 1.13 times the pool's size.

### Bug 3: decisions from `<(…)` are refused once the folder exists
In bash, after README.md's drill:

    thinmend resolve fixed/metadata <(echo 0 0 199999 accept) -o try             # works
    thinmend resolve fixed/metadata <(echo 0 0 199999 accept) -o try --replace

**Right:** the second does what the first did. NOTES.md says that DECISIONS may be a pipe, and the
ticket says that `--replace` gives the files, the summary and the exit code of a run into a new folder.

**Seen:** `thinmend: "/dev/fd/63": access is denied`, and exit code 2. The old files stay. An empty
folder is refused too, even without `--replace`. So if a first try has a bad line, the corrected one
is refused, because of the empty folder that the first left. A pipe that's named /dev/fd/0 fails in
the same way, but /dev/stdin and a named pipe work.

### Bug 4 (small): a folder whose path ends in `/.` is refused

    thinmend repair bad -o fixed/. --replace

**Right:** the same as `-o fixed`. `-o .`, `-o ..` and `-o fixed/./` all work.

**Seen:** exit code 2, and `"(an invalid path, such as one with a name that's empty, . or .., or
contains a slash)": the path or the operation is invalid`, which doesn't say which argument is meant.
It's the same for `resolve`, and for a folder that's new or empty.

### Bug 5 (small): `generate` takes minutes to make an empty pool at the limits

    thinmend generate -o wide --size 4294967295 --volumes 504 --snapshots 0 --fill 0 --generations 1

**Right:** seconds at most, as the pool has no mappings and the file is 2 MB.

**Seen:** 6 minutes and 29 seconds. With 40 volumes and the default generations, it took 31 seconds.

### Named gaps that could hurt, for the owner to decide
- **A pool that restarts after a power cut, and reuses the unfinished commit's number, is repaired
  wrongly.** README.md says only that the proof doesn't cover an unfinished commit that isn't set
  aside, and `--generation` can't set this one aside. `generate` makes no such pool, so I wrote the
  blocks by hand, for one volume of two addresses. The cut commit 2 left a leaf that maps address 0 to
  chunk 0. The finished commit 2 has a leaf in another block, which maps only address 1, to chunk 0.
  - That pool passes `check`, but a repair drops its one mapping, and calls address 0 `rival-claim`.
  - After `damage --roots --keep-superblock`, a repair maps address 0 to address 1's data and calls it
    recovered, calls address 1 empty, and exits with 0.
  - Of 1,000 random pools with such a restart, 102 had an address that was wrongly certain.
- **A `--generation` that's too high is taken over a valid label.** With the drill's files,
  `repair bad -o fixed --generation 300 --replace`, a slip for 30, replaces the good result with one
  that doubts 790,551 addresses. The summary says that no block of 300 survives, but not that the
  labels say 30. A surviving superblock makes no difference. The ticket speaks of refusing "a wrong
  `--generation`", but only one that's too low is refused.
- **Moving `metadata` away leaves its reports unprotected.** After `mv fixed/metadata installed`, a
  repair of another pool into `fixed`, without `--replace`, silently replaced the installed pool's 51
  losses with an empty list.

## Mended since those reviews
Bugs 1, 2 and 3, and these gaps, within the limits that README.md gives: `resolve` ignoring an
unfinished commit, old labels under a shorter result, a pool that restarts after a power cut, and a
`--generation` that's too high. The other findings stand.
