# Reviews

## 2027-01-07, at e48c30e
All with the built program. These showed nothing wrong:
- README.md's drill, and 7,400 random pools of 1 to 2,000 addresses, with fanouts from 2 to 252. Each
  had up to three rounds of damage, repair, random decisions and copying the result over the pool,
  with every address compared with a separate model.
- Odd folder names, an input reached through a link or /dev/stdin, files that look like the hidden
  ones, and odd text in DECISIONS.
- `--replace` when killed, interrupted or out of room, and six runs at once.
- 1.2 GB of metadata: 3 s and 26 MB to repair, and 2 s and 24 MB to resolve with 100,000 decisions.

### Bug 1: after a second try is copied over the first, dropped data comes back as recovered
The crew resolves, copies the result over the pool, changes its mind, and does both again:

    thinmend generate -o pool --seed 2
    thinmend damage pool -o bad --roots --percent 20 --seed 2
    thinmend repair bad -o fixed
    for action in accept drop; do
      for v in 0 1 2 3; do echo "$v 0 199999 $action"; done > d.txt
      thinmend resolve fixed/metadata d.txt -o try --replace
      dd if=try/metadata of=bad conv=notrunc
    done
    thinmend check bad                 # consistent, and nothing in it is doubtful
    thinmend repair bad -o again       # (a)
    thinmend damage bad -o worse --roots --percent 10 --seed 2
    thinmend repair worse -o last      # (b)

**Right:** the pool's last commit is the second try, whose ranges.txt has `3 32489 97201 empty
dropped`. So no repair may call those addresses recovered (rule 3 of NOTES.md), and README.md says
that the decisions stand if the result is copied over the damaged pool and repaired. No block is
forged, and `--generation` isn't used.

**Seen:** (b) reports `3 57981 58010 recovered -`. In all, it calls 15,361 addresses recovered that
the pool didn't hold, with no warning. They're doubtful mappings that the crew dropped, so they may
show another volume's data. (a) calls 167,703 addresses doubtful, though the trees are whole. If only
the second try is copied, both repairs are right.

### Bug 2 (small): a `--replace` that's denied access has already removed the old metadata
With the files above, on a disk that has `chattr`:

    chattr +i fixed/ranges.txt
    thinmend repair bad -o fixed --replace

**Right:** it's refused, and leaves the three files as they were (must-hold 2 of the ticket). The
exceptions in README.md are a kill, a power cut and a disk error, and here the file was locked before
the run began.

**Seen:** `"fixed/ranges.txt": access is denied`, and exit code 2. But `metadata` is gone, and the new
losses.txt is beside the old ranges.txt.

### Named gaps that could hurt, for the owner to decide
- **The warning of a missing snapshot doesn't reach `resolve`.** Zero every block of generation 2 in
  `generate --size 60 --volumes 1 --generations 2 --fanout 8`. The repair warns, but after
  `0 0 59 accept`, `resolve` says "Nothing is doubtful or lost" and exits with 0. Volume 1 is missing,
  and neither new report hints at it.
- **`resolve` ignores an unfinished commit.** On a pool at generation 5 that also had the nodes of an
  unfinished 6, spliced in by hand, its result was copied over the pool. After `damage --roots
  --percent 10`, a repair was wrongly certain of 121 addresses, much as in bug 1.
- **Copying a shorter result over a pool leaves old labels, and they're believed.** With generation 102
  copied over 100, and all 165 of its blocks then zeroed, the repair said "The pool's last commit was
  generation 100", and gave recovered and empty ranges as of that commit. 24 of the random pools also
  had an old commit taken for the last.
- **Two runs of `generate` can replace each other's file.** Started together with one `--out`, both
  reported success in 26 of 30 tries. Started 2 ms apart, they never did.
