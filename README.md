# thinmend

A thin pool stores several volumes and their snapshots in one supply of chunks. Its metadata has a
tree for each volume, which maps the volume's addresses to those chunks. If the trees are damaged,
the data is still there, but the pool can't find it.

thinmend is a command for the support crew that has to repair such a pool. It rebuilds the maps from
the tree nodes that survive, and says exactly which ranges remain uncertain, so that the crew can
decide them. It never changes the damaged original.

The pools are simulated, and thinmend can also make and damage them. Their format is described at the
top of src/block.stet. It doesn't read Linux's dm-thin metadata.

## Repairing a pool
These commands build the program, make a pool, damage it and repair it. The later examples on this
page go on from here, in the same folder.

    stet build -o tmp/thinmend && cd tmp

    ./thinmend generate -o pool                        # 3 volumes and a snapshot, after 30 commits
    ./thinmend damage pool -o bad --roots --percent 2  # the superblock, the roots and 2% of the rest
    ./thinmend repair bad -o fixed
    ./thinmend check fixed/metadata                    # test the new trees and reference counts
    ./thinmend show fixed/metadata | head              # print the new maps

Each command has `--help`. The repair prints:

    Scanned 3,092 blocks: 67 damaged. The superblock is gone.
    The pool's last commit was generation 30.

    volume  recovered   empty  doubtful   lost
         0     99,052  97,561     1,769  1,618
         1     99,964  95,407     1,983  2,646
         2     99,189  97,603       584  2,624
         3     99,239  97,653       547  2,561

    The new metadata is generation 31, and uses 303,675 of 500,000 chunks.
    Addresses that remain uncertain: 4,883 doubtful and 9,449 lost. See losses.txt.

It saves three files in `fixed`. `metadata` holds the new trees, `ranges.txt` lists every range of
every volume, and `losses.txt` lists just the doubtful and lost ones. A line of either report is
`volume first last status cause`. An address stands for one chunk's worth of a volume, and `last` is
inclusive.

A pool saves its trees in commits, and numbers each with the next generation. The mappings are in the
trees' leaves, and older copies of a leaf often survive, so a repair can fall back on those.

| Status | Cause | What it means |
|-|-|-|
| recovered | - | These are the mappings that the pool had at its last commit. |
| empty | - | Nothing was mapped here at the last commit. |
| doubtful | superseded:G | The newest leaf is gone, so its copy from generation G was used. |
| doubtful | unconfirmed:G | The leaf from generation G may be the newest, but nothing shows that it is. |
| lost | no-node | No leaf survives for this range. |
| lost | rival-claim | The mapping survives, but its chunk was also given to another owner. |
| either | earlier-repair | The pool was repaired before, and this range was marked then. |

A doubtful range gets the mappings and the gaps that its leaf had. **It may show old data, or
another volume's.** A lost range is left unmapped, and its chunks are free. **Writing to the
repaired pool may overwrite that data,** so first copy out any that you hope to dig up by hand.

The exit code is 0 if all is well, 1 if `repair` or `resolve` leaves ranges uncertain or another
command finds the pool damaged, and 2 if the command couldn't be done. If a summary can't be printed,
0 becomes 101.

## Deciding the uncertain ranges
`resolve` applies your decisions to repaired metadata. Write them in a file, as lines of
`volume first last action`:

    cat > first.txt << END
    0 0 199999 accept    # its file system checks out
    1 0 199999 drop      # this one's doesn't
    2 0 199999 borrow 3  # volume 3 is a snapshot of 2
    3 0 199999 borrow 2
    END
    ./thinmend resolve fixed/metadata first.txt -o borrowed

| Action | Cause | What it does |
|-|-|-|
| accept | accepted | A doubtful mapping becomes recovered, and a doubtful gap becomes empty. |
| drop | dropped | A doubtful or lost address becomes empty. Its chunk is freed if nothing else maps it. |
| borrow V | borrowed:V | A lost address takes V's mapping or gap, and becomes doubtful, unless V is lost there too. |

That run prints:

    Addresses changed: 1,769 accepted, 4,629 dropped and 5,155 borrowed.

    volume  recovered    empty  doubtful   lost
         0     99,875   98,507         0  1,618
         1     99,964  100,036         0      0
         2     99,189   97,603     3,193     15
         3     99,239   97,653     3,093     15

    The new metadata is generation 32, and uses 302,604 of 500,000 chunks.
    Addresses that remain uncertain: 6,286 doubtful and 1,648 lost. See losses.txt.

It saves the same three files as a repair. **Borrowed data may be older or newer than what was
lost,** since either volume may have been written after the snapshot. So look at it first, and accept
it in a later run. This one accepts all that's doubtful, and drops all that's still lost:

    awk '/^[0-9]/ { print $1, $2, $3, ($4 == "lost" ? "drop" : "accept") }' borrowed/losses.txt > rest.txt
    ./thinmend resolve borrowed/metadata rest.txt -o done   # "Nothing is doubtful or lost."
    ./thinmend check done/metadata

**What's accepted or dropped is from then on what the pool held,** right or wrong. Keep the earlier
metadata if you may want to decide again.

A line leaves the other addresses in its range alone, and acts on the pool as it was, so the order
doesn't matter. Lines for one volume may overlap only if one accepts and the other borrows. A volume
can only borrow from one that still shares a chunk with it. One bad line refuses the whole file, and
a pool with a damaged tree, or a chunk that has two owners, has to be repaired first.

## Trying again in the same folder
`repair` and `resolve` refuse a folder that has `metadata`, unless you add `--replace`:

    ./thinmend repair bad -o fixed --generation 30 --replace

The three files, the summary and the exit code are those of a run into a new folder. **No backup is
kept.** The folder's other files stay, and a link or a folder with one of the three names is refused.
So is an input that's inside the folder: to go on from `borrowed/metadata`, save somewhere else.

A refusal leaves the old files as they were, even if it's because one of them is locked, as by
`chattr +i`. So does running out of room for the new ones, which are written beside them. (A folder
that's append-only keeps the refused run's temporary files, since nothing can be removed from it.)

If a kill, a power cut or a disk error comes just as the files change places, the folder may have no
`metadata`. Then ignore its reports, and run the command again, which also clears the hidden files
that a killed run left. If there is `metadata`, both reports are from the same run. A kill may also
leave an empty file whose name starts with `tmp-`, which you can remove.

## Copying a result over the pool
To put a result to use, copy its metadata over the damaged pool's:

    dd if=done/metadata of=bad conv=notrunc

New metadata is padded to the length of the pool that it came from, so this leaves no old block for a
later repair to believe, not even another pool's. **Copy all of it.**

There's one limit. A result is longer than its pool if its trees need the room, and copying it then
lengthens the file. A later try may be shorter, and leave some of that one's nodes, **so that a repair
could call dropped data recovered.** So if the file is longer than the metadata that you copy, cut it
to that length, or zero the rest. The same goes for a result that has no padding because an earlier
version made it, and for what's resolved from that.

## Which commit was the last
"The last commit" is the last that finished. A commit ends by rewriting the superblock, which is block
0, and a few labels, which are blocks 1, 4, 16, 64 and so on. Any of those shows which commit was the
last, and is believed.

If no label or superblock of the newest generation survives, no range is certain, and a later snapshot
may be missing. The summary says so, and so does the second line of both reports. Look in the host's
logs, and repair again with `--generation`. **That number is taken on trust.** But if a label or the
superblock of the newest generation does survive, a number that's more than one higher is refused as
too high. One higher is allowed, since a disk can drop its last writes.

If the power failed during a commit, name the one before it. This example destroys the superblock and
every label, so that generation 30 looks unfinished:

    ./thinmend damage pool -o cut --block 1 --block 4 --block 16 --block 64 --block 256 --block 1024
    ./thinmend repair cut -o earlier --generation 29

The repair's summary begins:

    Scanned 3,092 blocks: 7 damaged. The superblock is gone.
    Set aside 200 blocks of the unfinished generation 30.
    The pool's last commit was generation 29.

Nothing is restored from those blocks, but a doubtful mapping is lost if they show that its chunk
was given out again. The new metadata is then generation 31. Only the newest generation can be set
aside, and only if no label or superblock of it survives, and some older block does.

A pool that restarts after a power cut may reuse the unfinished commit's number. The last generation,
G, is taken to have been written twice if, among its surviving blocks:
- two differ in clock or number of volumes, or
- two nodes of one volume differ in tally, or overlap on one level, or
- a node spans its whole volume, and G's superblock names another root. That leaves out an only
  child that surviving branches lead to from that root.

The summary then says `Generation G was written twice.`, even with `--generation`, and no range is
certain. If the pool passes `check`, then `resolve` with no decisions goes by its superblock, and
leaves the other write out.

**The blocks can't always show a second write, and a repair may then be wrongly certain.** That's so
if what's left of the two has none of those signs, or if the pool went on to a later commit. It can
also be a false alarm, if a destroyed root had an only child.

## Other limits
- New metadata doesn't keep the warning that a later snapshot may be missing, so neither `resolve` nor
  another repair repeats it. **`resolve` may say that nothing is lost, though a snapshot is.**
- The reports in a folder that has no `metadata` are replaced even without `--replace`. So once you
  move `metadata` away, the next run there replaces its reports. Move all three files together.
- A folder whose path ends in `/.`, as in `-o fixed/.`, is refused as invalid. Write `-o fixed`.
- `generate` is slow for huge volumes, even empty ones. The largest pool takes minutes.
- `generate` and `damage` replace no file, unless it appears in the instant before they save theirs. So
  two runs that start together with the same `--out` can replace each other's file.

## How a repair works
1. **Scan** every block, and note each node that has a valid checksum, key range and generation
   (src/survey.stet).
2. **Plan.** Each range gets its newest surviving leaf. That's current if pointers lead to it from
   the volume's last change, or if the leaves' generations add up to a total that the change left in
   each of its nodes, which works even with no branch left (src/plan.stet).
3. **Recount** references, and give each contested chunk to its latest allocation (src/recount.stet).
4. **Rebuild** the trees, and write the reports (src/repair.stet, src/output.stet).

Step 1 reads the whole file, step 2 only branches, and steps 3 and 4 only leaves. Step 3 needs a
scratch file in the output folder, of up to about 1.25 times the original's size.

## How `resolve` works
1. **Walk** each tree once, apply the decisions (src/ruling.stet), and write the new tree and the
   reports. For each borrower, it also reads the lender's nodes over the lost ranges, once.
2. **Count** references in a scratch file, which also shows which volumes share a chunk
   (src/census.stet). It's about as large as the old metadata, plus what's borrowed.
3. **Refuse or save** (src/resolve.stet). So a refusal can take as long as a success.

## Time and memory
These runs include the padding, and each `resolve` had about 100,000 decisions. Times depend a good
deal on the disk.

| Pool | Metadata | `repair` | `resolve` |
|-|-|-|-|
| 4 volumes, 100 million chunks, 65 million mappings | 1.5 GB | 8 s, 36 MB | 6 s, 21 MB |
| 504 volumes, 2^32 - 1 chunks, 249 million mappings | 4.7 GB | 31 s, 82 MB | 20 s, 115 MB |

## What's proved
`stet prove` proves the statements in this section for every input. Each is about one step of the
program, and not about a whole run. "What's only tested" lists what they leave out, under the same
headings.

**Reading a block** (src/block.stet)
- No bytes can crash the decoder. It accepts no block that has a wrong checksum, is in the wrong
  place, or has a key range or a generation number that can't be.

**Choosing leaves** (src/overlay.stet, src/plan.stet)
- The stretches that a volume is cut into cover it with no gap or overlap. Each gets the newest leaf
  that the scan found for it, and gets none only if there's none.
- The search for nodes of one generation that overlap finds exactly those.

**Knowing what's current** (src/survey.stet, src/plan.stet)
- Whichever blocks are gone, a leaf that a repair is sure of (a "current" one) was in use at the
  pool's last commit. If `--generation` names that commit, this holds even if the next was cut short.
- This assumes that `--generation` isn't too low, and that the surviving blocks keep the rules in
  src/truth.stet: they were written correctly, a leaf is only replaced by newer ones, and no label or
  superblock is out of date. So it doesn't cover forged blocks, an unfinished commit that isn't set
  aside, a generation that was written twice, or a file that has had shorter metadata copied over it.
- Whatever the blocks hold, no leaf is current if the last generation's blocks that the scan found
  have either of the first two signs of a second write.
- Whatever the blocks hold, no leaf is chosen that's newer than `--generation`. A scan is refused
  unless the newer blocks that it found are all of the next generation, and none is a label or the
  superblock. It's also refused if the number is two or more past a label or superblock of what it
  takes for the newest generation.

**Judging addresses** (src/finding.stet, src/ranges.stet)
- Each span (a run of addresses) that's judged is one that the chosen leaf has there, or one of its
  gaps.
- Judging a span never changes its mapping, except to drop one that lost its chunk. It comes out
  recovered or empty exactly if its leaf is current, it was so there, and it kept its chunk.
- Joining the judged spans into a report's ranges changes no address's status.

**Settling rival claims** (src/window.stet, src/recount.stet)
- Chunks are settled a batch, or "window", at a time. In whatever order the claims come, a mapping
  keeps its chunk exactly if each other claim shares it, or was last seen before the mapping was made.
  So no chunk gets two owners.
- The window's counts are the numbers of mappings that keep each chunk, and the others are exactly
  those that are marked as losers. No two mappings share a mark.
- This is about the claims that are read from the scratch file, and assumes that both readings of it
  give the same ones.

**Applying decisions** (src/decisions.stet, src/ruling.stet)
- Each decision that's kept names addresses and volumes that the pool has, and none borrows from its
  own volume. The file passes exactly if no line was found bad, and each lender was found to share a
  chunk with its borrower.
- A span that was recovered or empty, or that none of its volume's lines covers, keeps its status and
  its mapping. Only a line that accepts or drops a span clears its mark.
- A new mapping is doubtful, is at an address that was lost, and is what was found at that address in
  the volume that a covering line borrows from.
- If a line's action applies to a span, then a line that covers the span is carried out.

**Counting for `resolve`** (src/census.stet)
- In each window of chunks, a count is the number of new mappings to its chunk, and no chunk that has
  two owners gets through. Two volumes are noted as sharing exactly if both mapped one of its chunks
  in the old metadata. This is about the mappings that are read from the scratch file.

**Files** (src/repair.stet, src/resolve.stet, src/output.stet, src/destination.stet, src/main.stet)
- A repair makes its output folder, and then saves metadata, only after finding that the folder is
  new, or that the original isn't in it, or is a pipe or a removed file with no path to compare. So
  does `resolve`, for both of its inputs.
- A repair scans the original at most once. After their last read of the pool, both commands check
  that nobody has changed it, and only succeed if it passes. `resolve` also only succeeds if the
  decisions pass.
- Without `--replace`, they don't move or remove `metadata`, and ask the system to save it only if
  that name is free.
- They move, remove or replace none of the three files until the new metadata is written, and the
  pool and any decisions have passed those checks. No old file is removed, and no new one takes its
  name, until all the old ones have been moved aside.
- They save nothing until the new metadata has been padded to the length that was found for the pool.
- The other commands only make files through one function.

## What's checked at run time
If either of the first two checks fails, `repair` or `resolve` stops, and saves no file.
- Each span that's written starts where the last one ended, and they end where the volume does.
- The reference counts match the restored mappings. This compares a checksum of each, so errors that
  cancel out would pass.
- The program can write only to the place that `--out` names.

## What's only tested
`stet test --scripts` runs the tests. Only they show that the steps get the right options and each
other's answers, and that the following holds.

**Reading a block**
- The decoder accepts every good block.
- Blocks that have good checksums but hold nonsense don't crash a repair or spoil its metadata.

**Choosing leaves**
- The scan finds every surviving leaf, and a leaf that overlaps another of its generation is doubted.

**Knowing what's current**
- No leaf is doubted needlessly, and simulated pools keep the rules that the proof assumes.
- `--generation` accepts every number that it should. If it names the commit before an unfinished
  one, the cut alone makes nothing doubtful or lost.
- The third sign of a second write, about the superblock's root, is noticed. On made-up blocks, the
  summary says that a generation was written twice exactly when a plain model does.
- Both reports warn that a snapshot may be missing exactly when the summary does.

**Judging addresses**
- The new trees and the reports' text say what was judged. To test that, generated pools are damaged
  and repaired. Every address is compared with what the pool really held, and its status, mapping and
  cause with a plain model (src/model.tests).
- The damage includes scattered blocks, a run of blocks, a file that's cut short, every label and the
  whole last commit. It's done with and without the superblock, `--generation` and an unfinished
  commit.

**Settling rival claims**
- The claims are all collected, even from leaves that are set aside, and each has the generation in
  which it was last seen. The scratch file gives them back, and every window is settled and saved.
- In a pool that gave out chunks which weren't free, exactly the mappings that had rivals are lost.
- On a pool with full-size leaves and dozens of windows, the mappings and the losses agree with a
  model that reads the format for itself (test/rivals.py).

**Applying decisions**
- The text is read correctly, overlaps are found, and a refusal names the first line at fault.
- Each action applies to the right statuses, as `drop` does to both doubtful and lost. The right spans
  are found in the volume's and the lender's trees, and they get the right causes.
- Random decisions for made-up and repaired pools give what a plain model does, at every address and
  in either order (src/resolve.tests).

**Counting for `resolve`**
- The mappings are all collected, the scratch file gives them back, and every window is counted and
  saved, so that the result passes `check`.

**Files**
- The inputs' bytes stay the same. If someone else gives an input a new size or time while it's being
  read, the command stops.
- Each new file is on the disk before any name changes. The old metadata goes first, and the new comes
  last. So a kill, a power cut or a failing disk leaves the old three files, the new three or no
  metadata. Runs that have the same folder take turns.
- A refusal, or a disk that fills while the new files are written, leaves every file as it was. So does
  an old file that can't be moved, such as a locked one (test/locked.sh, where `chattr` works).
- `--replace` gives the files, the summary and the exit code that a new folder would, whichever of the
  three files were there. A pipe or a removed file gives the same result in a folder that exists as in
  a new one (test/piped.sh).
- The pool's length is found correctly, and the padding is valid blocks.
- `generate` and `damage` don't replace a file that exists.

**Copying a result over the pool**
- Results of both commands are copied over pools that are damaged, have an unfinished commit or hold an
  earlier try. A repair gives the result back, with its decisions, and after more damage is only
  certain of what it held.

**Passes and memory**
- After the scan, a repair reads no more than one pass over the branches and two over the leaves
  would. The built program repairs large pools, and pools at the format's limits, reading at most
  5.5 times their size. With about 100,000 decisions, it resolves them, reading at most 3 times their
  size (test/large.py).
- With 12 million mappings, either command takes less than a byte of memory for each, beyond what any
  process starts with, even if all are doubtful. `resolve` may take 200 bytes more for each decision
  (test/memory.py).
